import ./tests/client { Client, at_prompt, green_prompt, patience }

test "keys are shown at once, and lose their underline as they're confirmed" {
  var client = at_prompt(green_prompt).after_echo("s")
  expect client.press("ort") == "$ sORT|"
  expect client.receive("o") == "$ soRT|"
  expect client.receive("rt") == "$ sort|"
  expect client.session.deadline() is none
}

test "deletions and cursor moves are guessed" {
  var client = at_prompt(green_prompt).after_echo("s")
  expect client.press("rtx\u{7f}") == "$ sRT|"
  expect client.press("^[D^[Do") == "$ sO|RT"
  expect client.press("^[C^[3~") == "$ sOR|"
  expect client.receive("rtx\u{8}^[K\u{8}") == "$ sOr|"
  expect client.receive("\u{8}ort\u{8}\u{8}") == "$ sor|"
  expect client.receive("^[C^[K") == "$ sor|"
  expect client.is_settled()
}

test "backspace doesn't eat the prompt" {
  var client = at_prompt(green_prompt).after_echo("s")
  expect client.press("\u{7f}\u{7f}\u{7f}") == "$ |"
}

test "guessing begins again with the first echo on the new line" {
  var client = at_prompt(green_prompt).after_echo("s")
  client.press("\r")
  client.receive("\r\n$ ")
  expect client.press("pwd") == "$ |"
  expect client.receive("p") == "$ pWD|"
}

test "a surprise stops the guessing until the next echo" {
  var client = at_prompt(green_prompt).after_echo("s")
  client.press("ab")
  expect client.receive("!") == "$ s!|"
  expect client.press("cd") == "$ s!|"
  expect client.receive("c") == "$ s!cD|"
}

test "nothing is guessed after an edit that couldn't be guessed" {
  var client = at_prompt(green_prompt).after_echo("s")
  expect client.press("{each("日", "^[C", "^[3~")}a") == "$ s|"
}

test "a cleared screen is a surprise, even if it looks like a guess" {
  var client = Client()
  client.press("a")
  client.receive("a")
  expect client.press("\u{7f} b") == " B|"
  expect client.receive("^[2J") == " |"
}

test "nothing is guessed after a key whose effect is unknown, until the next echo" {
  var client = at_prompt(green_prompt).after_echo("s")
  expect client.press("o\tfile") == "$ sO|"
  expect client.receive("o") == "$ so|"
  expect client.receive("rt ") == "$ sort |"
  expect client.receive("f") == "$ sort fILE|"
}

test "guesses that get no answer are withdrawn" {
  var client = at_prompt(green_prompt).after_echo("s")
  client.press("ab")
  expect client.wait(1999ms) == "$ sAB|"
  expect client.wait(1ms) == "$ s|"
  expect client.press("c") == "$ s|"
}

test "a client that's too busy to tick still has overdue guesses withdrawn" {
  var client = at_prompt(green_prompt).after_echo("s")
  client.press("ab")
  client.now += 2s
  line = if each(true, false) { client.press("c") } else { client.receive("^[0m") }
  expect line == "$ s|" and not client.session.is_guessing()
}

test "each guess has the patience to itself, from when it's first shown" {
  var client = Client()
  client.receive("$ ")
  client.press("ab")
  client.wait(1s)
  client.receive("a")
  expect client.session.deadline() == client.now + 2s
  client.wait(1s)
  client.press("c")
  client.wait(500ms)
  expect client.receive("b") == "$ abC|"
  expect client.session.deadline() == client.now + 1500ms
}

test "nothing is written into the middle of the server's sequence" {
  var client = at_prompt(green_prompt).after_echo("s")
  client.press("a")
  client.receive("^[3")
  expect client.session.press("b", client.now).is_empty()
  expect client.receive("1ma") == "$ saB|"
}

test "the server can repeat its last character after a guess was drawn" {
  var client = at_prompt(green_prompt).after_echo("s")
  client.press("sh")
  expect client.receive("^[b") == "$ ss|"
}

test "the server can't repeat a character that was only put back" {
  var client = at_prompt(green_prompt).after_echo("s")
  client.receive("^[0m")
  client.press("\u{7f}")
  expect client.receive("^[b") == "$ s|"
}

test "guesses stop short of the last column, and go on in the next row" {
  var client = Client(6)
  client.receive("$ ")
  client.press("abcde")
  expect client.receive("a") == "$ aBC|"
  expect client.receive("bcde") == "e|"
  client.press("fg")
  expect client.receive("f") == "efG|"
}

test "a resize or the end of the connection withdraws the guesses" {
  var client = at_prompt(green_prompt).after_echo("s")
  client.press("ab")
  written = if each(true, false) { client.session.resize(50, 6) } else { client.session.withdraw() }
  expect client.show(written) == "$ s|"
  expect client.press("c") == "$ s|"
}

test "guesses stop short of the new last column after a resize" {
  (columns, expected) = each((6, "$ aBC|"), (12, "$ aBCDEFGHI|"))
  (before, after) = each(("", ""), ("^[?1049h", "^[?1049l"))
  var client = Client(9)
  client.receive(before)
  client.resize(columns)
  client.receive("{after}\r\n$ ")
  client.press("abcdefghijklm")
  expect client.receive("a") == expected
  expect client.wait(2s) == "$ a|"
}

test "after a resize, as many rows are in doubt as the window now has" {
  var session = Session(30, 2, patience.micros()), now = Moment.epoch()
  _ = session.resize(30, 4)
  rows_down = each(3, 4)
  _ = session.receive("\u{1b}[H{"\n".repeat(rows_down)}$ ", now)
  _ = session.press("ab", now)
  expect (session.receive("a", now) == "a".bytes) == (rows_down == 3)
}

expect Session(0, 24, patience.micros()) fails :bad_size
expect Session(80, 65_536, patience.micros()) fails :bad_size
expect Session(80, 24, 0) fails :bad_patience
