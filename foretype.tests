import ./tests/client { Client, at_prompt, full_screen, green_prompt, patience }

test "keys are shown at once, and lose their underline as they're confirmed" {
  var client = at_prompt(green_prompt).after_echo("s")
  expect client.press("ort") == "$ sORT|"
  expect client.receive("o") == "$ soRT|"
  expect client.receive("rt") == "$ sort|"
  expect client.session.deadline() is none
}

test "deletions and cursor moves are guessed" {
  var client = at_prompt(green_prompt).after_echo("s")
  expect client.press("rtx\u{7f}") == "$ sRT|"
  expect client.press("^[D^[Do") == "$ sO|RT"
  expect client.press("^[C^[3~") == "$ sOR|"
  expect client.receive("rtx\u{8}^[K\u{8}") == "$ sOr|"
  expect client.receive("\u{8}ort\u{8}\u{8}") == "$ sor|"
  expect client.receive("^[C^[K") == "$ sor|"
  expect client.is_settled()
}

test "backspace doesn't eat the prompt" {
  var client = at_prompt(green_prompt).after_echo("s")
  expect client.press("\u{7f}\u{7f}\u{7f}") == "$ |"
}

test "a password stays off the screen, however early it's typed" {
  replies = ["u", "\r\n", "P", "ass", "word: "]
  typed_at = each(0..=5)
  var client = at_prompt(green_prompt).after_echo("s")
  expect client.press("u\r") == "$ sU|"
  for reply in replies[..typed_at] { client.receive(reply) }
  expect client.session.press(each("Pass1", "unicorn", "assume"), client.now).is_empty()
  for reply in replies[typed_at..] {
    client.receive(reply)
    expect client.terminal == client.bare
  }

  expect client.press("more") == "Password: |"
}

test "guessing begins again with the first echo on the new line" {
  var client = at_prompt(green_prompt).after_echo("s")
  client.press("\r")
  client.receive("\r\n$ ")
  expect client.press("pwd") == "$ |"
  expect client.receive("p") == "$ pWD|"
}

test "after a pause, earlier keys cast no doubt on an echo" {
  var client = Client()
  client.press("ls\r")
  client.receive("$ ls\r\n$ ")
  client.wait(3s)
  client.press("ls")
  expect client.receive("l") == "$ lS|"
}

test "earlier keys stay in doubt while output or typing goes on" {
  activity = each("output", "typing")
  var client = Client()
  client.press("make\r{each("sudo -v", "^[A")}\r")
  client.receive("$ make\r\n$ ")
  for _ in 0..3 {
    client.wait(2s)
    if activity == "output" { client.receive("^[0m") } else { client.press("\t") }
  }

  client.press("secret")
  expect client.receive("s") == "$ s|"
}

test "output that ends inside a sequence isn't a pause" {
  var client = Client()
  client.press("make\r{each("sudo -v", "^[A")}\r")
  client.receive("$ make\r\n$ ")
  client.wait(2s)
  client.receive("^[0")
  client.wait(1s)
  client.press("secret")
  expect client.receive("ms") == "$ s|"
}

test "the late echo of a withdrawn guess isn't taken for a password's" {
  var client = at_prompt(green_prompt).after_echo("s")
  expect client.press("udo -v\r") == "$ sUDO -V|"
  expect client.receive("\r\n[1] Done\r\n$ s") == "$ s|"
  client.press("unicorn")
  expect client.receive("u") == "$ su|"
}

test "withdrawn guesses and the keys after them are doubted in the order they were typed" {
  var client = at_prompt(green_prompt).after_echo("s")

  // Ctrl-E stops the guessing, and has no echo at the end of a line.
  expect client.press("u\u{5}do -v\r") == "$ sU|"
  client.receive("\r\n[1] Done\r\n$ s")
  client.press("udder")
  expect client.receive("ud") == "$ sud|"
}

test "the late echo of a corrected command isn't taken for a password's" {
  (keys, echo) = each(
    ("ux\u{7f}d", "ux\u{8}^[Kd"),
    ("d^[Du^[C", "d\u{8}ud"),
    ("uxd^[D^[D^[3~^[C", "uxd^[2D^[P^[C"),
  )
  var client = at_prompt(green_prompt).after_echo("s")

  // After Ctrl-E, the keys aren't guessed.
  client.press("{each("", "\u{5}")}{keys}o -v\r")
  client.receive("\r\n[1] Done\r\n$ s")
  client.press("udder")
  expect client.receive(echo) == "$ sud|"
}

test "an echo that stops between two corrections isn't taken for a password's" {
  var client = at_prompt(green_prompt).after_echo("s")
  client.press("\rsx\u{7f}un\u{7f}do -v\r")
  client.receive("\r\n$ ")
  client.press("sunny")
  expect client.receive("sx\u{8}^[Kun") == "$ sun|"
}

test "a command that was recalled ahead of its prompt isn't taken for a password's echo" {
  (early, late) = each(("", "\r\n$ "), ("\r\n", "done\r\n$ "))
  var client = at_prompt(green_prompt).after_echo("s")
  client.press("\r")
  client.receive(early)
  client.press("^[A\r")
  client.receive(late)
  client.press("sunny")
  expect client.receive("su") == "$ su|"
}

test "a command that was recalled at its prompt casts no doubt on the next" {
  var client = at_prompt(green_prompt).after_echo("s")
  client.press("\r")
  client.receive("\r\n$ ")
  client.press("^[A\r{each("", "cd\r")}")
  client.receive("make\r\n$ ")
  client.press("ls")
  expect client.receive("l") == "$ lS|"
}

test "a password stays off the screen after Ctrl-O runs a command" {
  var client = at_prompt("{each("", full_screen)}$ ")
  client.press("^[A")
  client.wait_until(300)
  client.press("\u{f}")
  client.wait_until(500)
  client.press("sunshine")
  client.wait_until(1000)
  expect client.receive("su") == "$ su|" and not client.session.is_guessing()
}

test "a command that was typed ahead stays in doubt while the link is stalled" {
  var client = at_prompt(green_prompt).after_echo("s")
  client.press("\rsu\r")
  client.receive("\r\n$ ")
  client.wait(3s)
  client.press("sunny")
  expect client.receive("su") == "$ su|"
}

test "so does one that's entered after a stall on the line that Enter ended" {
  var client = at_prompt()
  client.press("cd\r")
  client.wait_until(100)
  client.press("su")
  client.wait_until(2200)
  client.press("\r")
  client.wait_until(2300)
  client.receive("cd\r\n$ ")
  client.press("sunshine")
  client.wait_until(2400)
  expect client.receive("su") == "$ su|" and client.terminal.y == 1
  expect not client.session.is_guessing()

  client.wait_until(2500)
  client.receive("\r\nPassword: ")
  client.press("\r")
  client.wait_until(3000)
  client.receive("\r\n$ ")
  client.expect_line_guessed()
}

test "a prompt that's written over other text isn't an echo" {
  var client = at_prompt(green_prompt).after_echo("s")
  client.press("\r")
  client.receive("\r\nWait...")
  client.press("dragon")
  expect client.receive("\rPassword") == "Password|"
}

test "a password that needs no Enter isn't shown by the next command's echo" {
  (password, expected) = each(("lemon7", "Key:$ l|"), ("secret", "Key:$ lS|"))
  var client = at_prompt(green_prompt).after_echo("s")
  client.press("\r")
  client.receive("\r\nKey:")
  client.press(password)
  client.receive("$ ")
  client.press("ls")
  expect client.receive("l") == expected
  expect client.receive("s") == "Key:$ ls|"
}

test "a letter in the middle of a prompt isn't an echo" {
  var client = at_prompt(green_prompt).after_echo("s")
  client.press("\r")
  client.receive("\r\n[sudo] ")
  client.press("wombat")
  client.receive("pass")
  expect client.receive("w") == "[sudo] passw|"
}

test "a password that's echoed invisibly isn't guessed" {
  concealing = each("8", "30;40")
  var session = Session(30, 4, patience.micros()), now = Moment.epoch()
  _ = session.receive("Password: ", now)
  _ = session.press("secret", now)
  echo = "\u{1b}[{concealing}ms\u{1b}[0m"
  expect session.receive(echo, now) == echo.bytes
  expect session.press("more", now).is_empty()
}

test "moving the cursor over a placeholder isn't an echo" {
  var client = Client()
  client.receive("code: 0000^[4D")
  client.press("0451")
  expect client.receive("^[C") == "code: 0|000"
}

test "text that came before the keys isn't their echo, even if it ended inside a sequence" {
  var client = Client()
  client.receive("your ")
  client.receive("key^[")
  client.press("keyhole")
  expect client.receive("0m") == "your key|"
}

test "a surprise stops the guessing until the next echo" {
  var client = at_prompt(green_prompt).after_echo("s")
  client.press("ab")
  expect client.receive("!") == "$ s!|"
  expect client.press("cd") == "$ s!|"
  expect client.receive("c") == "$ s!cD|"
}

test "a password prompt stops the guessing, even with no Enter and no guess left" {
  var client = at_prompt(green_prompt).after_echo("s")
  client.receive("{each("\r\n", "\r", " ")}Password: ")
  client.press("secret")
  expect client.terminal == client.bare
}

test "nothing is guessed after an edit that couldn't be guessed" {
  var client = at_prompt(green_prompt).after_echo("s")
  expect client.press("{each("日", "^[C", "^[3~")}a") == "$ s|"
}

test "a cleared screen is a surprise, even if it looks like a guess" {
  var client = Client()
  client.press("a")
  client.receive("a")
  expect client.press("\u{7f} b") == " B|"
  expect client.receive("^[2J") == " |"
}

test "nothing is guessed after a key whose effect is unknown, until the next echo" {
  var client = at_prompt(green_prompt).after_echo("s")
  expect client.press("o\tfile") == "$ sO|"
  expect client.receive("o") == "$ so|"
  expect client.receive("rt ") == "$ sort |"
  expect client.receive("f") == "$ sort fILE|"
}

test "guesses that get no answer are withdrawn" {
  var client = at_prompt(green_prompt).after_echo("s")
  client.press("ab")
  expect client.wait(1999ms) == "$ sAB|"
  expect client.wait(1ms) == "$ s|"
  expect client.press("c") == "$ s|"
}

test "a client that's too busy to tick still has overdue guesses withdrawn" {
  var client = at_prompt(green_prompt).after_echo("s")
  client.press("ab")
  client.now += 2s
  line = if each(true, false) { client.press("c") } else { client.receive("^[0m") }
  expect line == "$ s|" and not client.session.is_guessing()
}

test "each guess has the patience to itself, from when it's first shown" {
  var client = Client()
  client.receive("$ ")
  client.press("ab")
  client.wait(1s)
  client.receive("a")
  expect client.session.deadline() == client.now + 2s
  client.wait(1s)
  client.press("c")
  client.wait(500ms)
  expect client.receive("b") == "$ abC|"
  expect client.session.deadline() == client.now + 1500ms
}

test "nothing is written into the middle of the server's sequence" {
  var client = at_prompt(green_prompt).after_echo("s")
  client.press("a")
  client.receive("^[3")
  expect client.session.press("b", client.now).is_empty()
  expect client.receive("1ma") == "$ saB|"
}

test "the server can repeat its last character after a guess was drawn" {
  var client = at_prompt(green_prompt).after_echo("s")
  client.press("sh")
  expect client.receive("^[b") == "$ ss|"
}

test "the server can't repeat a character that was only put back" {
  var client = at_prompt(green_prompt).after_echo("s")
  client.receive("^[0m")
  client.press("\u{7f}")
  expect client.receive("^[b") == "$ s|"
}

test "guesses stop short of the last column, and go on in the next row" {
  var client = Client(6)
  client.receive("$ ")
  client.press("abcde")
  expect client.receive("a") == "$ aBC|"
  expect client.receive("bcde") == "e|"
  client.press("fg")
  expect client.receive("f") == "efG|"
}

test "a resize or the end of the connection withdraws the guesses" {
  var client = at_prompt(green_prompt).after_echo("s")
  client.press("ab")
  written = if each(true, false) { client.session.resize(50, 6) } else { client.session.withdraw() }
  expect client.show(written) == "$ s|"
  expect client.press("c") == "$ s|"
}

test "guesses stop short of the new last column after a resize" {
  (columns, expected) = each((6, "$ aBC|"), (12, "$ aBCDEFGHI|"))
  (before, after) = each(("", ""), ("^[?1049h", "^[?1049l"))
  var client = Client(9)
  client.receive(before)
  client.resize(columns)
  client.receive("{after}\r\n$ ")
  client.press("abcdefghijklm")
  expect client.receive("a") == expected
  expect client.wait(2s) == "$ a|"
}

test "after a resize, as many rows are in doubt as the window now has" {
  var session = Session(30, 2, patience.micros()), now = Moment.epoch()
  _ = session.resize(30, 4)
  rows_down = each(3, 4)
  _ = session.receive("\u{1b}[H{"\n".repeat(rows_down)}$ ", now)
  _ = session.press("ab", now)
  expect (session.receive("a", now) == "a".bytes) == (rows_down == 3)
}

expect Session(0, 24, patience.micros()) fails :bad_size
expect Session(80, 65_536, patience.micros()) fails :bad_size
expect Session(80, 24, 0) fails :bad_patience
