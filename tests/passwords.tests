// A password stays off the screen, whatever may look like its echo.

import random { Rng }
import ../foretype { Session }
import ./client { Client, at_prompt, ctrl_u, full_screen, green_prompt, patience }

test "a password stays off the screen, however early it's typed" {
  replies = ["u", "\r\n", "P", "ass", "word: "]
  typed_at = each(0..=5)
  var client = at_prompt(green_prompt).after_echo("s")
  expect client.press("u\r") == "$ sU|"
  for reply in replies[..typed_at] { client.receive(reply) }
  expect client.session.press(each("Pass1", "unicorn", "assume"), client.now).is_empty()
  for reply in replies[typed_at..] {
    client.receive(reply)
    expect client.terminal == client.bare
  }

  expect client.press("more") == "Password: |"
}

test "after a pause, earlier keys cast no doubt on an echo" {
  var client = Client()
  client.press("ls\r")
  client.receive("$ ls\r\n$ ")
  client.wait(3s)
  client.press("ls")
  expect client.receive("l") == "$ lS|"
}

test "earlier keys stay in doubt while output or typing goes on" {
  activity = each("output", "typing")
  var client = Client()
  client.press("make\r{each("sudo -v", "^[A")}\r")
  client.receive("$ make\r\n$ ")
  for _ in 0..3 {
    client.wait(2s)
    if activity == "output" { client.receive("^[0m") } else { client.press("\t") }
  }

  client.press("secret")
  expect client.receive("s") == "$ s|"
}

test "output that ends inside a sequence isn't a pause" {
  var client = Client()
  client.press("make\r{each("sudo -v", "^[A")}\r")
  client.receive("$ make\r\n$ ")
  client.wait(2s)
  client.receive("^[0")
  client.wait(1s)
  client.press("secret")
  expect client.receive("ms") == "$ s|"
}

test "the late echo of a withdrawn guess isn't taken for a password's" {
  var client = at_prompt(green_prompt).after_echo("s")
  expect client.press("udo -v\r") == "$ sUDO -V|"
  expect client.receive("\r\n[1] Done\r\n$ s") == "$ s|"
  client.press("unicorn")
  expect client.receive("u") == "$ su|"
}

test "withdrawn guesses and the keys after them are doubted in the order they were typed" {
  var client = at_prompt(green_prompt).after_echo("s")

  // Ctrl-E stops the guessing, and has no echo at the end of a line.
  expect client.press("u\u{5}do -v\r") == "$ sU|"
  client.receive("\r\n[1] Done\r\n$ s")
  client.press("udder")
  expect client.receive("ud") == "$ sud|"
}

test "the late echo of a corrected command isn't taken for a password's" {
  (keys, echo) = each(
    ("ux\u{7f}d", "ux\u{8}^[Kd"),
    ("d^[Du^[C", "d\u{8}ud"),
    ("uxd^[D^[D^[3~^[C", "uxd^[2D^[P^[C"),
  )
  var client = at_prompt(green_prompt).after_echo("s")

  // After Ctrl-E, the keys aren't guessed.
  client.press("{each("", "\u{5}")}{keys}o -v\r")
  client.receive("\r\n[1] Done\r\n$ s")
  client.press("udder")
  expect client.receive(echo) == "$ sud|"
}

test "an echo that stops between two corrections isn't taken for a password's" {
  var client = at_prompt(green_prompt).after_echo("s")
  client.press("\rsx\u{7f}un\u{7f}do -v\r")
  client.receive("\r\n$ ")
  client.press("sunny")
  expect client.receive("sx\u{8}^[Kun") == "$ sun|"
}

test "a command that was recalled ahead of its prompt isn't taken for a password's echo" {
  (early, late) = each(("", "\r\n$ "), ("\r\n", "done\r\n$ "))
  var client = at_prompt(green_prompt).after_echo("s")
  client.press("\r")
  client.receive(early)
  client.press("^[A\r")
  client.receive(late)
  client.press("sunny")
  expect client.receive("su") == "$ su|"
}

test "a command that was recalled at its prompt casts no doubt on the next" {
  var client = at_prompt(green_prompt).after_echo("s")
  client.press("\r")
  client.receive("\r\n$ ")
  client.press("^[A\r{each("", "cd\r")}")
  client.receive("make\r\n$ ")
  client.press("ls")
  expect client.receive("l") == "$ lS|"
}

test "a password stays off the screen after Ctrl-O runs a command" {
  var client = at_prompt("{each("", full_screen)}$ ")
  client.press("^[A")
  client.wait_until(300)
  client.press("\u{f}")
  client.wait_until(500)
  client.press("sunshine")
  client.wait_until(1000)
  expect client.receive("su") == "$ su|" and not client.session.is_guessing()
}

test "a command that was typed ahead stays in doubt while the link is stalled" {
  var client = at_prompt(green_prompt).after_echo("s")
  client.press("\rsu\r")
  client.receive("\r\n$ ")
  client.wait(3s)
  client.press("sunny")
  expect client.receive("su") == "$ su|"
}

test "a command that's entered after a stall on the line that Enter ended stays in doubt" {
  var client = at_prompt()
  client.press("cd\r")
  client.wait_until(100)
  client.press("su")
  client.wait_until(2200)
  client.press("\r")
  client.wait_until(2300)
  client.receive("cd\r\n$ ")
  client.press("sunshine")
  client.wait_until(2400)
  expect client.receive("su") == "$ su|" and client.terminal.y == 1
  expect not client.session.is_guessing()

  client.wait_until(2500)
  client.receive("\r\nPassword: ")
  client.press("\r")
  client.wait_until(3000)
  client.receive("\r\n$ ")
  client.expect_line_guessed()
}

test "a prompt that's written over other text isn't an echo" {
  var client = at_prompt(green_prompt).after_echo("s")
  client.press("\r")
  client.receive("\r\nWait...")
  client.press("dragon")
  expect client.receive("\rPassword") == "Password|"
}

test "a password that needs no Enter isn't shown by the next command's echo" {
  (password, expected) = each(("lemon7", "Key:$ l|"), ("secret", "Key:$ lS|"))
  var client = at_prompt(green_prompt).after_echo("s")
  client.press("\r")
  client.receive("\r\nKey:")
  client.press(password)
  client.receive("$ ")
  client.press("ls")
  expect client.receive("l") == expected
  expect client.receive("s") == "Key:$ ls|"
}

test "a letter in the middle of a prompt isn't an echo" {
  var client = at_prompt(green_prompt).after_echo("s")
  client.press("\r")
  client.receive("\r\n[sudo] ")
  client.press("wombat")
  client.receive("pass")
  expect client.receive("w") == "[sudo] passw|"
}

test "a password that's echoed invisibly isn't guessed" {
  concealing = each("8", "30;40")
  var session = Session(30, 4, patience.micros()), now = Moment.epoch()
  _ = session.receive("Password: ", now)
  _ = session.press("secret", now)
  echo = "\u{1b}[{concealing}ms\u{1b}[0m"
  expect session.receive(echo, now) == echo.bytes
  expect session.press("more", now).is_empty()
}

test "moving the cursor over a placeholder isn't an echo" {
  var client = Client()
  client.receive("code: 0000^[4D")
  client.press("0451")
  expect client.receive("^[C") == "code: 0|000"
}

test "text that came before the keys isn't their echo, even if it ended inside a sequence" {
  var client = Client()
  client.receive("your ")
  client.receive("key^[")
  client.press("keyhole")
  expect client.receive("0m") == "your key|"
}

test "a password prompt stops the guessing, even with no Enter and no guess left" {
  var client = at_prompt(green_prompt).after_echo("s")
  client.receive("{each("\r\n", "\r", " ")}Password: ")
  client.press("secret")
  expect client.terminal == client.bare
}

// ---- Password prompts, made at random ----

// The other text shares the password's letters, so that it's often mistaken for an echo. Only the
// password has a `z`.

fn one_of(edit rng: Rng, choices: [Str]) -> Text { choices[rng.below(choices.size)] }

fn word(edit rng: Rng) -> Text {
  var letters = ""
  for _ in 0..=rng.below(4) { letters.add(one_of(edit rng, ["a", "b", "c", "1"])) }
  letters
}

fn press(edit client: Client, keys: Str) { expect not client.press(keys).contains("Z") }

// Delivers the output in pieces.
fn receive(edit client: Client, edit rng: Rng, output: Str) {
  var rest = output
  while not rest.is_empty() {
    piece = rest.first_bytes(1 + rng.below(3))
    expect not client.receive(piece).contains("Z")
    rest = rest[piece.size..]
  }
}

// A library that never guessed would keep passwords too.
fn expect_guessing_to_start(edit client: Client) {
  client.type_and_echo("x")
  expect client.press("y").contains("xY|")
}

test "a password stays hidden, however its prompt ends and whatever is typed next" {
  for seed in 0..2000 {
    var rng = random.new(seed), client = Client(60)
    command = word(edit rng)
    receive(edit client, edit rng, "$ ")
    press(edit client, command)
    receive(edit client, edit rng, command)
    press(edit client, "\r")
    receive(edit client, edit rng, "\r\nKey:")
    press(edit client, one_of(edit rng, ["", ctrl_u, "a\u{7f}"]))
    press(edit client, "{word(edit rng)}z")
    press(edit client, one_of(edit rng, ["", "", "\r", "\u{3}"]))
    receive(edit client, edit rng, one_of(edit rng, ["$ ", " ", "\r\n$ ", "**", " cab> "]))
    for key in word(edit rng).chars {
      press(edit client, "{key}")
      receive(edit client, edit rng, "{key}")
    }

    press(edit client, "\r")
    receive(edit client, edit rng, "\r\n$ ")
    expect_guessing_to_start(edit client)
  }
}

test "output that changes no text never starts the guessing" {
  for seed in 0..2000 {
    var rng = random.new(seed), client = Client(60)
    sequences = ["^[C", "^[C", "^[2C", "^[D", "^[5G", "^[6G", "^[0m", "^[1m", "\t", "\u{7}"]
    var moves = ""
    for _ in 0..6 { moves.add(one_of(edit rng, sequences)) }

    // The password is typed at any point after the last of the text.
    early = moves.first_bytes(rng.below(8))
    receive(edit client, edit rng, "Key:{word(edit rng)}{early}")
    press(edit client, "{word(edit rng)}z")
    for byte in moves[early.size..].chars {
      client.receive("{byte}")
      expect not client.session.is_guessing()
    }
  }
}

test "a password is never shown by the echo of commands that were entered ahead" {
  for seed in 0..2000 {
    var rng = random.new(seed), client = Client(60), commands = List<Text>()
    client.receive("$ ")
    client.press("\r")
    client.receive(one_of(edit rng, ["", "\r\n"]))

    // A stall after Up or Tab can still show a password, as README.md says.
    will_stall = rng.below(2) == 0
    for _ in 0..=rng.below(3) {
      command = word(edit rng)
      ways = if will_stall { 1 } else { 3 }
      client.press([command, "^[A", "{command[..1]}\t"][rng.below(ways)] + "\r")
      commands.push(command)
    }

    typed_at = rng.below(commands.size)
    for at, command in commands {
      client.receive("\r\n$ ")
      if will_stall { client.wait(3s) }
      if at == typed_at { press(edit client, "{command}z") }
      receive(edit client, edit rng, command)
    }

    receive(edit client, edit rng, "\r\n$ ")
    client.wait(3s)
    expect_guessing_to_start(edit client)
  }
}

test "a password is never shown by commands that were typed in a stall on the line that Enter ended" {
  for seed in 0..2000 {
    var rng = random.new(seed), client = Client(60), commands = List<Text>()
    client.receive(one_of(edit rng, ["$ ", "{full_screen}$ "]))
    first = word(edit rng)
    echoed = rng.below(first.size + 1)
    client.press(first)
    client.receive(first[..echoed])
    client.press("\r")

    for _ in 0..=rng.below(3) {
      command = word(edit rng)
      for key in one_of(edit rng, ["{command}\r", "^[A\r", "{command[..1]}\t\r"]).chars {
        if rng.below(3) == 0 { client.wait(3s) }
        client.press("{key}")
      }

      commands.push(command)
    }

    client.receive(first[echoed..])
    typed_at = rng.below(commands.size)
    for at, command in commands {
      client.receive("\r\n$ ")
      if at == typed_at { press(edit client, "{command}z") }
      receive(edit client, edit rng, command)
    }

    client.receive("\r\n$ ")
    client.wait(3s)
    expect_guessing_to_start(edit client)
  }
}
