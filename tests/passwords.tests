// Password prompts, made at random. The other text shares the password's letters, so that it's
// often mistaken for an echo. Only the password has a `z`.

import random { Rng }
import ./client { Client, ctrl_u, full_screen }

fn one_of(edit rng: Rng, choices: [Str]) -> Text { choices[rng.below(choices.size)] }

fn word(edit rng: Rng) -> Text {
  var letters = ""
  for _ in 0..=rng.below(4) { letters.add(one_of(edit rng, ["a", "b", "c", "1"])) }
  letters
}

fn press(edit client: Client, keys: Str) { expect not client.press(keys).contains("Z") }

// Delivers the output in pieces.
fn receive(edit client: Client, edit rng: Rng, output: Str) {
  var rest = output
  while not rest.is_empty() {
    piece = rest.first_bytes(1 + rng.below(3))
    expect not client.receive(piece).contains("Z")
    rest = rest[piece.size..]
  }
}

// A library that never guessed would keep passwords too.
fn expect_guessing_to_start(edit client: Client) {
  client.type_and_echo("x")
  expect client.press("y").contains("xY|")
}

test "a password stays hidden, however its prompt ends and whatever is typed next" {
  for seed in 0..2000 {
    var rng = random.new(seed), client = Client(60)
    command = word(edit rng)
    receive(edit client, edit rng, "$ ")
    press(edit client, command)
    receive(edit client, edit rng, command)
    press(edit client, "\r")
    receive(edit client, edit rng, "\r\nKey:")
    press(edit client, one_of(edit rng, ["", ctrl_u, "a\u{7f}"]))
    press(edit client, "{word(edit rng)}z")
    press(edit client, one_of(edit rng, ["", "", "\r", "\u{3}"]))
    receive(edit client, edit rng, one_of(edit rng, ["$ ", " ", "\r\n$ ", "**", " cab> "]))
    for key in word(edit rng).chars {
      press(edit client, "{key}")
      receive(edit client, edit rng, "{key}")
    }

    press(edit client, "\r")
    receive(edit client, edit rng, "\r\n$ ")
    expect_guessing_to_start(edit client)
  }
}

test "output that changes no text never starts the guessing" {
  for seed in 0..2000 {
    var rng = random.new(seed), client = Client(60)
    sequences = ["^[C", "^[C", "^[2C", "^[D", "^[5G", "^[6G", "^[0m", "^[1m", "\t", "\u{7}"]
    var moves = ""
    for _ in 0..6 { moves.add(one_of(edit rng, sequences)) }

    // The password is typed at any point after the last of the text.
    early = moves.first_bytes(rng.below(8))
    receive(edit client, edit rng, "Key:{word(edit rng)}{early}")
    press(edit client, "{word(edit rng)}z")
    for byte in moves[early.size..].chars {
      client.receive("{byte}")
      expect not client.session.is_guessing()
    }
  }
}

test "a password is never shown by the echo of commands that were entered ahead" {
  for seed in 0..2000 {
    var rng = random.new(seed), client = Client(60), commands = List<Text>()
    client.receive("$ ")
    client.press("\r")
    client.receive(one_of(edit rng, ["", "\r\n"]))

    // A stall after Up or Tab can still show a password, as README.md says.
    will_stall = rng.below(2) == 0
    for _ in 0..=rng.below(3) {
      command = word(edit rng)
      ways = if will_stall { 1 } else { 3 }
      client.press([command, "^[A", "{command[..1]}\t"][rng.below(ways)] + "\r")
      commands.push(command)
    }

    typed_at = rng.below(commands.size)
    for at, command in commands {
      client.receive("\r\n$ ")
      if will_stall { client.wait(3s) }
      if at == typed_at { press(edit client, "{command}z") }
      receive(edit client, edit rng, command)
    }

    receive(edit client, edit rng, "\r\n$ ")
    client.wait(3s)
    expect_guessing_to_start(edit client)
  }
}

test "nor by commands that were typed while the link stalled on the line that Enter ended" {
  for seed in 0..2000 {
    var rng = random.new(seed), client = Client(60), commands = List<Text>()
    client.receive(one_of(edit rng, ["$ ", "{full_screen}$ "]))
    first = word(edit rng)
    echoed = rng.below(first.size + 1)
    client.press(first)
    client.receive(first[..echoed])
    client.press("\r")

    for _ in 0..=rng.below(3) {
      command = word(edit rng)
      for key in one_of(edit rng, ["{command}\r", "^[A\r", "{command[..1]}\t\r"]).chars {
        if rng.below(3) == 0 { client.wait(3s) }
        client.press("{key}")
      }

      commands.push(command)
    }

    client.receive(first[echoed..])
    typed_at = rng.below(commands.size)
    for at, command in commands {
      client.receive("\r\n$ ")
      if at == typed_at { press(edit client, "{command}z") }
      receive(edit client, edit rng, command)
    }

    client.receive("\r\n$ ")
    client.wait(3s)
    expect_guessing_to_start(edit client)
  }
}
