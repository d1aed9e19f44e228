// Ctrl-U and Ctrl-Y.

import ../foretype { Client }

const ctrl_u = "\u{15}"
const erase_two = "\u{8}\u{8}^[K"

fn at(ms: Int) -> Moment { Moment.epoch() + ms * 1ms }

fn receive_at(edit client: Client, ms: Int, output: Str) -> ignorable Text {
  client.now = at(ms)
  client.receive(output)
}

// Returns a client that's guessing at `$ ls`, at 1,000 ms.
fn opening(prompt: Str = "$ ") -> Client {
  var client = Client(40, 6)
  client.receive(prompt)
  client.press("l")
  receive_at(edit client, 500, "l")
  client.press("s")
  receive_at(edit client, 1000, "s")
  client
}

fn is_settled(client: Client) -> Bool {
  client.session.deadline() is none and client.session.is_guessing()
}

// Returns a client that's guessing at `$ `, at 1,500 ms.
fn after_taking_back_ls() -> Client {
  var client = opening()
  expect client.press(ctrl_u) == "$ |"
  expect client.session.is_guessing() and client.session.deadline() == at(3000)
  expect receive_at(edit client, 1500, erase_two) == "$ |"
  client
}

test "Ctrl-U is guessed, and then answered" { expect is_settled(after_taking_back_ls()) }

test "Ctrl-U with nothing to remove stops the guessing" {
  var client = after_taking_back_ls()
  expect client.press("{ctrl_u}a") == "$ |" and not client.session.is_guessing()
}

test "Ctrl-U is guessed only back to the echo that started the guessing" {
  var client = opening("$ git ")
  expect client.press(ctrl_u) == "$ git |"
  expect client.receive("^[6D^[K") == "$ |" and not client.session.is_guessing()
}

test "text comes back in its own colors if its Ctrl-U isn't answered" {
  var client = opening()
  client.press(" -a^[D")
  client.receive(" ^[1;31m-^[44ma^[0m\u{8}")
  before = client.terminal
  expect client.press(ctrl_u) == "$ |a"
  expect client.wait(1999ms) == "$ |a"
  client.wait(1ms)
  expect client.terminal == before and not client.session.is_guessing()
}

test "Ctrl-U and retyping are answered in one read, however the text is erased" {
  erasure = each(erase_two, "^[2D^[2P", "\r$ ^[K", "\r^[K$ ", "\u{8} \u{8}\u{8} \u{8}")
  retyped = each("l", "ls")
  var client = opening()
  client.press("{ctrl_u}{retyped}")
  expect client.receive("{erasure}{retyped}") == "$ {retyped}|" and is_settled(client)
}

test "the late echo of a command that Ctrl-U corrected isn't taken for a password's" {
  var client = opening()
  client.press("\rxu^[D{ctrl_u}s^[C\r")
  client.receive("\r\n$ ")
  client.press("sunny")
  expect client.receive("su") == "$ su|"
}
