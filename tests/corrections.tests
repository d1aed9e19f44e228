// Keys that cancel out, such as a letter and Backspace. Their answers leave the line as it was.

import ../foretype { Client }

fn at(ms: Int) -> Moment { Moment.epoch() + ms * 1ms }

// Returns a client that's guessing at `$ s`, at 500 ms.
fn guessing() -> Client {
  var client = Client(80)
  client.receive("$ ")
  client.press("s")
  client.now = at(500)
  client.receive("s")
  client
}

// The same at `$ su`, at 1,000 ms.
fn guessing_after_u() -> Client {
  var client = guessing()
  client.press("u")
  client.now = at(1000)
  client.receive("u")
  client
}

fn is_settled(client: Client) -> Bool {
  client.session.deadline() is none and client.session.is_guessing()
}

test "a correction that's answered in one read doesn't make later guesses vanish" {
  var client = guessing()
  client.press("a\u{7f}")
  client.now = at(1000)
  client.receive("a\u{8}^[K")
  expect is_settled(client)
  client.now = at(2400)
  client.press("bcd")
  client.now = at(2600)
  expect client.press("e") == "$ sBCDE|" and client.session.deadline() == at(4400)
}

test "a letter that's typed again after its correction is confirmed by its echo" {
  var client = guessing()
  client.press("a\u{7f}")
  client.now = at(1000)
  client.receive("a\u{8} \u{8}")
  client.now = at(1200)
  client.press("a")
  client.now = at(1700)
  expect client.receive("a") == "$ sa|" and is_settled(client)
}

test "Left and Right are answered in one read" {
  var client = guessing()
  client.press("^[D^[C")
  client.now = at(1000)
  client.receive("\u{8}^[C")
  expect is_settled(client)
  client.now = at(4000)
  expect client.press("u") == "$ sU|"
}

test "deleting a letter and retyping it are answered in one read" {
  var client = guessing_after_u()
  client.press("\u{7f}u")
  client.now = at(1500)
  expect client.receive("\u{8}^[Ku") == "$ su|" and is_settled(client)
}

test "keys that get no answer expire, even if they cancel out" {
  var client = guessing()
  client.press("a\u{7f}")
  client.now = at(1000)
  client.receive(each("^[0m", "\r$ s^[K"))
  expect client.session.deadline() == at(2500)
  client.wait(1499ms)
  expect client.session.is_guessing()
  client.wait(1ms)
  expect not client.session.is_guessing()
}

test "a server may redraw its line for each key" {
  var client = guessing_after_u()
  client.press("^[D^[C")
  client.now = at(1500)
  expect client.receive("\r$ su^[K\u{8}") == "$ su|" and client.session.is_guessing()
  client.now = at(1600)
  expect client.receive("\r$ su^[K") == "$ su|" and is_settled(client)
}
