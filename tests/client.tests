// What the tests of whole sessions share. In their strings, `^` stands for the escape character.

import ../foretype { Session }
import ../src/emulator { Emulator }

pub const patience = 2s
pub const ctrl_u = "\u{15}"
pub const ctrl_y = "\u{19}"
pub const full_screen = "^[?1049h^[H^[2J"
pub const green_prompt = "^[1;32m$^[0m "

// Returns the moment that's this many milliseconds into the session.
pub fn at(ms: Int) -> Moment { Moment.epoch() + ms * 1ms }

// A client, and a second terminal that gets only the server's output.
pub data Client { session: Session, terminal: Emulator, bare: Emulator, now: Moment }

pub fn Client.new(columns: Int = 30, rows: Int = 4) -> Client {
  terminal = Emulator(columns, rows)
  Client {
    session: Session(columns, rows, patience.micros()),
    terminal,
    bare: terminal,
    now: Moment.epoch(),
  }
}

// Returns a client of 40 columns and 6 rows that has been sent this output.
pub fn at_prompt(output: Str = "$ ") -> Client {
  var client = Client(40, 6)
  client.receive(output)
  client
}

// Returns a client that's guessing, once each of these keys has been echoed in turn.
pub fn Client.after_echo(take self, keys: Str) -> Client {
  var client = self
  client.start_guessing(keys[..1])
  for key in keys[1..].chars { client.type_and_echo("{key}") }
  client
}

pub fn Client.is_settled(self) -> Bool { @session.deadline() is none and @session.is_guessing() }

// These return the line that the user then sees, with underlined letters in capitals.
pub fn Client.press(edit self, keys: Str) -> ignorable Text {
  @show(@session.press(keys.replace("^", "\u{1b}"), @now))
}

pub fn Client.receive(edit self, output: Str) -> ignorable Text {
  bytes = output.replace("^", "\u{1b}")
  @bare.write(bytes)
  @show(@session.receive(bytes, @now))
}

pub fn Client.wait(edit self, time: Duration) -> ignorable Text {
  @now += time
  @show(@session.tick(@now))
}

pub fn Client.wait_until(edit self, ms: Int) { @wait(at(ms) - @now) }

// The echo comes 500 ms later.
pub fn Client.type_and_echo(edit self, keys: Str) {
  @press(keys)
  @wait(500ms)
  @receive(keys)
}

// The key mustn't be shown before its echo, which has to start the guessing.
pub fn Client.start_guessing(edit self, key: Str) {
  @press(key)
  expect @terminal == @bare
  @wait(500ms)
  @receive(key)
  expect @is_settled()
}

// Types at the prompt `$ `, 10 seconds into the session.
pub fn Client.expect_line_guessed(edit self) {
  @wait_until(10_000)
  @start_guessing("a")
  expect @press("pt list") == "$ aPT LIST|" and @session.is_guessing()
}

// The terminal changes before the client hears of it.
pub fn Client.resize(edit self, columns: Int) -> ignorable Text {
  @terminal.resize(columns)
  @bare.resize(columns)
  @show(@session.resize(columns, @bare.rows.size))
}

pub fn Client.show(edit self, bytes: [u8]) -> ignorable Text {
  @terminal.write(bytes)
  if @session.deadline() is none { expect @terminal == @bare }
  @terminal.line()
}
