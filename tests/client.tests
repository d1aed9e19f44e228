// What the tests of whole sessions share. In their strings, `^` stands for the escape character.

import ../foretype { Session }
import ../src/emulator { Emulator }

pub const patience = 2s
pub const full_screen = "^[?1049h^[H^[2J"

// A client, and a second terminal that gets only the server's output.
pub data Client { session: Session, terminal: Emulator, bare: Emulator, now: Moment }

pub fn Client.new(columns: Int = 30, rows: Int = 4) -> Client {
  terminal = Emulator(columns, rows)
  Client {
    session: Session(columns, rows, patience.micros()),
    terminal,
    bare: terminal,
    now: Moment.epoch(),
  }
}

// These return the line that the user then sees, with underlined letters in capitals.
pub fn Client.press(edit self, keys: Str) -> ignorable Text {
  @show(@session.press(keys.replace("^", "\u{1b}"), @now))
}

pub fn Client.receive(edit self, output: Str) -> ignorable Text {
  bytes = output.replace("^", "\u{1b}")
  @bare.write(bytes)
  @show(@session.receive(bytes, @now))
}

pub fn Client.wait(edit self, time: Duration) -> ignorable Text {
  @now += time
  @show(@session.tick(@now))
}

// Waits until this many milliseconds into the session.
pub fn Client.wait_until(edit self, ms: Int) { @wait(Moment.epoch() + ms * 1ms - @now) }

// Types at the prompt `$ `, 10 seconds into the session.
pub fn Client.expect_line_guessed(edit self) {
  @wait_until(10_000)
  @press("a")
  @wait_until(10_500)
  @receive("a")
  expect @press("pt list") == "$ aPT LIST|" and @session.is_guessing()
}

// The terminal changes before the client hears of it.
pub fn Client.resize(edit self, columns: Int) -> ignorable Text {
  @terminal.resize(columns)
  @bare.resize(columns)
  @show(@session.resize(columns, @bare.rows.size))
}

pub fn Client.show(edit self, bytes: [u8]) -> ignorable Text {
  @terminal.write(bytes)
  if @session.deadline() is none { expect @terminal == @bare }
  @terminal.line()
}
