// Shows keystrokes at once on a slow remote session, and confirms or withdraws them as the server's
// output arrives.
//
// Each call that returns bytes returns what to write to the terminal. Write all of them, in order,
// and nothing else. Times may come from any clock that doesn't go back.

// A panic would end the client, and its connection with it.
must not panic

import ./src/display { Display }
import ./src/guesser { Guesser }
import ./src/history { History }
import ./src/keys { Keyboard }
import ./src/paint { Overlay }
import ./src/row { Extent }
import ./src/screen { Screen }

// The longest patience that a session accepts, which is about 36,000 years.
export const max_patience: Duration = (1 << 60) * 1us

pub type Problem =
  | bad_size      // The columns and the rows each have to be from 1 to 65,535.
  | bad_patience  // It has to be more than zero, and at most `max_patience`.

pub type Session {
  screen: Screen,
  keyboard: Keyboard,
  guesser: Guesser,
  history: ProofOnly<History> = proof_only(History {}),
}
  // A character that was typed between Enter and the new line is never guessed, by any later call,
  // unless Ctrl-Y brings it back after it has been on the screen.
  claim every character: Char {
    @guesser.held(character) <= @history.showable.count_of(character)
  }
  claim if @history.is_line_entered { not @is_guessing() and @awaits_new_line() }
  // Whatever is shown beyond the server's line is showable, and is underlined.
  claim if @guesser.overlay is some(overlay) {
    overlay.guess.adds_only(@history.showable, overlay.canvas.line)
  }
  // Guesses are laid over the server's line as it is now.
  claim @screen.is_inside_sequence() or @guesser.is_based_on(@screen.canvas())
  claim if @shown() is some(overlay) { overlay.canvas == @screen.canvas() }
  // On the full screen that line has no border in it, so drawing on it can't reach another pane.
  claim if @screen.is_full_screen() and @shown() is some(overlay) {
    @screen.has_no_border_in(overlay.canvas.line)
  }
  // Whatever is shown has a deadline.
  claim if @shown() is not none { @deadline() is not none }
  // Nothing that the server sends changes the size, not even leaving a full-screen program.
  claim every pub method except [resize] { @screen.size() == old @screen.size() }
  // Only the server's output can start the guessing.
  claim every pub method except [receive] {
    if old @is_silent() { @is_silent() }
  }

// Begins a session. The cursor has to be at the start of a blank row, with nothing below it and no
// colors or other character sets selected, as a shell leaves it for a command. A guess that the
// server hasn't answered within `patience_micros` is withdrawn.
export fn Session.new(columns: Int, rows: Int, patience_micros: Int) -> Session fails Problem {
  claim if 0 < patience_micros <= max_patience.micros() {
    succeeds == (1 <= columns <= 65_535 and 1 <= rows <= 65_535)
  } else {
    fails :bad_patience
  }

  claim if succeeds { not result.is_guessing() and result.deadline() is none }
  claim if succeeds { result.screen.size() == (columns, rows) }

  // It isn't passed as a Duration, because one that's out of range would abort a caller in C.
  patience = Duration.checked_from_micros(patience_micros) else fail :bad_patience
  if patience <= 0s { fail :bad_patience }
  screen = Screen(extent(columns), extent(rows))
  Session { guesser: Guesser(screen.canvas(), patience), screen, keyboard: Keyboard() }
}

// Takes the bytes that you're sending to the server. They're only read, so send them as they are.
export fn Session.press(edit self, keys: [u8], now: Moment) -> List<u8> {
  // Enter or Ctrl-O stops the guessing on this line, and no key starts it again.
  claim if keys.has('\r') or keys.has('\n') or keys.has(0x0F) {
    not @is_guessing() and @awaits_new_line() and @history.is_line_entered
  }

  claim if not old @is_guessing() { not @is_guessing() }
  claim if old @awaits_new_line() { @awaits_new_line() }

  // Ctrl-B and Ctrl-F stop it on the full screen.
  claim if old @screen.is_full_screen() and (keys.has(0x02) or keys.has(0x06)) {
    not @is_guessing()
  }

  // While it's stopped, nothing that's typed reaches the terminal.
  claim if not old @is_guessing() { result.is_empty() or result == undo(old @shown()) }

  // Nor does it become Ctrl-Y's text, until the server has shown it.
  claim if not old @is_guessing() {
    @guesser.clipboard.text.is_empty() or @guesser.clipboard.text == old @guesser.clipboard.text
  }

  // The result takes the terminal from the old guesses to the new ones.
  claim every row: Display {
    if old @is_on(row) { @is_on(row.after(result)) }
  }

  claim if old @shown() is none and @shown() is none { result.is_empty() }

  // Typing doesn't keep a guess past its deadline, or put the deadline off.
  claim if old @deadline() is some(deadline) {
    if now >= deadline { @is_silent() } else { @deadline() == deadline }
  }

  before = @shown()
  @guesser.expire(now)
  spec unexpired = @guesser
  for at, byte in keys {
    invariant @screen.canvas() == old @screen.canvas()
    invariant @screen.is_inside_sequence() or @guesser.is_based_on(old @screen.canvas())
    invariant if @screen.is_full_screen() and (keys[..at].has(0x02) or keys[..at].has(0x06)) {
      not @guesser.is_guessing()
    }

    // These make the proof much quicker.
    invariant if not @screen.is_inside_sequence() and @guesser.overlay is some(overlay) {
      overlay.canvas == old @screen.canvas()
    }

    // No key makes more of a character guessable than History allows.
    invariant every character: Char {
      @guesser.held(character) <= @history.showable.count_of(character)
    }

    invariant if not unexpired.is_guessing() {
      not @guesser.is_guessing() and identical(@guesser.overlay, unexpired.overlay)
    }

    key = @keyboard.push(byte, @screen.is_full_screen()) else continue
    @history = proof_only(@history.after_key(key, @guesser.guessed(), @guesser.clipboard.text))
    @guesser.press(key, @screen.line_id(), @screen.column(), now)
    @screen.note_key(key)
  }

  redraw(before, @shown())
}

// Takes bytes from the server, which may be cut anywhere. The result includes them.
export fn Session.receive(edit self, output: [u8], now: Moment) -> List<u8> {
  // The output is passed on whole, and alone if there were no guesses before it or after.
  claim result == undo(old @shown()) + output + draw(@shown())
  claim if old @deadline() is none and @deadline() is none { result == output }

  // So it meets a row that's just as the server left it, and the guesses then go over the new one.
  claim every row: Display {
    if old @is_on(row) { (old self).is_bare(row.after(undo(old @shown()))) }
  }

  claim every row: Display {
    if @is_bare(row) { @is_on(row.after(draw(@shown()))) }
  }

  // Guessing starts only at a visible echo of what was typed, and not on the line that Enter ended.
  claim if (old @is_silent() and not @is_silent()) or (not old @is_guessing() and @is_guessing()) {
    not @awaits_new_line()
      and @screen.canvas() is some(canvas)
      and (old @guesser).watch.explains_cursor(canvas)
  }

  // No guess is left past its deadline, or after a surprise.
  claim if @deadline() is some(deadline) { now < deadline }
  claim if not old @is_silent() and not @screen.is_inside_sequence() {
    @is_silent() or @guesser.follows_from(old @guesser)
  }

  // The guesses come off first, so the output meets the screen that the server expects.
  var written = undo(@shown())
  written.extend(output)

  spec line_id = @screen.line_id()
  edit guesser = @guesser
  @screen.feed(output, terminal => guesser.follow(terminal))
  @history = proof_only(@history.after_output(is_new_line: @screen.line_id() != line_id))
  @guesser.note_output(now)
  if not @screen.is_inside_sequence() { @guesser.observe(@screen.canvas(), now) }

  // This makes the proof quicker.
  prove if @history.is_line_entered { not @guesser.is_guessing() }
  if @guesser.is_guessing() { @screen.note_echo() }
  @guesser.expire(now)
  written + draw(@shown())
}

// Returns when to call `tick`, or none if every guess is settled.
export fn Session.deadline(self) -> Moment? { @guesser.deadline() }

// Withdraws the guesses if their deadline has come.
export fn Session.tick(edit self, now: Moment) -> List<u8> {
  claim if old @deadline() is some(deadline) and now >= deadline {
    @is_silent() and result == undo(old @shown())
  } else {
    identical(self, old self) and result.is_empty()
  }

  claim every row: Display {
    if old @is_on(row) { @is_on(row.after(result)) }
  }

  before = @shown()
  @guesser.expire(now)
  redraw(before, @shown())
}

// Withdraws the guesses now. Call it when the connection ends.
export fn Session.withdraw(edit self) -> List<u8> {
  claim @is_silent() and result == undo(old @shown())
  claim every row: Display {
    if old @is_on(row) { (old self).is_bare(row.after(result)) }
  }

  written = undo(@shown())
  @guesser.withdraw()
  written
}

// Takes the terminal's new size, and withdraws the guesses.
export fn Session.resize(edit self, columns: Int, rows: Int) -> List<u8> fails Problem {
  claim succeeds == (1 <= columns <= 65_535 and 1 <= rows <= 65_535)
  claim if fails { identical(self, old self) }
  claim if succeeds { @is_silent() and result == undo(old @shown()) }
  claim every row: Display {
    if succeeds and old @is_on(row) { (old self).is_bare(row.after(result)) }
  }

  claim if succeeds { @screen.size() == (columns, rows) }

  (width, height) = (extent(columns), extent(rows))
  written = @withdraw()
  @screen.resize(width, height)
  written
}

// Whether the server has shown that it's echoing, so that the next key may be guessed.
export fn Session.is_guessing(self) -> Bool { @guesser.is_guessing() }

spec fn Session.is_silent(self) -> Bool { @guesser.is_silent() }

spec fn Session.awaits_new_line(self) -> Bool { @guesser.watch.entered_line == @screen.line_id() }

// Whether a terminal's row shows the guesses, or else is just as the server left it.
spec fn Session.is_on(self, row: Display) -> Bool {
  if @shown() is some(overlay) { overlay.is_on(row) } else { @is_bare(row) }
}

spec fn Session.is_bare(self, row: Display) -> Bool {
  @screen.canvas() is some(canvas) and paint.is_bare(row, canvas)
}

fn extent(size: Int) -> Extent { Extent.of(size) else fail Problem.bad_size }

// Guesses stay off the screen while the server is in the middle of a sequence.
fn Session.shown(self) -> Overlay? {
  if @screen.is_inside_sequence() { none } else { @guesser.overlay }
}

fn redraw(before: Overlay?, after: Overlay?) -> List<u8> {
  // This makes the proof of `press` much quicker.
  claim every row: Display {
    match (before, after) {
      (none, none) => row.after(result) == row
      (none, some(next)) => if paint.is_bare(row, next.canvas) { next.is_on(row.after(result)) }
      (some(last), none) => if last.is_on(row) { paint.is_bare(row.after(result), last.canvas) }
      (some(last), some(next)) => if last.is_on(row) and last.canvas == next.canvas {
        next.is_on(row.after(result))
      }
    }
  }

  if before == after { [] } else { undo(before) + draw(after) }
}

fn draw(overlay: Overlay?) -> List<u8> { overlay?.draw() else [] }
fn undo(overlay: Overlay?) -> List<u8> { overlay?.undo() else [] }
