// Decides when the server has shown that it echoes. A mistake here could put a password on the
// screen, so output only counts if a prompt, a mask or an earlier key can't explain it.

import unicode
import ./guess { Guess }
import ./keys { Key }
import ./line { Cell }
import ./replay { Replay }
import ./screen { Canvas }

// How many keys are remembered, so that a long paste can't fill the client's memory.
const max_remembered = 1024

pub data Echo {
  start: Size,             // The column of the first character that was echoed.
  unanswered: List<Char>,  // What was typed after the part that has been echoed.
}

pub type Watch {
  // The latest characters typed with no other key between them, while the line gained nothing but
  // answers to keys.
  run: List<Char> = [],
  run_start: Size? = none,  // Where the cursor was before the first output since the run began.

  // Earlier keys, whose echo may still be on its way. They're never shown.
  doubtful: List<Key> = [],

  // A command with a key such as Up in it was entered before its prompt, so any text may be its
  // echo.
  has_unknown_command: Bool = false,

  pub readonly entered_line: u64? = none,  // The line that Enter was last pressed on.
  echoed_line: u64? = none,                // The line of the last echo.
}

pub fn Watch.new() -> Watch { Watch {} }

// How many of this character an echo could bring to the screen.
pub spec fn Watch.held(self, character: Char) -> Int { @run.count_of(character) }

// Records a key that wasn't guessed, with Ctrl-Y's text, and where the server's cursor was, if
// that's known.
pub fn Watch.press(edit self, key: Key, taken_back: [Char], line_id: u64, column: Size?) {
  // What's typed before the new line arrives is no evidence, and is never shown.
  claim if @entered_line == line_id { @run.is_empty() }
  claim @entered_line == if key is :enter { line_id } else { old @entered_line }

  if key is :enter {
    is_before_prompt = @entered_line == line_id or column == 0
    if is_before_prompt and since_enter(@doubtful).has(:other) { @has_unknown_command = true }
    @entered_line = line_id
  }

  :character(character) = key else {
    @restart()
    return @doubt_key(key, taken_back)
  }

  // A run can't begin until all earlier output has been checked, or that could pass for its echo.
  is_early = @entered_line == line_id or (@run.is_empty() and column is none)
  @run.push(character)
  if is_early or line.width(character) != 1 or @run.size > max_remembered { @restart() }
}

// A key with an unknown effect is kept as `:other`. That goes for Ctrl-Y, whose text may be wrong.
fn Watch.doubt_key(edit self, key: Key, taken_back: [Char]) {
  if key is :ctrl_y {
    remember_as_typed(edit @doubtful, taken_back)
    @forget_oldest()
  }

  @doubtful.push(if key is :ctrl_y | :other_cut { :other } else { key })
}

// Records keys that were guessed, but may never have been answered.
pub fn Watch.doubt(edit self, guesses: [Guess]) {
  var earlier = List<Key>()
  for guess in guesses {
    if guess.effect is :insert(text) {
      remember_as_typed(edit earlier, text)
    } else {
      earlier.push(guess.key)
    }
  }

  // Every other key here was pressed after the guessing stopped, so these go first.
  if not earlier.is_empty() { @doubtful = earlier + @doubtful }
}

fn remember_as_typed(edit doubtful: List<Key>, text: [Char]) {
  for character in text.last_items(max_remembered) { doubtful.push(:character(character)) }
}

// Ends the run.
pub fn Watch.restart(edit self) {
  claim @run.is_empty() and @entered_line == old @entered_line

  for character in @run { @doubtful.push(:character(character)) }
  @run.clear()
  @run_start = none
  @forget_oldest()
}

fn Watch.forget_oldest(edit self) {
  if @doubtful.size > 2 * max_remembered {
    @doubtful.remove_range(0, @doubtful.size - max_remembered)
  }
}

// Records that nothing was typed or received for longer than an echo should take.
pub fn Watch.note_pause(edit self, line_id: u64) {
  // Enter is still unanswered, so every key since may be too.
  if @entered_line == line_id { return }
  if @doubtful.count(key => key is :enter) <= 1 { return @forget_keys() }

  // If the link has stalled, the later commands are still to be echoed, each on a new line.
  @restart()
  @has_unknown_command = false
}

// Records that no echo can still be on its way.
fn Watch.forget_keys(edit self) {
  self = Watch { entered_line: @entered_line, echoed_line: @echoed_line }
}

// Whether the start of the run is just before the cursor.
pub spec fn Watch.explains_cursor(self, canvas: Canvas) -> Bool {
  any start in 0..canvas.line.cursor { @is_shown_by(canvas.line.cells[start..canvas.line.cursor]) }
}

// Whether the run begins with these cells, and a reader can see a letter or a digit among them.
spec fn Watch.is_shown_by(self, cells: [Cell]) -> Bool {
  cells.size <= @run.size
    and (every at, cell in cells { cell.character() == @run[at] })
    and any cell in cells {
      cell is :glyph(character, look)
        and not look.is_concealed()
        and (character.is_digit() or unicode.is_letter(character))
    }
}

// Returns the echo, if the change in the server's line is one.
pub fn Watch.observe(edit self, before: Canvas, after: Canvas) -> Echo? {
  // An echo is the start of the run in plain view, and not on the line that Enter ended.
  claim if result is not none {
    after.line_id != @entered_line
      and after.line.cursor > before.line.cursor
      and (old self).explains_cursor(after)
  }

  claim @entered_line == old @entered_line

  // An echo gives up nothing but the run.
  claim every character: Char {
    if result is some(echo) {
      @held(character) == 0 and echo.unanswered.count_of(character) <= old @held(character)
    } else {
      @held(character) <= old @held(character)
    }
  }

  if @run.is_empty() or after.line_id == @entered_line or not only_grew(before, after) {
    @restart()
    return none
  }

  run_start = @run_start else before.line.cursor
  @run_start = run_start
  end = after.line.cursor

  // Text that the cursor has only moved over was there already.
  passed = after.line.cells[before.line.cursor..end]
  if before.line.cells[before.line.cursor..].starts_with(passed) { return none }

  // If a new line has at most one word so far, this may be more of a prompt that happens to go on
  // as the password does. So it only counts if there's no more of the run to give away.
  has_prompt = after.line_id == @echoed_line or not is_one_word(before.line.before_cursor())
  var is_explained = false
  for start in max(run_start, end - @run.size)..=end {
    if not @run_begins_with(after.line.cells[start..end]) { continue }
    if not @may_precede_run(after.line.cells[run_start..start], after.line_id) { continue }

    is_explained = true
    count = end - start
    if start <= before.line.cursor
        and (has_prompt or count == @run.size)
        and @is_convincing(@run[..count]) {
      echo = Echo { start, unanswered: @run[count..] }
      @echoed_line = after.line_id
      @forget_keys()
      return echo
    }
  }

  // Keys that got some other answer, or none, may have been a password.
  if not has_prompt or not is_explained { @restart() }
  none
}

fn only_grew(before: Canvas, after: Canvas) -> Bool {
  kept = after.line.before_cursor().first_items(before.line.cursor)
  after.line_id == before.line_id and line.read_alike(kept, before.line.before_cursor())
}

fn is_one_word(cells: [Cell]) -> Bool {
  cells.all(cell => cell is :glyph(character, _) and unicode.is_letter(character))
}

fn Watch.run_begins_with(self, cells: [Cell]) -> Bool {
  require cells.size <= @run.size

  every at, cell in cells { cell.character() == @run[at] }
}

// Whether this text could be the answer to keys that came before the run, in the same command.
fn Watch.may_precede_run(self, cells: [Cell], line_id: u64) -> Bool {
  // In a line editor, a key such as Tab can add anything.
  if line_id == @echoed_line and @doubtful.last() is some(:other) { return true }

  text = cells.filter_map(cell => cell.character())
  text.size == cells.size and is_part_of(text, as_typed(since_enter(@doubtful)))
}

fn since_enter(pressed: [Key]) -> [Key] {
  if pressed.find_last_where(key => key is :enter) is some(at) {
    pressed[at + 1..]
  } else {
    pressed
  }
}

// Whether only an echo would put this part of the run on the screen.
fn Watch.is_convincing(self, typed: [Char]) -> Bool {
  if @has_unknown_command { return false }

  // A mistake in earlier keys may be echoed before its correction, or along with it.
  if is_part_of(typed, as_typed(@doubtful)) or appears_while_editing(typed, @doubtful) {
    return false
  }

  // A masked prompt answers every key with a `*` or the like, which a password may begin with.
  typed.any(character => character.is_digit() or unicode.is_letter(character))
}

fn is_part_of(part: [Char], text: [Char]) -> Bool {
  any at in 0..=text.size { text[at..].starts_with(part) }
}

fn as_typed(pressed: [Key]) -> List<Char> {
  pressed.filter_map(key => if key is :character(character) { character } else { none })
}

// Whether a line editor would show this text after any of these keys.
fn appears_while_editing(text: [Char], pressed: [Key]) -> Bool {
  var replay = Replay()
  for key in pressed {
    replay.press(key)

    // A key can only bring characters together at the cursor.
    if is_part_of(text, replay.near_cursor(text.size)) { return true }
  }

  false
}
