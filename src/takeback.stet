// Watches for the server's answer to a Ctrl-U: it shows what was typed, and then erases just that.
// Keys that it never showed may be a password, so the text that this finds is read off the screen.

import unicode
import ./draft { Draft }
import ./line { Cell }

// How many cells on each side of the text are checked, to tell just what was erased.
const max_context = 16

pub type Takeback {
  candidates: List<List<Char>>,  // What the keys suggest was taken, with the longest first.
  is_whole: Bool,                // Or else there may have been more before them.
  entered_line: u64?,            // Enter had ended this line, so they aren't echoed there.
  sighting: Sighting? = none,
}

// Where a candidate was last seen just before the cursor.
data Sighting {
  line_id: u64,
  start: Size,
  text: List<Char>,
  context: List<Cell>,  // What's before it.
  sequel: List<Cell>,   // What's after it.
  stage: Stage = :shown,
}

type Stage =
  | shown
  | passed   // The cursor went on, so it was only part of something, such as a prompt.
  | fading   // It has changed, but the cursor has yet to come to its start.
  | erased   // It has gone, and nothing before it has.
  | overrun  // More was erased.
  | wiped    // The whole line has gone, as it does in a redraw.
  | omitted  // The line has been redrawn as far as its start, and may yet go on.

// How much of the line is as it was: the text, only what's before it, less than that, or nothing.
type Remains = text | context | less | nothing

// Where the cursor is, compared with the text.
type Position = before_start | at_start | past_end | elsewhere

table next_stage(stage: Stage, remains: Remains, cursor: Position) -> Stage {
  :passed  | _        | _             => :passed
  :overrun | _        | _             => :overrun
  _        | :nothing | _             => :wiped
  :wiped   | :less    | _             => :wiped
  _        | :less    | _             => :overrun
  :erased  | _        | _             => :erased
  _        | :text    | :past_end     => :passed
  _        | :text    | _             => :shown
  :wiped   | _        | :at_start     => :omitted
  :wiped   | _        | _             => :wiped
  :omitted | _        | _             => :omitted
  _        | _        | :before_start => :overrun
  _        | _        | :at_start     => :erased
  _        | _        | _             => :fading
}

pub fn Takeback.new(draft: Draft, entered_line: u64?) -> Takeback {
  candidates = draft.candidates().filter(text => not may_be_mask(text))
  Takeback { candidates, is_whole: draft.is_whole, entered_line }
}

fn may_be_mask(text: [Char]) -> Bool {
  first = text.first() else return true
  not first.is_digit() and not unicode.is_letter(first) and text.all(other => other == first)
}

pub spec fn Takeback.sighted(self) -> [Char] { @sighting?.text else [] }

// Takes my line as it is now, which may be in the middle of some output.
pub fn Takeback.follow(edit self, line_id: u64, cells: [Cell], cursor: Size) {
  // Text is only ever sighted in plain view, just before the cursor.
  claim @sighted() == old @sighted()
    or line.plainly_shows(cells.first_items(cursor).last_items(@sighted().size), @sighted())

  if line_id == @entered_line or @took_more() { return }
  if edit @sighting is some(sighting) {
    if sighting.line_id == line_id {
      remains = sighting.remains(cells, cursor, @is_whole)
      sighting.stage = next_stage(sighting.stage, remains, sighting.locate(cursor))
    }

    if sighting.is_gone() { return }
  }

  before_cursor = cells.first_items(cursor)
  typed =
    @candidates.first_where(text => reads_as(before_cursor.last_items(text.size), text)) else return
  shown = before_cursor.last_items(typed.size)
  start = before_cursor.size - shown.size
  text = line.plain_text(shown) else return
  context = cells[..start].last_items(max_context)
  sequel = cells[before_cursor.size..].first_items(max_context)
  @sighting = Sighting { line_id, start, text, context, sequel }
}

fn Sighting.remains(self, cells: [Cell], cursor: Size, is_whole: Bool) -> Remains {
  before = cells.first_items(@start)
  context = before.last_items(max_context)

  // If more may have been taken, even a space that has become a blank is a sign of it.
  if not (context == @context or (is_whole and line.read_alike(context, @context))) {
    return if cells.first() is none | some(:blank) { :nothing } else { :less }
  }

  shown = cells[before.size..].first_items(@text.size)
  if not reads_as(shown, @text) { return :context }

  // A copy of the text may have moved left into its place.
  sequel = cells[before.size + shown.size..].first_items(max_context)
  if cursor == @start and not line.read_alike(sequel, @sequel) { :context } else { :text }
}

fn Sighting.locate(self, cursor: Size) -> Position {
  if cursor < @start { return :before_start }
  if cursor == @start { return :at_start }
  if cursor > @start + @text.size { :past_end } else { :elsewhere }
}

fn Sighting.is_gone(self) -> Bool { @stage is :erased | :omitted }

fn reads_as(cells: [Cell], text: [Char]) -> Bool {
  cells.size == text.size and every at, cell in cells { cell.character() == text[at] }
}

// If I typed all that was taken, it was an earlier key that erased more.
fn Takeback.took_more(self) -> Bool { not @is_whole and @sighting?.stage is some(:overrun) }

// Whether the server may take more than a guess did, though its line is as that predicted.
pub fn Takeback.may_take_more(self, cursor: Size) -> Bool {
  sighting = @sighting else return false

  // A cursor that has only come back over the text may go further, and a redraw shows no erasure.
  @took_more() or (sighting.stage is :shown and (cursor == sighting.start or not @is_whole))
}

// Returns the text, if the server has erased it. Ask at the end of a read, as more may be erased.
pub fn Takeback.taken(self) -> List<Char>? {
  if @sighting is some(sighting) and sighting.is_gone() { sighting.text } else { none }
}
