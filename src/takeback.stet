// Watches for the server's answer to a Ctrl-U: it shows what was typed, and then erases just that.
// Keys that it never showed may be a password, so the text that this finds is read off the screen.

import unicode
import ./line { Cell }

// How many cells before the text are checked, to tell whether more was erased.
const max_context = 16

pub type Takeback {
  candidates: List<List<Char>>,  // What the keys suggest was taken, with the longest first.
  entered_line: u64?,            // Enter had ended this line, so they aren't echoed there.
  sighting: Sighting? = none,
}

// Where a candidate was last seen just before the cursor.
data Sighting {
  line_id: u64,
  start: Size,
  text: List<Char>,
  context: List<Cell>,
  stage: Stage = :shown,
}

type Stage =
  | shown
  | passed  // The cursor went on, so it was only part of something, such as a prompt.
  | fading  // It has changed, but the cursor has yet to come to its start.
  | erased
  | wiped    // What was before it has gone too. More was taken, or the line is being redrawn.
  | omitted  // The line has been redrawn as far as its start, and may yet go on.

// Whether the text and its context are still there.
type Remains = both | context | neither
type Cursor = at_start | past_end | elsewhere

table next_stage(stage: Stage, remains: Remains, cursor: Cursor) -> Stage {
  :passed           | _        | _         => :passed
  _                 | :neither | _         => :wiped
  :erased           | _        | _         => :erased
  _                 | :both    | :past_end => :passed
  _                 | :both    | _         => :shown
  :shown or :fading | _        | :at_start => :erased
  :shown or :fading | _        | _         => :fading
  :wiped            | _        | :at_start => :omitted
  :wiped            | _        | _         => :wiped
  :omitted          | _        | _         => :omitted
}

pub fn Takeback.new(take candidates: List<List<Char>>, entered_line: u64?) -> Takeback {
  candidates.retain(text => not may_be_mask(text))
  Takeback { candidates, entered_line }
}

fn may_be_mask(text: [Char]) -> Bool {
  first = text.first() else return true
  not first.is_digit() and not unicode.is_letter(first) and text.all(other => other == first)
}

// Takes my line as it is now, which may be in the middle of some output.
pub fn Takeback.follow(edit self, line_id: u64, cells: [Cell], cursor: Size) {
  if line_id == @entered_line { return }
  if edit @sighting is some(sighting) {
    if sighting.line_id == line_id { sighting.follow(cells, cursor) }
    if sighting.is_gone() { return }
  }

  before_cursor = cells.first_items(cursor)
  typed =
    @candidates.first_where(text => reads_as(before_cursor.last_items(text.size), text)) else return
  shown = before_cursor.last_items(typed.size)
  start = before_cursor.size - shown.size
  text = line.plain_text(shown) else return
  @sighting = Sighting { line_id, start, text, context: cells[..start].last_items(max_context) }
}

fn Sighting.follow(edit self, cells: [Cell], cursor: Size) {
  before = cells.first_items(@start)
  has_context = line.read_alike(before.last_items(max_context), @context)
  has_text = reads_as(cells[before.size..].first_items(@text.size), @text)
  @stage = next_stage(
    @stage,
    if not has_context { :neither } else if has_text { :both } else { :context },
    if cursor == @start {
      :at_start
    } else if cursor > @start + @text.size {
      :past_end
    } else {
      :elsewhere
    },
  )
}

fn Sighting.is_gone(self) -> Bool { @stage is :erased | :omitted }

fn reads_as(cells: [Cell], text: [Char]) -> Bool {
  cells.size == text.size and every at, cell in cells { cell.character() == text[at] }
}

pub fn Takeback.is_still_shown(self) -> Bool { @sighting?.stage is some(:shown) }

// Returns the text, if the server has erased it. Ask at the end of a read, as more may be erased.
pub fn Takeback.taken(self) -> List<Char>? {
  if @sighting is some(sighting) and sighting.is_gone() { sighting.text } else { none }
}
