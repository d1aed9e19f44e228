// Decides which line of the full screen is being typed on, and whether it's a new one. The cursor
// goes all over the screen there, so its moves alone don't tell. Taking an old line for a new one
// could put a password on the screen.

import ./grid { Area, Grid, Index, Place, Span }

// How many lines are remembered, so that output can't fill the client's memory.
const max_visits = 64

pub type Focus {
  pub readonly line_id: u64,
  pub readonly place: Place? = none,  // It's none if the last read left the cursor off that line.

  // The lines that reads have left the cursor on since the last echo, with the latest last.
  visits: List<Visit> = [],

  // The panes in which the new line after Enter is looked for. With none, it may be anywhere.
  panes: List<Area> = [],
}

pub fn Focus.new(line_id: u64) -> Focus { Focus { line_id } }

// Takes where a read left the cursor, and an id that no line has had.
pub fn Focus.settle(edit self, grid: Grid, cursor: Place?, new_id: u64, is_hidden: Bool) {
  // Keys that were typed before Enter may still be changing the line that it ended.
  for edit visit in @visits {
    if visit.is_entered and not visit.is_neighbor_painted {
      visit.text = text_at(grid, visit.place.row, visit.place.columns)
    }
  }

  previous = @place.take()
  place = cursor else return
  has_stayed = previous is some(last) and last.starts_like(place)

  // Nothing more can be guessed on a line that Enter ended, once the cursor has been away.
  if @entered_visit(grid, place) is some(entered) {
    if has_stayed { @place = place }
    @line_id = entered.line_id
    return
  }

  if not @may_be_mine(grid, place) { return }
  first_row = start_of_wrap(grid, place)
  earlier: read Visit? = @visits.last_where(visit => {
    visit.place.columns.start == place.columns.start
      and first_row <= visit.place.row <= place.row
      and not visit.is_replaced(grid)
  })

  // tmux and vim hide the cursor while they repaint, and old text may look like an echo then.
  if is_hidden and earlier?.line_id != @line_id { return }

  @line_id = earlier?.line_id else new_id
  @place = place
  @remember(Visit(grid, place, @line_id))
}

// Returns the line that Enter ended, if it's at this place or wraps onto it.
fn Focus.entered_visit(self, grid: Grid, place: Place) -> Visit? {
  first_row = start_of_wrap(grid, place)
  @visits.first_where(visit => {
    if not visit.is_entered or not visit.place.columns.overlaps(place.columns) { return false }
    if first_row <= visit.place.row <= place.row and not visit.is_replaced(grid) { return true }

    // At the bottom of a pane, a repaint may have moved it up as it wrapped.
    any row in first_row..place.row {
      text_at(grid, row, visit.place.columns).starts_with(visit.text)
    }
  })
}

// The window's last row may be a status line, which has no border above it.
fn Focus.may_be_mine(self, grid: Grid, place: Place) -> Bool {
  if @panes.is_empty() { return true }
  rows = if place.row == grid.height - 1 { Span.one(place.row) } else { grid.pane_of(place).rows }
  @panes.any(pane => pane.rows.overlaps(rows) and pane.columns.overlaps(place.columns))
}

fn Focus.remember(edit self, take visit: Visit) {
  @visits.retain(other => other.is_entered or not other.place.starts_like(visit.place))
  if @visits.size >= max_visits { @visits.remove(0) }
  @visits.push(visit)
}

// The cursor may be on a trip away from my line, so Enter ends each line that it has been left on.
pub fn Focus.note_enter(edit self, grid: Grid, cursor: Place?) {
  // A blank line that the cursor stopped on long ago is more likely to be the next one than mine.
  recent = @visits.split_off(max(@visits.size - 2, 0))
  @visits.retain(visit => not visit.text.is_empty())
  @visits.append(recent)
  @visits.retain(visit => not visit.is_replaced(grid))

  if cursor is some(place) and not @visits.any(visit => visit.place == place) {
    @remember(Visit(grid, place, @line_id))
  }

  for edit visit in @visits {
    visit.is_entered = true
    visit.line_id = @line_id
  }

  @panes = @visits.map(visit => without_status_line(grid, visit.place))
}

fn without_status_line(grid: Grid, place: Place) -> Area {
  var pane = grid.pane_of(place)
  last = grid.height - 1
  if place.row < last < pane.rows.end and not text_at(grid, last, Span.all(grid.width)).is_empty() {
    pane.rows = Span { start: pane.rows.start, end: last }
  }

  pane
}

// A key such as Ctrl-B may take me to another pane.
pub fn Focus.note_special_key(edit self) { @panes.clear() }

// An echo shows which line is mine.
pub fn Focus.note_echo(edit self) {
  @visits.retain(visit => visit.line_id == @line_id)
  @panes.clear()
}

// Records that these cells were printed or erased.
pub fn Focus.note_paint(edit self, area: Area) {
  for edit visit in @visits {
    column = visit.place.columns.start
    if area.has(visit.place.row, column) { visit.is_painted = true }
    if area.has(visit.neighbor(), column) { visit.is_neighbor_painted = true }
  }
}

// Every line of a cleared screen is new, unless it was ended by Enter and is then painted again.
pub fn Focus.note_clear(edit self) {
  @visits.retain(visit => visit.is_entered)
  @place = none
}

pub fn Focus.note_resize(edit self) { @place = none }

// Records that the area has scrolled up by `distance` rows, or down if that's negative.
pub fn Focus.note_scroll(edit self, grid: Grid, area: Area, distance: i32) {
  if @place is some(place) and area.has(place.row, place.columns.start) { @place = none }
  @visits.retain(visit => visit.place.after_scroll(area, distance) is not none)
  for edit visit in @visits {
    place = visit.place.after_scroll(area, distance) else continue
    if place == visit.place { continue }
    visit.place = place
    if not area.rows.has(visit.neighbor()) {
      visit = Visit { ..Visit(grid, place, visit.line_id), is_entered: visit.is_entered }
    }
  }
}

// A line as it was when the cursor was last on it, or when Enter ended it.
type Visit {
  place: Place,
  line_id: u64,
  is_entered: Bool = false,
  text: List<Char?>,
  is_painted: Bool = false,  // Its first cell has been printed or erased since.

  // Its neighbor is the line above it, or the one below if it's at the top of its pane.
  is_at_top: Bool,
  neighbor_text: List<Char?> = [],
  is_neighbor_painted: Bool = false,
}

fn Visit.new(grid: Grid, place: Place, line_id: u64) -> Visit {
  is_at_top = grid.is_pane_edge(place.row - 1, place.columns)
  var visit = Visit { place, line_id, text: text_at(grid, place.row, place.columns), is_at_top }
  visit.neighbor_text = text_at(grid, visit.neighbor(), place.columns)
  visit
}

fn Visit.neighbor(self) -> Int {
  if @is_at_top { @place.row + 1 } else { @place.row - 1 }
}

// Whether a repaint has put another line in this one's place. A line editor repaints just its own
// line, and a pane that's only refreshed reads as it did. Before Enter, keys may change the text.
fn Visit.is_replaced(self, grid: Grid) -> Bool {
  if not @is_painted or not @is_neighbor_painted { return false }
  text_at(grid, @neighbor(), @place.columns) != @neighbor_text
    or (@is_entered and not text_at(grid, @place.row, @place.columns).starts_with(@text))
}

// Returns what a reader sees, without the spaces at its end. The pane may have got narrower.
fn text_at(grid: Grid, row: Int, columns: Span) -> List<Char?> {
  var text = List<Char?>()
  for column in columns.start..columns.end {
    if grid.divides(row, column) { break }
    text.push(grid.cell(row, column).character())
  }

  while text.last() is some(some(' ')) { text.pop() }
  text
}

// Returns the row on which the text at this place begins. tmux wraps a narrow pane's text by moving
// the cursor, so any full row is taken to have wrapped.
fn start_of_wrap(grid: Grid, place: Place) -> Index {
  var row = place.row
  while row > 0 and is_row_full(grid, row - 1, place.columns) { row -= 1 }
  row
}

// A row isn't full if it's padded with spaces, or has a gap before a prompt at its right edge.
fn is_row_full(grid: Grid, row: Index, columns: Span) -> Bool {
  part = grid.cells(row, columns)
  not grid.is_pane_edge(row, columns)
    and not (any at, cell in part { cell is :blank or grid.divides(row, columns.start + at) })
    and part.last_items(2).any(cell => cell.character() != ' ')
}
