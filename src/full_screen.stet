// Follows a full-screen program's output over the whole window, since it draws anywhere and then
// comes back to my line. Like Row, this forgets whatever terminals disagree on.

import ./action { Action }
import ./focus { Focus }
import ./grid { Area, Grid, Index, Place, Side, Span, lost }
import ./keys { Key }
import ./line { Cell, Line }
import ./row { Erasure }
import ./settings { Settings }
import ./style { Pen }

data Cursor {
  row: Index? = none,
  column: Index? = none,
  will_wrap: Bool = false,  // The row is full. Terminals disagree on which column that is.
  furthest: Index? = none,  // After text of an unknown width, the column is at most this.
}

pub type FullScreen {
  grid: Grid,
  cursor: Cursor = Cursor {},
  saved_cursor: Cursor = Cursor {},
  pub readonly saved_pen: Pen? = none,

  // What's between the margins, if that's known.
  margin_rows: Span?,
  margin_columns: Span?,

  focus: Focus,
  furthest_rest: Size = 0,  // The furthest into my line that a read has left the cursor.
}
  claim (@cursor.row else 0) < @grid.height
  claim (@margin_rows?.end else 0) <= @grid.height and (@margin_columns?.end else 0) <= @grid.width
  claim every pub method except [resize] { @size() == old @size() }

// The window is filled with `cell`, and the cursor could be anywhere.
pub fn FullScreen.new(width: Side, height: Side, cell: Cell, line_id: u64) -> FullScreen {
  FullScreen {
    grid: Grid(width, height, cell),
    margin_rows: Span.all(height),
    margin_columns: Span.all(width),
    focus: Focus(line_id),
  }
}

pub spec fn FullScreen.size(self) -> (Int, Int) { (@grid.width, @grid.height) }

// ---- My line ----

pub fn FullScreen.line_id(self) -> u64 { @focus.line_id }

// Returns the cursor's column in my line, or none if it's elsewhere.
pub fn FullScreen.column(self) -> Size? {
  Place { row, columns } = try @focus.place
  column = try @cursor.column
  if @cursor.row == row and columns.has(column) { column - columns.start } else { none }
}

pub fn FullScreen.cells(self) -> [Cell]? { @grid.written_cells(try @focus.place) }

pub fn FullScreen.line(self) -> Line? {
  Place { row, columns } = try @focus.place

  // A margin that runs through the line would stop the cursor, or wrap a guess.
  sides = (try @margins()).columns
  if [sides.start, sides.end].any(side => columns.start < side < columns.end) { return none }
  cells = @grid.cells(row, columns)
  Line { cursor: try @column(), spaced: min(@furthest_rest, cells.size), cells }
}

pub spec fn FullScreen.cell_near(self, column: Int, rows_down: Int) -> Cell? {
  Place { row, columns } = try @focus.place
  @grid.cell(row + rows_down, columns.start + column)
}

pub spec fn FullScreen.is_in_one_pane(self) -> Bool {
  opaque

  Place { row, columns } = @focus.place else return true
  every column in columns.start..columns.end { not @grid.divides(row, column) }
}

// Takes the end of a read, and an id that no line has had.
pub fn FullScreen.settle(edit self, new_id: u64, is_cursor_hidden: Bool) {
  claim @is_in_one_pane()

  earlier_id = @line_id()
  @focus.settle(@grid, @place(), new_id, is_cursor_hidden)
  if @line_id() != earlier_id { @furthest_rest = 0 }
  if @column() is some(column) { @furthest_rest = max(@furthest_rest, column) }
}

pub fn FullScreen.note_key(edit self, key: Key) {
  claim @line() == old @line() and @line_id() == old @line_id()

  match key {
    :enter => @focus.note_enter(@grid, @place())
    :other | :other_cut => @focus.note_special_key()
    :character(_) | :backspace | :delete | :left | :right | :ctrl_u | :ctrl_y => {}
  }
}

pub fn FullScreen.note_echo(edit self) { @focus.note_echo() }

fn FullScreen.place(self) -> Place? { @grid.place_at(try @cursor.row, try @cursor.column) }

// ---- Output. `filler` is what the terminal leaves in a cell that it erases. ----

// It's inline so that the match costs nothing, since each caller knows its action.
pub inline fn FullScreen.follow(edit self, action: Action, settings: Settings) {
  match action {
    :print(character, cell, width) => @print(character, cell, width, settings)
    :scribble(width) => @scribble(width)
    :make_room => @lose_row()
    :control(byte) => @control(byte, settings.filler(), settings.has_usual_tabs)
    :escape(command) => @escape(command, settings.filler())
    :command(command, first, second) => @command(command, first, second, settings.filler())
    :set_side_margins(first, last) => @set_side_margins(first, last)
    :remove_side_margins => @remove_side_margins()
    :doubt_margins => @doubt_margins()
    :save_cursor => @save_cursor(settings.pen)
    :forget_saved_cursor => @forget_saved_cursor()
    :restore_cursor => @move_to(@saved_cursor.row, @saved_cursor.column)
    :end_string | :forget => @forget()
  }
}

fn FullScreen.print(edit self, character: Char, cell: Cell, width: u16, settings: Settings) {
  kept = match cell {
    // Without UTF-8, tmux draws its borders with letters in another character set.
    :unknown if not settings.charsets.is_usual() => lost
    :unknown => grid.stand_in_for(character)
    else => cell
  }

  @write(kept, width, settings.filler(), settings.wraps)
}

fn FullScreen.write(edit self, cell: Cell, width: u16, filler: Cell, wraps: Bool) {
  if width == 0 { return @add_mark() }

  // Wrapping is only followed at the window's edge.
  can_wrap = wraps and @margin_columns == Span.all(@grid.width)
  if can_wrap and @cursor.column is some(column) and column + width > @grid.width {
    @blur(column)
    @cursor.will_wrap = true
  }

  if can_wrap and @cursor.will_wrap {
    @move_to(@cursor.row, 0)
    @step(1, filler)
  }

  column = @cursor.column else return @scribble(width)
  (end, stop) = (column + width, @reach(column).end)
  if end > stop { return @lose_cells() }
  @fill_row(column, end, if width == 1 { cell } else { :unknown })
  @cursor.column = if end < stop { end } else { none }
  @cursor.will_wrap = end == stop and can_wrap
}

// A mark of no width joins the character before it.
fn FullScreen.add_mark(edit self) {
  end = if @cursor.will_wrap {
    @grid.width
  } else {
    max(@cursor.column else return @scribble(0), 1)
  }

  @blur(end - 1)
}

fn FullScreen.control(edit self, byte: u8, filler: Cell, has_usual_tabs: Bool) {
  match byte {
    0x08 if @cursor.column is some(1..) => @move_across(-1)

    // From the first column, some terminals go to the end of the row above.
    0x08 => @move_to(if @cursor.will_wrap { @cursor.row } else { none }, none)
    '\t' if has_usual_tabs and @cursor.column is some(column) => @move_across(i32(8 - column % 8))
    '\t' => @move_to(@cursor.row, none)
    '\n' | 0x0B | 0x0C => @step(1, filler)
    '\r' if @margin_columns?.start == 0 => @move_to(@cursor.row, 0)
    '\r' => @move_across(-i32(@grid.width))
    else => {}
  }
}

fn FullScreen.escape(edit self, command: u8, filler: Cell) {
  match command {
    'D' => @step(1, filler)
    'M' => @step(-1, filler)
    else => @forget()
  }
}

fn FullScreen.command(edit self, command: u8, first: u16, second: u16, filler: Cell) {
  count = max(first, 1)
  match command {
    'A' => @move_down(-i32(count))
    'B' => @move_down(count)
    'C' => @move_across(count)
    'D' => @move_across(-i32(count))
    'G' => @move_to(@cursor.row, Int(count) - 1)
    'd' => @move_to(Int(count) - 1, @cursor.column)
    'H' | 'f' => @move_to(Int(count) - 1, Int(max(second, 1)) - 1)
    'J' if first <= 2 => @erase_screen(first, filler)
    'J' if first == 3 => {}  // This erases only the scrollback.
    'K' if first <= 2 => @erase_row(first, filler)
    'X' if @cursor.column is some(column) => @fill_row(column, column + count, filler)
    'X' => @lose_row()
    '@' => @shift(:insert(count), filler)
    'P' => @shift(:delete(count), filler)
    'L' => @shift_rows(-i32(count), filler)
    'M' => @shift_rows(count, filler)
    'S' => @scroll(@margins(), count, filler)
    'T' if second == 0 => @scroll(@margins(), -i32(count), filler)
    'r' => if between(first, second, @grid.height) is some(rows) {
      @set_margins(rows, @margin_columns)
    }
    else => @forget()
  }
}

fn FullScreen.save_cursor(edit self, pen: Pen?) {
  @saved_cursor = if @margins() is none { Cursor {} } else { @cursor }
  @saved_pen = pen
}

fn FullScreen.forget_saved_cursor(edit self) {
  @saved_cursor = Cursor {}
  @saved_pen = none
}

// Nothing is known until the program redraws. A line that Enter ended is still not a new one then.
pub fn FullScreen.resize(edit self, width: Side, height: Side) {
  @forget()
  @forget_saved_cursor()
  @margin_rows = @margin_rows.map(_ => Span.all(height))
  @margin_columns = @margin_columns.map(_ => Span.all(width))
  @grid = Grid(width, height, lost)
  @focus.note_resize()
}

// ---- Forgetting ----
//
// Where terminals differ, as little is given up as will cover them all.
//
//   Method         Cells                            Cursor                 Margins
//   blur           One is unknown, or a border      Kept                   Kept
//   scribble       Those around the text are lost   Its column is lost     Kept
//   lose_row       The cursor's row is lost         Kept, unless it wraps  Kept
//   lose_cells     All are lost                     Lost                   Kept
//   doubt_margins  Kept                             Kept                   Lost, if any were set
//   forget         All are lost                     Lost                   Lost, if any were set
//
// The first three fall back on `lose_cells` if they can't tell which cells to give up.

// Records that a cell may have gained a mark, or been skipped by a wide character.
fn FullScreen.blur(edit self, column: Index) {
  row = @cursor.row else return @lose_cells()
  cell = @grid.cell(row, column)
  if grid.always_divides(cell) { return }
  kept: Cell = if cell is :glyph(character, _) { grid.stand_in_for(character) } else { :unknown }
  @fill_row(column, column + 1, kept)
}

// Records text that takes at most `width` columns, and may join the character before it.
fn FullScreen.scribble(edit self, width: u16) {
  column = @cursor.column else @cursor.furthest else return @lose_cells()
  end = column + width
  if end >= @reach(column).end { return @lose_cells() }
  @fill_row(column - 1, end, lost)
  @cursor = Cursor { row: @cursor.row, furthest: end }
}

fn FullScreen.lose_row(edit self) {
  @fill_row(0, @grid.width, lost)
  @doubt_wrap()
}

fn FullScreen.lose_cells(edit self) {
  @grid.fill(@grid.whole(), lost)
  @cursor = Cursor {}
}

// Records that the margins may have been removed.
fn FullScreen.doubt_margins(edit self) {
  Area { rows, columns } = @grid.whole()
  @forget_margins(of_rows: @margin_rows != rows, of_columns: @margin_columns != columns)
}

// Records that anything may have happened to the screen.
fn FullScreen.forget(edit self) {
  @lose_cells()
  @doubt_margins()
}

// ---- Margins ----

fn FullScreen.set_side_margins(edit self, first: u16, last: u16) {
  if between(first, last, @grid.width) is some(columns) { @set_margins(@margin_rows, columns) }
}

fn FullScreen.remove_side_margins(edit self) {
  if @margin_columns is none { @lose_cells() }
  @margin_columns = Span.all(@grid.width)
}

pub fn FullScreen.forget_margins(edit self, of_rows: Bool, of_columns: Bool) {
  if of_rows { @margin_rows = none }
  if of_columns { @margin_columns = none }
}

// A terminal ignores margins that have fewer than two rows or columns between them.
fn between(first: u16, last: u16, size: Side) -> Span? {
  start = Int(max(first, 1)) - 1
  end = if last == 0 { size } else { min(Int(last), size) }
  if start + 1 < end { Span { start, end } } else { none }
}

fn FullScreen.set_margins(edit self, rows: Span?, columns: Span?) {
  require (rows?.end else 0) <= @grid.height and (columns?.end else 0) <= @grid.width

  // Output isn't followed rightly while the margins are unknown.
  if @margins() is none { @lose_cells() }
  @margin_rows = rows
  @margin_columns = columns
  @move_to(0, 0)
}

fn FullScreen.margins(self) -> Area? {
  Area { rows: try @margin_rows, columns: try @margin_columns }
}

// ---- The cursor ----

// The cursor stops at the edges, as a terminal's does.
fn FullScreen.move_to(edit self, row: Int?, column: Int?) {
  Area { rows, columns } = @grid.whole()
  @cursor = Cursor {
    row: row.map(index => rows.nearest(index)),
    column: column.map(index => columns.nearest(index)),
  }
}

// Only some terminals still wrap after a full row has been erased.
fn FullScreen.doubt_wrap(edit self) { @cursor.will_wrap = false }

fn FullScreen.move_across(edit self, distance: i32) {
  column = @cursor.column else return @move_to(@cursor.row, none)
  @move_to(@cursor.row, @reach(column).nearest(column + distance))
}

fn FullScreen.move_down(edit self, distance: i32) {
  row = @cursor.row else return @move_to(none, @cursor.column)
  @move_to(reach_from(row, @margin_rows, @grid.height).nearest(row + distance), @cursor.column)
}

fn FullScreen.reach(self, column: Index) -> Span {
  reach_from(column, @margin_columns, @grid.width)
}

// Returns how far the cursor can go. A margin stops it, unless it's beyond that one already.
fn reach_from(index: Index, margins: Span?, size: Side) -> Span {
  Span { start, end } = margins else return Span.all(size)
  if index < start { return Span.all(end) }
  Span { start, end: if index < end { end } else { max(end, size) } }
}

// Moves a row down or up, and scrolls at a margin.
fn FullScreen.step(edit self, distance: i32, filler: Cell) {
  margins = @margins() else return @lose_cells()
  row = @cursor.row else return @lose_cells()
  @move_down(distance)
  if not margins.rows.has(row) or margins.rows.has(row + distance) { return }

  if margins.columns != Span.all(@grid.width) {
    column = @cursor.column else return @lose_cells()
    if not margins.columns.has(column) { return }
  }

  @scroll(margins, distance, filler)
}

// ---- Cells ----

fn FullScreen.scroll(edit self, region: Area?, distance: i32, filler: Cell) {
  require if region is some(area) { @grid.holds(area) }

  area = region else return @lose_cells()
  @grid.scroll(area, distance, filler)
  @focus.note_scroll(@grid, area, distance)
}

// Deletes rows at the cursor, or inserts them if `distance` is negative.
fn FullScreen.shift_rows(edit self, distance: i32, filler: Cell) {
  margins = @margins() else return @lose_cells()
  (some(row), some(column)) = (@cursor.row, @cursor.column) else return @lose_cells()

  // Only some terminals ignore this outside the margins, or move the cursor to the left one.
  if not margins.has(row, column) { return @lose_cells() }
  if column != margins.columns.start { @move_to(row, none) }
  @scroll(Area { ..margins, rows: Span { start: row, end: margins.rows.end } }, distance, filler)
}

// Inserts or deletes cells at the cursor.
fn FullScreen.shift(edit self, erasure: Erasure, filler: Cell) {
  sides = @margin_columns else return @lose_row()
  (some(row), some(column)) = (@cursor.row, @cursor.column) else return @lose_row()
  if sides.has(column) { @grid.erase(row, column, sides.end, erasure, filler) }
}

// Part 0 is from the cursor on, part 1 is up to the cursor, and part 2 is all of it.
fn FullScreen.erase_screen(edit self, part: u16, filler: Cell) {
  if part == 2 {
    @fill(@grid.whole(), filler)
    @focus.note_clear()
    return @doubt_wrap()
  }

  row = @cursor.row else return @lose_cells()
  @erase_row(part, filler)
  (start, end) = if part == 0 { (row + 1, @grid.height) } else { (0, row) }
  if start < end {
    @fill(Area { ..@grid.whole(), rows: Span { start, end } }, filler)
  }
}

fn FullScreen.erase_row(edit self, part: u16, filler: Cell) {
  if part == 2 {
    @fill_row(0, @grid.width, filler)
    return @doubt_wrap()
  }

  column = @cursor.column else return @lose_row()
  if part == 0 { @fill_row(column, @grid.width, filler) } else { @fill_row(0, column + 1, filler) }
}

// Fills as many of these columns as the cursor's row has.
fn FullScreen.fill_row(edit self, from: Int, to: Int, cell: Cell) {
  row = @cursor.row else return @lose_cells()
  (start, end) = (max(from, 0), min(to, @grid.width))
  if start < end {
    @fill(Area { rows: Span.one(row), columns: Span { start, end } }, cell)
  }
}

fn FullScreen.fill(edit self, area: Area, cell: Cell) {
  require @grid.holds(area)

  @grid.fill(area, cell)
  if cell != lost { @focus.note_paint(area) }
}
