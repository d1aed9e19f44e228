// What's certain about the row that the cursor is on. Wherever terminals differ, or the answer
// would take a model of the other rows, this forgets what it knew and doesn't guess.

import ./action { Action }
import ./line { Cell, Line }
import ./settings { Settings }

// A terminal reports its columns and rows in 16 bits.
pub type Extent = Int where 1 <= it <= 65_535

// What a line feed may do, apart from moving down.
type Scrolling = adds_blank_row | adds_colored_row | within_margins

fn scrolling_with(settings: Settings) -> Scrolling {
  // In either case, a line feed may get no nearer to the blank rows.
  if settings.has_margins or settings.has(:open_string) { return :within_margins }
  if settings.filler() is :blank { :adds_blank_row } else { :adds_colored_row }
}

pub type Row {
  pub readonly cells: List<Cell>,
  column: Int? = 0,  // It's `cells.size` when the row is full and the next character will wrap.
  pub readonly height: Extent,
  used_below: Int = 0,  // Any row that's further below the cursor than this is blank.
  is_screen_blank: Bool = false,
  saved_column: Int? = none,
  is_on_saved_row: Bool = false,

  // It changes when the cursor is sent to another row or the screen is cleared, but not when text
  // wraps.
  pub readonly line_id: u64 = 0,
}
  where 1 <= cells.size <= 65_535
    and 0 <= (column else 0) <= cells.size
    and 0 <= used_below <= height

// Returns a blank row that has the cursor at its start and nothing below it.
pub fn Row.new(width: Extent, height: Extent) -> Row {
  Row { cells: List.filled(width, Cell.blank), height }
}

pub spec fn Row.size(self) -> (Int, Int) { (@cells.size, @height) }

pub fn Row.line(self) -> Line? { Line { cells: @cells, cursor: try @cursor() } }

// Gives the line an id that no other has had.
pub fn Row.new_line_id(edit self) -> u64 {
  @line_id +%= 1
  @line_id
}

pub fn Row.continue_line(edit self, line_id: u64) { @line_id = line_id }

// Terminals disagree on where the cursor is when the row is full.
pub fn Row.cursor(self) -> Int? {
  if @column is some(column) and column < @cells.size { column } else { none }
}

// It's inline so that the match costs nothing, since each caller knows its action.
pub inline fn Row.follow(edit self, action: Action, settings: Settings) {
  match action {
    :print(_, cell, width) => @print(cell, width, settings)
    :scribble(_) | :end_string => @scribble()
    :make_room => @erase(:to_end, :unknown)
    :control(byte) => @control(byte, settings)
    :command(command, first, second) => @command(command, first, second, settings.filler())
    :set_side_margins(_, _) | :remove_side_margins | :doubt_margins => {}
    :save_cursor => @save_cursor()
    :forget_saved_cursor => @forget_saved_cursor()
    :restore_cursor => @restore_cursor()
    :escape(_) | :forget => @forget()
  }
}

fn Row.print(edit self, cell: Cell, width: u16, settings: Settings) {
  // The settings only matter if the text wraps, and this runs for every character.
  if not @reaches_edge(width) { return @write(cell, width, :within_margins) }
  if settings.wraps { @write(cell, width, scrolling_with(settings)) } else { @scribble() }
}

fn Row.control(edit self, byte: u8, settings: Settings) {
  match byte {
    0x08 => @backspace()
    '\t' if settings.has_usual_tabs => @move_to(@cursor().map(column => column - column % 8 + 8))
    '\t' => @move_to(none)
    '\n' | 0x0B | 0x0C => @line_feed(scrolling_with(settings))
    '\r' => @move_to(0)
    else => {}
  }
}

fn Row.command(edit self, command: u8, first: u16, second: u16, filler: Cell) {
  count = max(first, 1)
  match command {
    'A' => @move_vertically(rows_up: count)
    'B' => @move_vertically(rows_up: 0)
    'C' => @move_by(count)
    'D' => @move_by(-i32(count))
    'G' => @move_to(Int(count) - 1)
    'd' => @move_to_row(count - 1)
    'H' | 'f' => {
      @move_to_row(count - 1)
      @move_to(Int(max(second, 1)) - 1)
    }
    'J' if first == 0 => @erase_below(filler)
    'J' if first == 2 => @erase_screen(filler)
    'J' if first == 3 => {}  // This erases only the scrollback.
    'K' if first == 0 => @erase(:to_end, filler)
    'J' | 'K' if first == 1 => @erase(:from_start, filler)
    'K' if first == 2 => @erase(:whole, filler)
    'X' => @erase(:overwrite(count), filler)
    '@' => @erase(:insert(count), filler)
    'P' => @erase(:delete(count), filler)
    'r' => {
      @move_to_row(0)
      @move_to(none)
    }
    else => @forget()
  }
}

fn Row.reaches_edge(self, width: u16) -> Bool {
  column = @column else return true
  column + width >= @cells.size
}

fn Row.write(edit self, cell: Cell, width: u16, scrolling: Scrolling) {
  @is_screen_blank = false
  var column = @column else return @scribble()
  if width > @cells.size { return @scribble() }

  // A mark of no width joins the character before it.
  if width == 0 {
    @cells[max(column - 1, 0)] = :unknown
    return
  }

  if column + width > @cells.size {
    @descend(scrolling)
    column = 0
  }

  @cells[column..column + width].fill(if width == 1 { cell } else { :unknown })
  @column = column + width
}

// Records that text of an unknown width was written, which may have wrapped.
fn Row.scribble(edit self) {
  @cells.fill(:unknown)
  @column = none
  @is_screen_blank = false
  @is_on_saved_row = false
}

// Records that anything may have happened to the screen.
pub fn Row.forget(edit self) {
  @scribble()
  @move_to_row(0)
}

// The cursor stops at the edges, as a terminal's does.
pub fn Row.move_to(edit self, column: Int?) {
  @column = if column is some(known) { known.clamp(0, @cells.size - 1) } else { none }
}

fn Row.move_by(edit self, distance: i32) { @move_to(@cursor().map(column => column + distance)) }

fn Row.backspace(edit self) {
  if @column is some(1..) { return @move_by(-1) }

  // From the first column, some terminals go to the end of the row above.
  @move_vertically(rows_up: 1)
  @column = none
}

fn Row.line_feed(edit self, scrolling: Scrolling) {
  @descend(scrolling)
  @column = @cursor()
  @line_id +%= 1
}

fn Row.descend(edit self, scrolling: Scrolling) {
  is_blank = @used_below == 0 and scrolling is :adds_blank_row
  @cells.fill(if is_blank { :blank } else { :unknown })
  @is_screen_blank = @is_screen_blank and is_blank
  @is_on_saved_row = false
  if @used_below > 0 and scrolling is not :within_margins { @used_below -= 1 }
}

// Moves to a row that's at most this far above the current one.
fn Row.move_vertically(edit self, rows_up: u16) { @jump(@used_below + rows_up) }

// Moves to the row with this index, or to one below it.
pub fn Row.move_to_row(edit self, index: u16) { @jump(@height - 1 - index) }

fn Row.jump(edit self, used_below: Int) {
  @cells.fill(if @is_screen_blank { :blank } else { :unknown })
  @used_below = if @is_screen_blank { 0 } else { used_below.clamp(0, @height - 1) }
  @column = @cursor()
  @is_on_saved_row = false
  @line_id +%= 1
}

pub fn Row.save_cursor(edit self) {
  @saved_column = @cursor()
  @is_on_saved_row = true
}

pub fn Row.forget_saved_cursor(edit self) {
  @saved_column = none
  @is_on_saved_row = false
}

fn Row.restore_cursor(edit self) {
  if not @is_on_saved_row { @move_to_row(0) }
  @move_to(@saved_column)
}

// Goes back to the row that was current before a full-screen program began.
pub fn Row.return_to(edit self, take earlier: Row) {
  self = Row { ..earlier, line_id: @line_id +% 1 }
  @column = @cursor()
  @forget_saved_cursor()
}

pub type Erasure = to_end | from_start | whole | overwrite(u16) | insert(u16) | delete(u16)

// `filler` is what the terminal leaves in an erased cell.
fn Row.erase(edit self, erasure: Erasure, filler: Cell) {
  if filler is not :blank { @is_screen_blank = false }
  cursor = @cursor() else {
    @cells.fill(if erasure is :whole { filler } else { :unknown })
    @column = none
    return
  }

  erase_cells(edit @cells, cursor, erasure, filler)
}

pub fn erase_cells(edit cells: [Cell], cursor: Int, erasure: Erasure, filler: Cell) {
  require 0 <= cursor < cells.size

  edit rest = cells[cursor..]
  match erasure {
    :to_end => rest.fill(filler)
    :from_start => cells[..cursor + 1].fill(filler)
    :whole => cells.fill(filler)
    :overwrite(count) => rest.first_items(count).fill(filler)
    :insert(count) => {
      // tmux doesn't clear all of a gap that's wider than the text which it moves.
      gap: Cell = if count <= rest.size / 2 { filler } else { :unknown }
      rest.last_items(count).fill(gap)
      rest.rotate_right(min(Int(count), rest.size))
    }
    :delete(count) => {
      rest.first_items(count).fill(filler)
      rest.rotate_left(min(Int(count), rest.size))
    }
  }
}

fn Row.erase_below(edit self, filler: Cell) {
  @erase(:to_end, filler)
  @used_below = if filler is :blank { 0 } else { @height - 1 }
}

pub fn Row.erase_screen(edit self, filler: Cell) {
  @erase_below(filler)
  @erase(:whole, filler)
  @is_screen_blank = filler is :blank
  @line_id +%= 1
}

// A terminal may wrap its text again when it's resized, which can push the rest of this row down.
pub fn Row.resize(edit self, width: Extent, height: Extent) {
  is_at_end =
    @used_below == 0 and @column is some(column) and @cells[column..].all(cell => cell is :blank)
  self = Row {
    cells: List.filled(width, Cell.unknown),
    column: none,
    height,
    used_below: if is_at_end { 0 } else { height - 1 },
    line_id: @line_id,
  }
}
