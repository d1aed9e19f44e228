// Follows the server's output as an xterm-like terminal would, to know when a guess can be drawn
// and what it would cover. Guesses never pass through here.

import ./action { Action }
import ./charsets { Charsets }
import ./full_screen { FullScreen }
import ./grid { Side }
import ./keys { Key }
import ./line { Cell, Line, Narrow }
import ./parser { Event, Parser, Sequence }
import ./row { Extent, Row }
import ./settings { Settings }
import ./style { Pen, Style }

part terminal

// The server's line, and all else that it takes to draw on it and then put it back.
pub data Canvas {
  line: Line,
  line_id: u64,
  pen: Style,               // The style that the server's next character will have.
  follows_character: Bool,  // The server's last act was to print the cell before the cursor.
} where if follows_character { line.style_before_cursor() == pen }

pub type Screen { parser: Parser, terminal: Terminal }
  claim @terminal.has_size(@terminal.row.size())
  claim if @parser.is_idle() and @terminal.showing is :full(full) { full.is_in_one_pane() }

// Its columns and rows.
pub spec fn Screen.size(self) -> (Int, Int) { @terminal.row.size() }

// Whether my line has no bar in it, and no arrow with a bar straight above or below it.
pub spec fn Screen.has_no_border_in(self, line: Line) -> Bool {
  opaque

  every column, cell in line.cells {
    if cell is :glyph('←' | '→', _) {
      not is_bar(@cell_near(column, -1)) and not is_bar(@cell_near(column, 1))
    } else {
      not is_bar(cell)
    }
  }
}

spec fn is_bar(cell: Cell?) -> Bool {
  cell is some(:glyph('│' | '┃' | '║' | '├'..='╋' | '╞'..='╬', _))
}

// The cell of the full screen that's so many rows below this column of my line.
spec fn Screen.cell_near(self, column: Int, rows_down: Int) -> Cell? {
  if @terminal.showing is :full(full) { full.cell_near(column, rows_down) } else { none }
}

pub fn Screen.new(width: Extent, height: Extent) -> Screen {
  Screen { parser: Parser(), terminal: Terminal { row: Row(width, height) } }
}

// Calls `visit` with the terminal after each character, control and sequence.
pub fn Screen.feed(edit self, bytes: [u8], visit: fn(Terminal)) {
  claim @size() == old @size()

  edit terminal = @terminal
  @parser.feed(bytes, event => {
    terminal.apply(event)
    visit(terminal)
  })

  if @parser.is_idle() and edit terminal.showing is :full(full) {
    full.settle(terminal.row.new_line_id(), terminal.settings.is_cursor_hidden)
  }
}

pub fn Screen.resize(edit self, width: Extent, height: Extent) {
  // A resize doesn't make a new line.
  claim @line_id() == old @line_id()

  @terminal.resize(width, height)
}

// On the full screen, keys and echoes help to tell which line is mine.
pub fn Screen.note_key(edit self, key: Key) {
  claim @canvas() == old @canvas() and @line_id() == old @line_id()

  if edit @terminal.showing is :full(full) { full.note_key(key) }
}

pub fn Screen.note_echo(edit self) {
  claim @canvas() == old @canvas() and @line_id() == old @line_id()

  if edit @terminal.showing is :full(full) { full.note_echo() }
}

pub fn Screen.is_inside_sequence(self) -> Bool { not @parser.is_idle() }

pub fn Screen.is_full_screen(self) -> Bool { @terminal.is_full_screen() }

pub fn Screen.line_id(self) -> u64 { @terminal.line_id() }

// Returns the cursor's column, unless it's unknown or the output has stopped inside a sequence.
pub fn Screen.column(self) -> Size? {
  if @is_inside_sequence() { return none }

  // While the cursor is away from my line, its prompt may not have begun.
  if @terminal.showing is :full(full) { full.column() else 0 } else { @terminal.row.cursor() }
}

// Returns none if a guess that was drawn now might not be undone exactly.
pub fn Screen.canvas(self) -> Canvas? {
  claim if @is_full_screen() and result is some(canvas) { @has_no_border_in(canvas.line) }

  Terminal { row, follows_character, .. } = @terminal
  if @is_inside_sequence() or not @terminal.has_usual_modes() { return none }
  line = try if @terminal.showing is :full(full) { full.line() } else { row.line() }
  pen = try @terminal.settings.style()
  if follows_character and line.style_before_cursor() != pen { return none }
  Canvas { line, line_id: @line_id(), pen, follows_character }
}
