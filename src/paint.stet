// Writes the bytes that draw guesses and take them away. They never leave the row or use the saved
// cursor, which is the server's. Moves are relative, so they still work after a resize has shifted
// the row.

import ./keys { Edit }
import ./line { Cell, Line }
import ./screen { Canvas }
import ./style { Style }

// The server's line, and the guess that's shown in its place.
pub data Overlay { canvas: Canvas, guess: Line }
  where guess.has_same_unknowns(canvas.line) and guess.cells.last() == canvas.line.cells.last()

// Returns an overlay that changes nothing yet.
pub fn Overlay.new(canvas: Canvas) -> Overlay { Overlay { canvas, guess: canvas.line } }

// Returns none if the key's effect can't be predicted.
pub fn Overlay.after(self, key: Edit, input_start: Size) -> Overlay? {
  Overlay { canvas: copy @canvas, guess: try @guess.after(key, @canvas.pen, input_start) }
}

pub fn Overlay.draw(self) -> List<u8> {
  var brush = Brush { column: @canvas.line.cursor, pen: @canvas.pen }
  brush.repaint(@canvas.line, @guess)
  brush.finish(@guess.cursor, @canvas.pen)
}

pub fn Overlay.undo(self) -> List<u8> {
  line = @canvas.line
  var brush = Brush { column: @guess.cursor, pen: @canvas.pen }
  brush.repaint(@guess, line)

  // The server may go on to repeat its last character or add an accent to it, which only works if
  // that's still the last thing that the terminal was sent.
  if @canvas.follows_character { brush.paint(line.cursor - 1, line.cells[line.cursor - 1]) }
  written = brush.finish(line.cursor, @canvas.pen)

  // Otherwise a character that was put back mustn't be the last thing sent.
  if @canvas.follows_character { written } else { concat([written, @canvas.pen.sequence()]) }
}

type Brush { column: Size, pen: Style, output: Text = "" }

fn Brush.repaint(edit self, shown: Line, wanted: Line) {
  proved require shown.has_same_unknowns(wanted)

  for column, cell in wanted.cells {
    if cell != shown.cells[column] { @paint(column, cell) }
  }
}

fn Brush.paint(edit self, column: Size, cell: Cell) {
  proved require cell is not :unknown and column < Size.largest()

  @move_to(column)
  match cell {
    :glyph(character, look) => {
      @select(look)
      @output.push_char(character)
      @column += 1
    }
    :blank => {
      @select(style.plain)
      @output.add("\u{1b}[X")
    }
    :unknown => panic("a guess never changes an unknown cell")
  }
}

fn Brush.move_to(edit self, column: Size) {
  if column > @column { @output.add("\u{1b}[{column - @column}C") }
  if column < @column { @output.add("\u{1b}[{@column - column}D") }
  @column = column
}

fn Brush.select(edit self, pen: Style) {
  if pen != @pen { @output.add(pen.sequence()) }
  @pen = pen
}

fn Brush.finish(take self, column: Size, pen: Style) -> List<u8> {
  @move_to(column)
  @select(pen)
  @output.into_bytes()
}
