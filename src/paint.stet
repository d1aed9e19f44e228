// Writes the bytes that draw guesses and take them away. They never leave the row or use the saved
// cursor, which is the server's. Moves are relative, so they still work after a resize has shifted
// the row.

import ./display { Display }
import ./guess { Edit }
import ./line { Cell, Line }
import ./screen { Canvas }
import ./style { Style }

// The server's line, and the guess that's shown in its place.
pub data Overlay { canvas: Canvas, guess: Line }
  where guess.has_same_unknowns(canvas.line) and guess.cells.last() == canvas.line.cells.last()

// Returns an overlay that changes nothing yet.
pub fn Overlay.new(canvas: Canvas) -> Overlay { Overlay { canvas, guess: canvas.line } }

// Returns false, and changes nothing, if there's no telling how the line would look.
pub fn Overlay.apply(edit self, effect: Edit, input_start: Size) -> Bool {
  @guess = @guess.after(effect, @canvas.pen, input_start) else return false
  true
}

// Whether the row is in every way as the server left it.
pub spec fn is_bare(row: Display, canvas: Canvas) -> Bool {
  row.shows(canvas.line, canvas.pen) and (row.state is :printed) == canvas.follows_character
}

pub spec fn Overlay.is_on(self, row: Display) -> Bool { row.shows(@guess, @canvas.pen) }

pub fn Overlay.draw(self) -> List<u8> {
  claim every start: Display {
    if is_bare(start, @canvas) { @is_on(start.after(result)) }
  }

  var brush = Brush { column: @canvas.line.cursor, pen: @canvas.pen }
  brush.repaint(@canvas.line, @guess)
  brush.finish(@guess.cursor, @canvas.pen)
  brush.output.into_bytes()
}

pub fn Overlay.undo(self) -> List<u8> {
  claim every start: Display {
    if @is_on(start) { is_bare(start.after(result), @canvas) }
  }

  line = @canvas.line
  var brush = Brush { column: @guess.cursor, pen: @canvas.pen }
  brush.repaint(@guess, line)

  // The server may go on to repeat its last character or add an accent to it, which only works if
  // that's still the last thing that the terminal was sent.
  if @canvas.follows_character { brush.paint(line.cursor - 1, line.cells[line.cursor - 1]) }
  brush.finish(line.cursor, @canvas.pen)

  // Otherwise a character that was put back mustn't be the last thing sent.
  if not @canvas.follows_character { brush.reselect(@canvas.pen) }
  brush.output.into_bytes()
}

type Brush { column: Size, pen: Style, output: Text = "" }

// Whether the output so far, written to `start`, leaves these cells and the brush's column and pen.
spec fn Brush.leaves(self, start: Display, cells: [Cell]) -> Bool {
  row = start.after(@output)
  row.is_idle() and row.cells == cells and row.cursor == @column and row.pen == @pen
}

fn Brush.repaint(edit self, shown: Line, wanted: Line) {
  proved require shown.has_same_unknowns(wanted) and shown.cells.last() == wanted.cells.last()
  claim every start: Display {
    if old @leaves(start, shown.cells) { @leaves(start, wanted.cells) }
  }

  for column, cell in wanted.cells {
    invariant every start: Display {
      if old @leaves(start, shown.cells) {
        @leaves(start, wanted.cells[..column] + shown.cells[column..])
      }
    }

    if cell != shown.cells[column] { @paint(column, cell) }
  }
}

fn Brush.paint(edit self, column: Size, cell: Cell) {
  proved require cell is not :unknown and column < Size.largest()
  claim every start: Display {
    cells = start.after(old @output).cells
    if old @leaves(start, cells) and column < cells.size - 1 {
      @leaves(start, cells.with_item_at(column, cell))
        and (start.after(@output).state is :printed) == (cell is :glyph(_, _))
    }
  }

  @move_to(column)
  match cell {
    :glyph(character, look) => {
      @select(look)
      proof display.prints(@output, character)
      @output.push_char(character)
      @column += 1
    }
    :blank => {
      @select(style.plain)
      @output.add("\u{1b}[X")
    }
    :unknown => panic("a guess never changes an unknown cell")
  }
}

fn Brush.move_to(edit self, column: Size) {
  claim every start: Display {
    cells = start.after(old @output).cells
    if old @leaves(start, cells) and column < cells.size { @leaves(start, cells) }
  }

  proof display.moves(@output, column - @column)
  if column > @column { @output.add("\u{1b}[{column - @column}C") }
  if column < @column { @output.add("\u{1b}[{@column - column}D") }
  @column = column
}

fn Brush.select(edit self, pen: Style) {
  if pen != @pen { @reselect(pen) }
}

fn Brush.reselect(edit self, pen: Style) {
  claim every start: Display {
    cells = start.after(old @output).cells
    if old @leaves(start, cells) {
      @leaves(start, cells) and start.after(@output).state is :ground
    }
  }

  proof display.selects(@output, pen)
  @output.add(pen.sequence())
  @pen = pen
}

fn Brush.finish(edit self, column: Size, pen: Style) {
  @move_to(column)
  @select(pen)
}
