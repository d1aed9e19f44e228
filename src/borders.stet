// What makes a border, and the lines and panes that borders divide the full screen into.

part of grid

// Stands for a cell that may hold anything. Unlike an unknown one it may be a border, so it counts
// as one, and is never part of a line. It's a rare glyph and not a case of Cell, so that the code
// and claims about lines needn't allow for it. The price is that a plain `╳` which the server
// prints is lost too, and divides its row.
pub const lost = Cell.glyph('╳', style.plain)

// A vertical border, or a junction of one.
fn is_vertical(character: Char) -> Bool { character is '│' | '┃' | '║' | '├'..='╋' | '╞'..='╬' }

// tmux may put one of these in a border, to point at the active pane.
fn is_arrow(character: Char) -> Bool { character is '←' | '→' }

// Returns what to keep for a character that couldn't be put back, so that no border is missed.
pub fn stand_in_for(character: Char) -> Cell {
  if is_vertical(character) or is_arrow(character) { lost } else { :unknown }
}

pub fn always_divides(cell: Cell) -> Bool {
  cell is :glyph(character, _) and (is_vertical(character) or cell == lost)
}

// An arrow is a border if there's one straight above or below it, other than the window's edge.
pub fn Grid.divides(self, row: Int, column: Int) -> Bool {
  cell = @cell(row, column)
  if cell is :glyph(character, _) and is_arrow(character) {
    (row > 0 and always_divides(@cell(row - 1, column)))
      or (row < @height - 1 and always_divides(@cell(row + 1, column)))
  } else {
    always_divides(cell)
  }
}

// Returns the part of the row around this cell, or none if the cell is a border.
pub fn Grid.place_at(self, row: Index, column: Index) -> Place? {
  claim (result is none) == @divides(row, column)
  claim if result is some(place) {
    Span { start, end } = place.columns
    place.row == row
      and start <= column < end
      and @divides(row, start - 1)
      and @divides(row, end)
      and every at in start..end { not @divides(row, at) }
  }

  if column >= @width or @divides(row, column) { return none }
  var start = column, end: Side = column + 1
  while start > 0 and not @divides(row, start - 1) { start -= 1 }
  while end < @width and not @divides(row, end) { end += 1 }
  Place { row, columns: Span { start, end } }
}

// Returns the rows around a place, up to the nearest horizontal borders.
pub fn Grid.pane_of(self, place: Place) -> Area {
  var start = place.row, end: Side = place.row + 1
  while not @is_pane_edge(start - 1, place.columns) { start -= 1 }
  while not @is_pane_edge(end, place.columns) { end += 1 }
  Area { rows: Span { start, end }, columns: place.columns }
}

// Whether this part of a row is a horizontal border, or is above or below the window.
pub fn Grid.is_pane_edge(self, row: Int, columns: Span) -> Bool {
  if not 0 <= row < @height { return true }
  ends = [@cell(row, columns.start), @cell(row, columns.end - 1)]
  ends.all(cell => cell is :glyph('─'..='╬', _))
}
