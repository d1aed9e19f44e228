// The cells of the full screen. Its part in borders.stet divides them into panes.

import ./line { Cell }
import ./row { Erasure }
import ./style

part borders

// A larger window gets no guesses on the full screen, since every cell has to be kept.
pub const max_side = 1000

pub type Side = Int where 1 <= it <= max_side
pub type Index = Int where 0 <= it < max_side

// Some adjacent rows or columns. It doesn't include `end`.
pub data Span { start: Index, end: Side } where start < end

pub fn Span.all(size: Side) -> Span { Span { start: 0, end: size } }
pub fn Span.one(index: Index) -> Span { Span { start: index, end: index + 1 } }
pub fn Span.has(self, index: Int) -> Bool { @start <= index < @end }
pub fn Span.nearest(self, index: Int) -> Index { index.clamp(@start, @end - 1) }
pub fn Span.overlaps(self, other: Span) -> Bool { @start < other.end and other.start < @end }

pub data Area { rows: Span, columns: Span }

pub fn Area.has(self, row: Int, column: Int) -> Bool { @rows.has(row) and @columns.has(column) }

// One pane's part of a row.
pub data Place { row: Index, columns: Span }

pub fn Place.starts_like(self, other: Place) -> Bool {
  @row == other.row and @columns.start == other.columns.start
}

// Returns where a line is once the area has scrolled up, or none if it's gone.
pub fn Place.after_scroll(self, area: Area, distance: i32) -> Place? {
  if not area.has(@row, @columns.start) { return self }
  if area.rows.has(@row - distance) { Place { ..self, row: @row - distance } } else { none }
}

// A row that's all one cell doesn't list them, so that clearing the screen is cheap.
type Strip { cells: List<Cell> = [], rest: Cell }

fn Strip.spell_out(edit self, width: Side) {
  claim @cells.size >= width

  @cells.grow_to(width, @rest)
}

pub type Grid { pub readonly width: Side, pub readonly height: Side, strips: List<Strip> }
  where strips.size == height

pub fn Grid.new(width: Side, height: Side, cell: Cell) -> Grid {
  Grid { width, height, strips: List.filled(height, Strip { rest: cell }) }
}

pub fn Grid.whole(self) -> Area { Area { rows: Span.all(@height), columns: Span.all(@width) } }

pub fn Grid.holds(self, area: Area) -> Bool {
  area.rows.end <= @height and area.columns.end <= @width
}

// What's outside the window is lost, so its edges divide as borders do.
pub fn Grid.cell(self, row: Int, column: Int) -> Cell {
  if not (0 <= row < @height and 0 <= column < @width) { return lost }
  @strips[row].cells.get(column) else @strips[row].rest
}

pub fn Grid.cells(self, row: Int, columns: Span) -> List<Cell> {
  List.filled_by(columns.end - columns.start, at => @cell(row, columns.start + at))
}

// Returns the cells without copying them, unless their row hasn't been written since it was filled.
pub fn Grid.written_cells(self, place: Place) -> [Cell]? {
  (try @strips.get(place.row)).cells.slice(place.columns.start, place.columns.end)
}

pub fn Grid.fill(edit self, area: Area, cell: Cell) {
  require @holds(area)

  for index in area.rows.start..area.rows.end {
    edit strip = @strips[index]
    if area.columns == Span.all(@width) {
      strip.cells.clear()
      strip.rest = cell
    } else {
      strip.spell_out(@width)
      strip.cells[area.columns.start..area.columns.end].fill(cell)
    }
  }
}

// Erases as if the row stopped at `end`.
pub fn Grid.erase(edit self, index: Index, cursor: Index, end: Side, how: Erasure, filler: Cell) {
  require index < @height and cursor < end <= @width

  edit strip = @strips[index]
  strip.spell_out(@width)
  row.erase_cells(edit strip.cells[..end], cursor, how, filler)
}

// Moves what's in the area up by `distance` rows, or down if that's negative.
pub fn Grid.scroll(edit self, area: Area, distance: i32, filler: Cell) {
  require @holds(area)

  Span { start, end } = area.rows
  count = min(Int(distance).abs(), end - start)
  if count == 0 { return }
  if distance > 0 {
    for to in start..end - count { @swap(to, to + count, area.columns) }
    @fill(Area { ..area, rows: Span { start: end - count, end } }, filler)
  } else {
    for to in reverse start + count..end { @swap(to - count, to, area.columns) }
    @fill(Area { ..area, rows: Span { start, end: start + count } }, filler)
  }
}

fn Grid.swap(edit self, upper: Index, lower: Index, columns: Span) {
  require upper < lower < @height and columns.end <= @width

  width = @width
  if columns == Span.all(width) { return @strips.swap(upper, lower) }
  @strips.edit_two(upper, lower, (above, below) => {
    above.spell_out(width)
    below.spell_out(width)
    for at in columns.start..columns.end { swap(edit above.cells[at], edit below.cells[at]) }
  })
}
