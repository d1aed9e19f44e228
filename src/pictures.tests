// Lines as text, for tests. `|` is the cursor, `.` a blank cell and `?` an unknown one.

import ./grid { Area, Grid, Span }
import ./line { Cell, Line }
import ./screen { Canvas }
import ./style

pub fn picture(line: Line) -> Text {
  var text = ""
  for column, cell in line.cells {
    if column == line.cursor { text.push('|') }
    text.push_char(match cell {
      :unknown => '?'
      :blank => '.'
      :glyph(character, _) => character
    })
  }

  text
}

pub fn pictured(text: Str) -> Line {
  characters = text.char_list()
  cells = characters.filter(character => character != '|').map(character => cell_of(character))
  Line { cells, cursor: characters.find('|') else panic("a picture needs a cursor") }
}

pub fn canvas(text: Str, line_id: u64 = 0) -> Canvas {
  Canvas { line: pictured(text), line_id, pen: style.plain, follows_character: false }
}

// A grid has no cursor, so `|` is text there.
pub fn pictured_grid(rows: [Str]) -> Grid {
  var grid = Grid(rows[0].char_count(), rows.size, :blank)
  for row, text in rows {
    for column, character in text.char_list() {
      grid.fill(Area { rows: Span.one(row), columns: Span.one(column) }, cell_of(character))
    }
  }

  grid
}

fn cell_of(character: Char) -> Cell {
  match character {
    '?' => :unknown
    '.' => :blank
    else => :glyph(character, style.plain)
  }
}
