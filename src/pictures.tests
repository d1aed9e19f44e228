// Lines as text, for tests. `|` is the cursor, `.` a blank cell and `?` an unknown one.

import ./line { Cell, Line }
import ./style

pub fn picture(line: Line) -> Text {
  var text = ""
  for column, cell in line.cells {
    if column == line.cursor { text.push('|') }
    text.push_char(match cell {
      :unknown => '?'
      :blank => '.'
      :glyph(character, _) => character
    })
  }

  text
}

pub fn pictured(text: Str) -> Line {
  characters = text.char_list()
  cells = characters.filter(character => character != '|').map(character => match character {
    '?' => Cell.unknown
    '.' => Cell.blank
    else => Cell.glyph(character, style.plain)
  })

  Line { cells, cursor: characters.find('|') else panic("a picture needs a cursor") }
}
