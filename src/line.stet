// A row, or one pane's part of it, with the cursor on it, and what a line editor is expected to do
// to it.

import unicode
import ./guess { Edit }
import ./style { Style }

// A character that isn't a control, and takes one column.
pub type Narrow = Char where ' ' <= it <= '~' or (it > '\u{9f}' and width(it) == 1)

// Returns how many columns a character takes, or none if terminals differ. Some drop what they
// can't print, and some show the emoji on both sides of a joiner as one.
pub fn width(character: Char) -> u16? {
  is_unprintable =
    unicode.category(character) is :unassigned | :line_separator | :paragraph_separator
  if is_unprintable or character == '\u{200d}' { none } else { u16(unicode.char_width(character)) }
}

// A cell is unknown if it couldn't be put back exactly once a guess had covered it. That includes
// both halves of a wide character. A blank has been erased or never written, unlike a space.
pub type Cell = unknown | blank | glyph(Narrow, Style)

pub data Line {
  cells: List<Cell>,
  cursor: Int,

  // A full-screen program takes blanks and spaces for the same. There, blanks before this column
  // are spaces in the text, and spaces that pad the line to its end aren't.
  spaced: Size? = none,
} where 0 <= cursor < cells.size and (spaced else 0) <= cells.size

// Returns what a reader sees.
pub fn Cell.character(self) -> Char? {
  match self {
    :unknown => none
    :blank => ' '
    :glyph(character, look) => if look.is_concealed() { ' ' } else { character }
  }
}

pub fn read_alike(these: [Cell], those: [Cell]) -> Bool {
  if these.size != those.size { return false }
  for column, cell in these {
    if cell.character() != those[column].character() { return false }
  }

  true
}

// Whether a reader would see just this text.
pub spec fn plainly_shows(cells: [Cell], text: [Char]) -> Bool {
  cells.size == text.size and every at, cell in cells {
    match cell {
      :unknown => false
      :blank => text[at] == ' '
      :glyph(character, look) => text[at] == character and not look.is_concealed()
    }
  }
}

// Returns none if any of it is concealed or unknown.
pub fn plain_text(cells: [Cell]) -> List<Char>? {
  claim if result is some(text) { plainly_shows(cells, text) }

  var text = List<Char>()
  for cell in cells {
    if cell is :glyph(_, look) and look.is_concealed() { return none }
    text.push(try cell.character())
  }

  text
}

pub fn Line.before_cursor(self) -> [Cell] { @cells[..@cursor] }

pub fn Line.style_before_cursor(self) -> Style? {
  if @before_cursor().last() is some(:glyph(_, look)) { look } else { none }
}

// Whether the cursors are in the same place, with the same text before them.
pub spec fn Line.begins_like(self, other: Line) -> Bool {
  @cursor == other.cursor and every column in 0..@cursor {
    @cells[column].character() == other.cells[column].character()
  }
}

// Whether all that this line has more of than the original is underlined, and among `typed`.
pub spec fn Line.adds_only(self, typed: [Char], original: Line) -> Bool {
  every cell: Cell {
    if cell is :glyph(character, look) {
      added = @cells.count_of(cell) - original.cells.count_of(cell)
      added <= 0 or (look.is_underlined() and added <= typed.count_of(character))
    }
  }
}

pub fn Line.has_same_unknowns(self, other: Line) -> Bool {
  @cells.size == other.cells.size
    and every column, cell in @cells { (cell is :unknown) == (other.cells[column] is :unknown) }
}

// Returns the line as it should look after an edit, or none if there's no telling. The cells before
// `input_start` may be the prompt, which the cursor can't enter.
pub fn Line.after(self, effect: Edit, pen: Style, input_start: Size) -> Line? {
  // A guess never covers what couldn't be put back, or touches the last column.
  claim if result is some(guess) {
    guess.has_same_unknowns(self) and guess.cells.last() == @cells.last()
  }

  // What's typed or put back goes at the cursor, underlined.
  claim if result is some(guess) {
    every at, character in effect.inserted() {
      guess.cells[@cursor + at] is :glyph(shown, look)
        and shown == character
        and look.is_underlined()
    }
  }

  // Nothing else is added, so every character is underlined unless it was on the line already.
  claim if result is some(guess) { guess.adds_only(effect.inserted(), self) }

  match effect {
    :insert(text) if not text.is_empty() => @with_inserted(text, pen.underlined())
    :erase(count) if 0 < count <= @cursor - input_start => @without(@cursor - count, @cursor)
    :delete => @without(@cursor, @cursor + 1)
    :left if @cursor > input_start and @cells[@cursor - 1] is not :unknown => Line {
      ..copy self,
      cursor: @cursor - 1,
    }
    :right if @cursor < try @text_end() => Line { ..copy self, cursor: @cursor + 1 }
    else => none
  }
}

// Returns where the text under and after the cursor ends. A blank ends it, so a prompt at the right
// edge isn't part of it. Returns none if some of it is unknown, or it may go on in the next row.
fn Line.text_end(self) -> Int? {
  from = max(@cursor, @spaced else 0)
  gap = @cells[from..].find_where(cell => cell is not :glyph(_, _))
  is_padded = @spaced is not none and @cells.last_items(2) is [:glyph(' ', _), :glyph(' ', _)]
  var end = if gap is none and is_padded { @cells.size - 1 } else { from + try gap }
  if @cells[@cursor..end + 1].has(:unknown) { return none }

  // Programs often erase by printing spaces.
  while end > @cursor and @cells[end - 1] is :blank | :glyph(' ', _) { end -= 1 }
  end
}

fn Line.with_inserted(self, text: [Char], look: Style) -> Line? {
  end = try @text_end()

  // Printing in the last column begins a wrap, which can't be undone.
  if end + text.size >= @cells.size { return none }

  // A prompt at the right edge may be in the way.
  if @cells[end..end + text.size].any(cell => cell is not :blank | :glyph(' ', _)) { return none }

  var added = List<Cell>()
  for at, character in text {
    invariant added.size == at
    invariant every column, cell in added {
      cell is :glyph(shown, pen) and shown == text[column] and pen == look
    }

    invariant every cell: Cell {
      added.count_of(cell)
        == if cell is :glyph(shown, pen) and pen == look { text[..at].count_of(shown) } else { 0 }
    }

    added.push(:glyph(try Narrow.of(character), look))
  }

  // Joining these with `+` would copy the rest of a wide row twice for each key.
  var cells = List<Cell>()
  cells.reserve(@cells.size)
  cells.extend(@cells[..@cursor])
  cells.extend(added)
  cells.extend(@cells[@cursor..end])
  cells.extend(@cells[end + text.size..])
  Line {
    cells,
    cursor: @cursor + text.size,
    spaced: if (@spaced else 0) > @cursor { end + text.size } else { @spaced },
  }
}

fn Line.without(self, from: Int, to: Int) -> Line? {
  require 0 <= from <= @cursor and from < to

  end = try @text_end()
  if to > end or @cells[from..to].has(:unknown) { return none }
  Line {
    cells: @cells[..from] + @cells[to..end] + List.filled(to - from, Cell.blank) + @cells[end..],
    cursor: from,
    spaced: @spaced,
  }
}
