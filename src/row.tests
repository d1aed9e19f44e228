import ./pictures { picture }
import ./style

fn row_with(text: Str) -> Row {
  var row = Row(6, 4)
  for character in text.chars {
    row.write(:glyph(character, style.plain), 1, :adds_blank_row)
  }

  row
}

fn Row.shown(self) -> Text? { @line().map(line => picture(line)) }

expect row_with("ab").shown() == "ab|...."
expect row_with("abcdef").shown() is none
expect row_with("abcdefg").shown() == "g|....."

fn erased(erasure: Erasure) -> Text? {
  var row = row_with("abcdef")
  row.move_to(2)
  row.erase(erasure, :blank)
  row.shown()
}

expect erased(:to_end) == "ab|...."
expect erased(:from_start) == "..|.def"
expect erased(:whole) == "..|...."
expect erased(:overwrite(2)) == "ab|..ef"
expect erased(:insert(1)) == "ab|.cde"
expect erased(:delete(1)) == "ab|def."
expect erased(:delete(99)) == "ab|...."

test "rows that the cursor went back over are unknown, and those below them are blank" {
  var row = row_with("")
  row.move_vertically(rows_up: 1)
  row.line_feed(:adds_blank_row)
  expect row.shown() == "|??????"
  row.line_feed(:adds_blank_row)
  expect row.shown() == "|......"
}

test "every row of a cleared screen is blank" {
  var row = row_with("ab")
  row.erase_screen(:blank)
  row.move_to_row(0)
  expect row.shown() == "..|...."
}

test "after a resize, the next line is known again" {
  var row = row_with("ab")
  row.resize(3, 4)
  expect row.shown() is none
  row.move_to(0)
  row.line_feed(:adds_blank_row)
  expect row.shown() == "|..."
}

test "a resize may push text that's after the cursor onto the next row" {
  var row = row_with("abcde")
  row.move_to(0)
  row.resize(3, 4)
  row.move_to(0)
  row.line_feed(:adds_blank_row)
  expect row.shown() == "|???"
}

test "scrolling within margins doesn't pass the rows below them" {
  var row = row_with("")
  row.move_vertically(rows_up: 1)
  row.line_feed(:within_margins)
  row.line_feed(:adds_blank_row)
  expect row.shown() == "|??????"
}
