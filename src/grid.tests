import ./pictures { pictured_grid }

fn Grid.picture(self) -> List<Text> {
  List.filled_by(@height, index => {
    @cells(index, Span.all(@width)).map(cell => "{cell.character() else '?'}").join("")
  })
}

fn columns_at(text: Str, column: Index) -> (Int, Int)? {
  pictured_grid([text]).place_at(0, column).map(place => (place.columns.start, place.columns.end))
}

test "a vertical border or a junction divides a row, as does a cell that may be one" {
  border = each("│┃║├┤┬┴┼┣┫┳┻╋╠╣╦╩╬╳".char_list())
  text = "ab{border}c.{border}d"
  expect columns_at(text, 0) == (0, 2)
  expect columns_at(text, 2) is none
  expect columns_at(text, 4) == (3, 5)
  expect columns_at(text, 6) == (6, 7)
}

expect columns_at("a|b─c?d└e", 2) == (0, 9)

test "a pane ends at horizontal borders" {
  grid = pictured_grid(["ab│c", "──┤d", "ef│g", "─h│i"])
  (index, column, start, end) = each((0, 0, 0, 1), (2, 1, 2, 4), (1, 3, 0, 4))
  place = grid.place_at(index, column) else panic("it's text")
  expect grid.pane_of(place) == Area { rows: Span { start, end }, columns: place.columns }
}

test "scrolling moves only what's in the area" {
  (width, distance, expected) = each(
    (2, 1, "cd,ef,  ,gh"),
    (2, -2, "  ,  ,ab,gh"),
    (1, 1, "cb,ed, f,gh"),
    (1, -1, " b,ad,cf,gh"),
    (1, 99, " b, d, f,gh"),
  )
  var grid = pictured_grid(["ab", "cd", "ef", "gh"])
  grid.scroll(Area { rows: Span.all(3), columns: Span.all(width) }, i32(distance), :blank)
  expect grid.picture().join(",") == expected
}

test "an erasure stops where it's told to" {
  var grid = pictured_grid(["abc│d"])
  grid.erase(0, 0, 3, :delete(1), :blank)
  expect grid.picture() == ["bc │d"]
}
