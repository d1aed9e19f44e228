import ./pictures { pictured_grid }

// Commas separate the rows.
fn grid_of(picture: Str) -> Grid { pictured_grid(picture.split(',').list()) }

// A read leaves a visible cursor at the start of this row.
fn Focus.rest_on(edit self, grid: Grid, row: Index, new_id: u64) {
  @settle(grid, grid.place_at(row, 0), new_id, is_hidden: false)
}

// Enter is pressed on the second row, and then the rows from `first_painted` on are repainted.
fn is_new_line(before: Str, after: Str, row: Index = 1, first_painted: Index = 0) -> Bool {
  (earlier, later) = (grid_of(before), grid_of(after))
  var focus = Focus(0)
  focus.rest_on(earlier, 1, 1)
  focus.note_enter(earlier, earlier.place_at(1, 0))
  focus.note_paint(Area { ..later.whole(), rows: Span { start: first_painted, end: 9 } })
  focus.rest_on(later, row, 2)
  focus.line_id != 1
}

test "a repainted line is new if it or the line above has changed" {
  expect is_new_line("out..,$ ls.", "out..,$....")
  expect is_new_line("out..,$....", "$....,$....")
}

test "a line isn't new if it has only grown, or was repainted alone" {
  expect not is_new_line("out..,$ l..", each("out..,$ l..", "out..,$ ls."))
  expect not is_new_line("out..,$ ls.", "out..,$ s..", first_painted: 1)
}

test "text that wraps isn't a new line" {
  expect not is_new_line("out..,$ l..,.....", "out..,$ les,s....", row: 2, first_painted: 2)
  expect not is_new_line("out..,$ l..", each("$ les,s....", "$ ls ,-l..."))
  expect is_new_line("out..,$ l..", each("$ l  ,$....", "$ l.x,$...."))
}

test "a status line or another pane isn't the new line" {
  (picture, row, expected) =
    each(("..,$.,..", 2, true), ("..,$.,12", 2, false), ("..,$.,──,..,..", 3, false))
  expect is_new_line(picture, picture, row, first_painted: 2) == expected
}

test "a line keeps its id through a trip, and as it scrolls" {
  grid = grid_of("..,..,..,..")
  var focus = Focus(0)
  focus.rest_on(grid, 2, 1)
  focus.rest_on(grid, 3, 2)
  expect focus.line_id == 2
  focus.note_scroll(grid, Area { ..grid.whole(), rows: Span.all(3) }, 1)
  focus.rest_on(grid, 1, 3)
  expect focus.line_id == 1
  focus.rest_on(grid, 2, 4)
  expect focus.line_id == 4
}

test "few lines are remembered" {
  grid = Grid(2, 200, :blank)
  var focus = Focus(0)
  for row in 0..200 { focus.rest_on(grid, row, u64(row)) }
  expect focus.visits.size == max_visits
}
