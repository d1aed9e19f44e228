import ./pictures { picture }
import ./style

fn FullScreen.receive(edit self, text: Str) {
  for character in text.chars {
    if character < ' ' {
      @control(u8(Int(character)), :blank, has_usual_tabs: true)
    } else {
      @write(:glyph(character, style.plain), 1, :blank, wraps: true)
    }
  }
}

fn FullScreen.rows(self) -> Text {
  rows = List.filled_by(@grid.height, row => @grid.cells(row, Span.all(@grid.width)))
  rows.map(cells => picture(Line { cells, cursor: 0 })[1..] + "").join(",")
}

// The cursor is left on the `g`.
fn two_panes() -> FullScreen {
  var screen = FullScreen(5, 3, :blank, 0)
  screen.move_to(0, 0)
  screen.receive("ab│cdef│ghij│kl")
  screen.move_to(1, 3)
  screen.settle(1, is_cursor_hidden: false)
  screen
}

expect two_panes().rows() == "ab│cd,ef│gh,ij│kl"
expect two_panes().line().map(line => picture(line)) == "|gh"

test "side margins hold scrolling and shifting, but not erasing" {
  (command, expected) = each(
    ("S", "ab│gh,ef│kl,ij│.."),
    ("T", "ab│..,ef│cd,ij│gh"),
    ("L", "ab│cd,ef│..,ij│gh"),
    ("M", "ab│cd,ef│kl,ij│.."),
    ("@", "ab│cd,ef│.g,ij│kl"),
    ("P", "ab│cd,ef│h.,ij│kl"),
    ("K", "ab│cd,....h,ij│kl"),
  )
  var screen = two_panes()
  screen.set_side_margins(4, 5)
  screen.move_to(1, 3)
  screen.command(command[0], 1, 0, :blank)
  expect screen.rows() == expected
}

test "a line feed scrolls only from between the side margins" {
  (column, expected) = each((1, "ef│cd,ij│gh,..│kl"), (3, "ab│cd,ef│gh,ij│kl"))
  var screen = two_panes()
  screen.set_side_margins(1, 2)
  screen.move_to(2, column)
  screen.receive("\n")
  expect screen.rows() == expected
}

test "there's no line while a margin runs through it, or may" {
  var screen = two_panes()
  screen.set_side_margins(1, 4)
  if each(true, false) { screen.doubt_margins() }
  screen.move_to(1, 3)
  expect screen.line() is none
}

test "text of an unknown width costs only the cells that it may cover, unless it may wrap" {
  (text, expected) = each(("x", "ab│cd,╳╳╳gh,ij│kl"), ("xyz", "╳╳╳╳╳,╳╳╳╳╳,╳╳╳╳╳"))
  var screen = two_panes()
  screen.receive("\r")
  screen.scribble(2)
  screen.receive(text)
  expect screen.rows() == expected
}
