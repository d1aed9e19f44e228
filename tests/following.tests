// Guesses are proved to be undone exactly if Screen is right about the row. This checks that it is,
// after every piece of some random output.

import random
import ../src/emulator { Emulator, Ink, Spot }
import ../src/screen { Canvas, Screen }
import ../src/style { Style }

// Spaces separate the pieces, and `^` stands for the escape character.
const kinds_of_output: List<Text> = [
  "a b word \r \r\n \r\n",
  "\n \u{8} \t \u{7} ^[b ^[T",
  "^[A ^[2A ^[B ^[2B ^[C ^[3C ^[D ^[2D ^[G ^[4G ^[d ^[3d ^[H ^[2;3H ^[9;99H",
  "^[K ^[1K ^[2K ^[J ^[1J ^[2J ^[X ^[2X ^[@ ^[2@ ^[P ^[2P",
  "^[m ^[m ^[0m ^[1;31m ^[4m ^[44m",
  "^7 ^7 ^8 ^[?1049h ^[?1049l ^[?1049l^[m\r",
]

const kinds_on_full_screen: List<Text> = [
  "a b word │ ^[H ^[2;3H ^[3;8H ^[5;20H ^[2J ^7 ^8",
  "^[r ^[r ^[2;4r ^[1;2r ^[3;3r ^[?69h ^[?69h ^[?69l ^[s ^[3;9s ^[1;4s ^[6s",
  "\n ^M ^[S ^[2S ^[2T ^[L ^[2L ^[M ^[9M ^[?1049l^[?1049h^[m^[H",
]

fn ink_of(pen: Style) -> Ink {
  var terminal = Emulator(1, 1)
  terminal.write(pen.sequence())
  terminal.ink
}

fn expect_true_of(terminal: Emulator, canvas: Canvas) {
  // On the full screen, the line is a part of the row.
  var row = terminal.rows[terminal.y][..], start = 0
  if terminal.main_rows is not none {
    start = terminal.x - canvas.line.cursor
    row = row[start..][..canvas.line.cells.size]
    expect not row.any(spot => spot.character == '│')
  }

  expect canvas.line.cells.size == row.size
  expect start + canvas.line.cursor == terminal.x and not terminal.will_wrap
  expect ink_of(canvas.pen) == terminal.ink
  expect canvas.follows_character == (terminal.repeatable is not none)
  for column, cell in canvas.line.cells {
    match cell {
      :unknown => {}
      :blank => expect row[column] == Spot {}
      :glyph(character, look) => expect row[column] == Spot { character, ink: ink_of(look) }
    }
  }
}

// Returns how many of its steps ended with the cursor on a known cell.
fn follow_output(seed: u32, kinds: [Text] = kinds_of_output) -> Int {
  var rng = random.new(seed), known = 0
  (width, height) = (1 + rng.below(20), 1 + rng.below(5))
  var screen = Screen(width, height), terminal = Emulator(width, height)
  for _ in 0..300 {
    if rng.below(40) == 0 {
      new_width = 1 + rng.below(20)
      screen.resize(new_width, height)
      terminal.resize(new_width)
    } else {
      pieces = kinds[rng.below(kinds.size)].split(' ').list()
      output = pieces[rng.below(pieces.size)].replace("^", "\u{1b}")
      screen.feed(output, _ => {})
      terminal.write(output)
    }

    canvas = screen.canvas() else continue
    expect_true_of(terminal, canvas)
    if canvas.line.cells[canvas.line.cursor] is not :unknown { known += 1 }
  }

  known
}

test "what's known about the row is true" (seed: u32) { _ = follow_output(seed) }

test "the row is often known" {
  var known = 0
  for seed in 0..500 { known += follow_output(u32(seed)) }
  expect known > 10_000
}

test "the full screen is often known, and rightly, through margins and scrolling" {
  var known = 0
  kinds = kinds_of_output[..5] + kinds_on_full_screen
  for seed in 0..2000 { known += follow_output(u32(seed), kinds) }
  expect known > 50_000
}
