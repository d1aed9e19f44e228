// Follows the line through the middle of some output. Answers that cancel out, such as a letter
// and its erasure, have left nothing to see by the end.

import ./guess { Edit, Guess }
import ./line { Line }
import ./screen { Canvas, Terminal }

pub type Trail {
  pub readonly passed: Size = 0,  // How many keys' predictions the line has gone through, in order.
  reached: Line? = none,          // The last of those.
  awaited: Line? = none,          // The next one, so that it's only worked out once.
  is_exact: Bool = true,          // Each of them was right after the cursor too.
  last_printed: Printed? = none,  // The last character that appeared while that held.
}

data Printed { passed: Size, column: Int, character: Char }

pub fn Trail.new() -> Trail { Trail {} }

// Passes the next key if my line is as it predicts. `start` is the line before the first key.
pub fn Trail.follow(edit self, guess: Guess, start: Canvas, terminal: Terminal) {
  proved require @passed < Size.largest()

  if @awaited is none {
    @awaited = (@reached else start.line).after(guess.effect, start.pen, 0)
  }

  awaited = @awaited else return
  if terminal.line_id() != start.line_id or terminal.cursor() != awaited.cursor { return }
  cells = terminal.cells() else return
  if not line.read_alike(cells[..awaited.cursor], awaited.before_cursor()) { return }

  // What's after the cursor may be a shell's suggestion, but it's all that Delete changes.
  is_whole = line.read_alike(cells, awaited.cells)
  if guess.key is :delete and not is_whole { return }

  // Every redraw crosses the place where Ctrl-U leaves the cursor, so a move alone is no answer.
  if guess.key is :ctrl_u and not is_whole {
    previous = @reached else start.line
    if line.read_alike(cells, previous.cells) { return }
  }

  @passed += 1
  @is_exact = @is_exact and is_whole
  if @is_exact and guess.effect is :insert([.., character]) {
    @last_printed = Printed { passed: @passed, column: awaited.cursor - 1, character }
  }

  @reached = @awaited.take()
}

// Returns how far the cursor has come, if the output ended partway through the next key's answer.
pub fn Trail.progress(self, effect: Edit, start: Canvas, end: Line) -> Int? {
  previous = @reached else start.line
  distance = end.cursor - previous.cursor
  (done, _) = try effect.split(distance)
  expected = try previous.after(done, start.pen, 0)

  // A server that has erased only some of the text may have finished.
  if effect is :erase(_) and not line.read_alike(end.cells, previous.cells) { return none }
  if line.read_alike(end.before_cursor(), expected.before_cursor()) { distance } else { none }
}

// Returns how many of the keys were surely answered, given the line that the output left. A redraw
// can pass keys too, but it doesn't print a character and then take it away.
pub fn Trail.count_sure(self, end: Line) -> Size {
  Printed { passed, column, character } = @last_printed else return 0
  if end.cells.get(column)?.character() == character { 0 } else { passed }
}
