// A small whole-screen terminal for tests, which shares no code with the library. Every character
// takes one column, and it panics at a sequence that it doesn't know.

pub data Ink {
  bold: Bool = false,
  underline: Bool = false,
  curly: Bool = false,
  overline: Bool = false,
  color: u8 = 0,
  background: u8 = 0,
  underline_color: u8 = 0,
}

pub data Spot { character: Char? = none, ink: Ink = Ink {} }

pub data Emulator {
  rows: List<List<Spot>>,
  scrollback: List<List<Spot>> = [],
  x: Int = 0,
  y: Int = 0,
  will_wrap: Bool = false,
  ink: Ink = Ink {},
  saved: (Int, Int, Ink) = (0, 0, Ink {}),
  other_saved: (Int, Int, Ink) = (0, 0, Ink {}),  // Each of the two screens has its own.
  repeatable: Char? = none,
  unfinished: List<u8> = [],
  main_rows: List<List<Spot>>? = none,  // They're put aside while a full-screen program runs.
  margins: (Int, Int)? = none,          // The first and last rows that scroll.
  side_margins: (Int, Int)? = none,
  allows_side_margins: Bool = false,
  is_shifted_out: Bool = false,
  shifted_set: u8 = 'B',  // Any other turns shifted text into `#`.
  is_in_string: Bool = false,
  obeys_extras: Bool = true,  // Otherwise it ignores what only some terminals know.
}

pub fn Emulator.new(width: Int, height: Int) -> Emulator {
  Emulator { rows: List.filled(height, List.filled(width, Spot {})) }
}

// Returns the cursor's row, with `|` for the cursor, and underlined letters in capitals.
pub fn Emulator.line(self) -> Text { @row(@y) }

pub fn Emulator.row(self, y: Int) -> Text {
  var text = ""
  for x, spot in @rows[y] {
    if (x, y) == (@x, @y) { text.push('|') }
    character = spot.character else ' '
    text.push_char(if spot.ink.underline { character.upper_ascii() } else { character })
  }

  text.trim_end()
}

// Like xterm, this cuts rows short and doesn't wrap them again.
pub fn Emulator.resize(edit self, width: Int) {
  set_width(edit @rows, width)
  if edit @main_rows is some(rows) { set_width(edit rows, width) }
  @margins = none
  @side_margins = none
  @go(@x, @y)
}

fn set_width(edit rows: List<List<Spot>>, width: Int) {
  for edit row in rows {
    row.truncate(width)
    row.grow_to(width, Spot {})
  }
}

pub fn Emulator.write(edit self, bytes: [u8]) {
  for byte in bytes {
    @unfinished.push(byte)
    if @unfinished[0] >= ' ' {
      (character, _) = @unfinished.decode_char(0) else continue
      @unfinished.clear()
      if character is '\u{80}'..='\u{9f}' {
        if @obeys_extras { @run_control(byte) }
      } else if not @is_in_string {
        @print(character)
      }

      continue
    }

    if byte == 0x1B { @is_in_string = false }

    if @unfinished.starts_with("\u{1b}P") and not @unfinished.ends_with("\u{1b}\\") { continue }
    if @unfinished is [0x1B] | [0x1B, '[' | ')' | '-'] { continue }
    if @unfinished is [0x1B, '[', ..] and byte < '@' { continue }
    whole = @unfinished.take()
    match whole {
      _ if @is_in_string => {}
      [0x07] => {}
      [0x08] => @slide(@x - 1, @y)
      ['\t'] => @slide((@x / 8 + 1) * 8, @y)
      ['\r'] => @slide(0, @y)
      ['\n'] => @feed_line()
      [0x0E | 0x0F] => @is_shifted_out = byte == 0x0E
      [0x1B, ')' | '-', set] => @shifted_set = set
      [0x1B, 'M'] => @feed_line(-1)
      [0x1B, 'P', '=', '1' | '2', 's', 0x1B, '\\'] => {}
      [0x1B, '7'] => @save_cursor()
      [0x1B, '8'] => @restore_cursor()
      _ if whole.ends_with("?1049h") => {
        @save_cursor()
        if @main_rows is none {
          @main_rows = @rows
          swap(edit @saved, edit @other_saved)
        }

        @run('J', [2])
      }
      _ if whole.ends_with("?1049l") => {
        if @main_rows.take() is some(rows) {
          @rows = rows
          swap(edit @saved, edit @other_saved)
        }

        @restore_cursor()
      }
      _ if whole.contains("?25") => {}
      _ if whole.ends_with("?69h") => @allows_side_margins = true
      _ if whole.ends_with("?69l") => {
        @allows_side_margins = false
        @side_margins = none
      }
      [.., 'm'] => for code in whole[2..whole.size - 1].split(';') { @select(code) }
      else => @run(byte, whole[2..whole.size - 1].split(';').map(digits => digits.to_int() else 0))
    }

    @repeatable = none
  }
}

fn Emulator.run_control(edit self, code: u8) {
  match code {
    0x85 if not @is_in_string => {
      @slide(0, @y)
      @feed_line()
    }
    0x8D if not @is_in_string => @feed_line(-1)
    0x90 | 0x98 | 0x9C..=0x9F => @is_in_string = code != 0x9C
    0x9B => {
      @is_in_string = false
      @unfinished = [0x1B, '[']
    }
    else => {}
  }
}

fn Emulator.print(edit self, character: Char) {
  if @will_wrap {
    @x = @sides().0
    @feed_line()
  }

  shown = if @is_shifted_out and @shifted_set != 'B' { '#' } else { character }
  @rows[@y][@x] = Spot { character: shown, ink: @ink }
  @repeatable = character
  if @x == @sides().1 or @x == @rows[0].size - 1 { @will_wrap = true } else { @x += 1 }
}

fn Emulator.go(edit self, x: Int, y: Int) {
  @x = x.clamp(0, @rows[0].size - 1)
  @y = y.clamp(0, @rows.size - 1)
  @will_wrap = false
}

fn Emulator.ends(self) -> (Int, Int) { @margins else (0, @rows.size - 1) }
fn Emulator.sides(self) -> (Int, Int) { @side_margins else (0, @rows[0].size - 1) }
fn Emulator.is_between_sides(self) -> Bool { @sides().0 <= @x <= @sides().1 }

// As `go`, but this stops at a margin rather than pass out through it.
fn Emulator.slide(edit self, x: Int, y: Int) {
  @go(stopped(@x, x, @sides()), stopped(@y, y, @ends()))
}

fn stopped(from: Int, to: Int, margins: (Int, Int)) -> Int {
  (first, last) = margins
  if to < first <= from { first } else if from <= last < to { last } else { to }
}

fn Emulator.save_cursor(edit self) { @saved = (@x, @y, @ink) }

fn Emulator.restore_cursor(edit self) {
  @go(@saved.0, @saved.1)
  @ink = @saved.2
}

fn Emulator.erased(self) -> Spot { Spot { ink: Ink { background: @ink.background } } }

fn Emulator.feed_line(edit self, step: Int = 1) {
  (top, bottom) = @ends()
  if @y == (if step > 0 { bottom } else { top }) and @is_between_sides() {
    if step > 0 and @margins is none and @side_margins is none { @scrollback.push(@rows[0]) }
    @scroll(top, step)
  }

  @slide(@x, @y + step)
}

fn Emulator.scroll(edit self, top: Int, rows_up: Int) {
  (before, bottom) = (copy @rows, @ends().1)
  for y in top..=bottom {
    for x in @sides().0..=@sides().1 {
      @rows[y][x] = if top <= y + rows_up <= bottom { before[y + rows_up][x] } else { @erased() }
    }
  }
}

fn read_margins(numbers: [Int], size: Int) -> (Int, Int)? {
  first = max(numbers[0], 1)
  last = if numbers.get(1) is some(number) and 0 < number < size { number } else { size }
  if first < last { (first - 1, last - 1) } else { none }
}

fn Emulator.run(edit self, command: u8, numbers: [Int]) {
  count = max(numbers[0], 1)
  erased = @erased()
  right = @sides().1
  match command {
    'A' => @slide(@x, @y - count)
    'B' => @slide(@x, @y + count)
    'C' => @slide(@x + count, @y)
    'D' => @slide(@x - count, @y)
    'G' => @go(count - 1, @y)
    'd' => @go(@x, count - 1)
    'H' => @go(max(numbers.get(1) else 1, 1) - 1, count - 1)
    'J' | 'K' => {
      if numbers[0] != 1 { @rows[@y][@x..].fill(erased) }
      if numbers[0] != 0 { @rows[@y][..@x + 1].fill(erased) }
      for y, edit row in @rows {
        is_erased = (y > @y and numbers[0] != 1) or (y < @y and numbers[0] != 0)
        if command == 'J' and is_erased { row.fill(erased) }
      }
    }
    'S' => @scroll(@ends().0, count)
    'T' => @scroll(@ends().0, -count)
    'L' | 'M' => if @ends().0 <= @y <= @ends().1 and @is_between_sides() {
      @scroll(@y, if command == 'M' { count } else { -count })
      @slide(0, @y)
    }
    'r' => if read_margins(numbers, @rows.size) is some(margins) {
      @margins = margins
      @go(0, 0)
    }
    's' if not @allows_side_margins => if numbers == [0] { @save_cursor() }
    's' => if read_margins(numbers, @rows[0].size) is some(margins) {
      @side_margins = margins
      @go(0, 0)
    }
    'X' => @rows[@y][@x..].first_items(count).fill(erased)
    '@' | 'P' if not @is_between_sides() => {}
    '@' => for _ in 0..count {
      @rows[@y].insert(@x, erased)
      @rows[@y].remove(right + 1)
    }
    'P' => for _ in 0..count {
      @rows[@y].remove(@x)
      @rows[@y].insert(right, erased)
    }
    'b' => if @repeatable is some(character) { @print(character) }
    else => panic("the emulator doesn't know this sequence")
  }
}

fn Emulator.select(edit self, code: [u8]) {
  if (code.has(':') or code == "53") and not @obeys_extras { return }
  match code {
    "" | "0" => @ink = Ink {}
    "1" => @ink.bold = true
    "4" | "4:3" => @ink = Ink { ..@ink, underline: true, curly: code == "4:3" }
    "24" | "4:0" => @ink = Ink { ..@ink, underline: false, curly: false }
    "39" => @ink.color = 0
    "49" => @ink.background = 0
    "59" => @ink.underline_color = 0
    "53" | "55" => @ink.overline = code == "53"
    ['3', '0'..='7'] | ['3', '8', ':', ..] => @ink.color = code[1]
    ['4', '0'..='7'] | ['4', '8', ':', ..] => @ink.background = code[1]
    ['5', '8', ':', ..] => @ink.underline_color = code[1]
    else => panic("the emulator doesn't know this style")
  }
}
