// A small whole-screen terminal for tests, which shares no code with the library. It takes ASCII,
// and panics at a sequence that it doesn't know.

pub data Ink { bold: Bool = false, underline: Bool = false, color: Int = 0, background: Int = 0 }
pub data Spot { character: Char? = none, ink: Ink = Ink {} }

pub data Emulator {
  rows: List<List<Spot>>,
  scrollback: List<List<Spot>> = [],
  x: Int = 0,
  y: Int = 0,
  will_wrap: Bool = false,
  ink: Ink = Ink {},
  saved: (Int, Int, Ink) = (0, 0, Ink {}),
  other_saved: (Int, Int, Ink) = (0, 0, Ink {}),  // Each of the two screens has its own.
  repeatable: Char? = none,
  unfinished: List<u8> = [],
  main_rows: List<List<Spot>>? = none,  // They're put aside while a full-screen program runs.
}

pub fn Emulator.new(width: Int, height: Int) -> Emulator {
  Emulator { rows: List.filled(height, List.filled(width, Spot {})) }
}

// Returns the cursor's row, with `|` for the cursor, and underlined letters in capitals.
pub fn Emulator.line(self) -> Text {
  var text = ""
  for x, spot in @rows[@y] {
    if x == @x { text.push('|') }
    character = spot.character else ' '
    text.push_char(if spot.ink.underline { character.upper_ascii() } else { character })
  }

  text.trim_end()
}

// Like xterm, this cuts rows short and doesn't wrap them again.
pub fn Emulator.resize(edit self, width: Int) {
  set_width(edit @rows, width)
  if edit @main_rows is some(rows) { set_width(edit rows, width) }
  @go(@x, @y)
}

fn set_width(edit rows: List<List<Spot>>, width: Int) {
  for edit row in rows {
    row.truncate(width)
    row.grow_to(width, Spot {})
  }
}

pub fn Emulator.write(edit self, bytes: [u8]) {
  for byte in bytes {
    if @unfinished.is_empty() and byte >= ' ' {
      @print(Char(byte))
      continue
    }

    @unfinished.push(byte)
    if @unfinished is [0x1B] | [0x1B, '['] or (@unfinished.size > 2 and byte < '@') { continue }
    whole = @unfinished.take()
    match whole {
      [0x07] => {}
      [0x08] => @go(@x - 1, @y)
      ['\t'] => @go((@x / 8 + 1) * 8, @y)
      ['\r'] => @go(0, @y)
      ['\n'] => @feed_line()
      [0x1B, '7'] => @save_cursor()
      [0x1B, '8'] => @restore_cursor()
      _ if whole.ends_with("?1049h") => {
        @save_cursor()
        if @main_rows is none {
          @main_rows = @rows
          swap(edit @saved, edit @other_saved)
        }

        @run('J', [2])
      }
      _ if whole.ends_with("?1049l") => {
        if @main_rows.take() is some(rows) {
          @rows = rows
          swap(edit @saved, edit @other_saved)
        }

        @restore_cursor()
      }
      else => @run(byte, whole[2..whole.size - 1].split(';').map(digits => digits.to_int() else 0))
    }

    @repeatable = none
  }
}

fn Emulator.print(edit self, character: Char) {
  if @will_wrap {
    @x = 0
    @feed_line()
  }

  @rows[@y][@x] = Spot { character, ink: @ink }
  @repeatable = character
  if @x == @rows[0].size - 1 { @will_wrap = true } else { @x += 1 }
}

fn Emulator.go(edit self, x: Int, y: Int) {
  @x = x.clamp(0, @rows[0].size - 1)
  @y = y.clamp(0, @rows.size - 1)
  @will_wrap = false
}

fn Emulator.save_cursor(edit self) { @saved = (@x, @y, @ink) }

fn Emulator.restore_cursor(edit self) {
  @go(@saved.0, @saved.1)
  @ink = @saved.2
}

fn Emulator.erased(self) -> Spot { Spot { ink: Ink { background: @ink.background } } }

fn Emulator.feed_line(edit self) {
  if @y == @rows.size - 1 {
    @rows.push(List.filled(@rows[0].size, @erased()))
    @scrollback.push(@rows.remove(0))
  }

  @go(@x, @y + 1)
}

fn Emulator.run(edit self, command: u8, numbers: [Int]) {
  count = max(numbers[0], 1)
  erased = @erased()
  match command {
    'A' => @go(@x, @y - count)
    'B' => @go(@x, @y + count)
    'C' => @go(@x + count, @y)
    'D' => @go(@x - count, @y)
    'G' => @go(count - 1, @y)
    'd' => @go(@x, count - 1)
    'H' => @go(max(numbers.get(1) else 1, 1) - 1, count - 1)
    'J' | 'K' => {
      if numbers[0] != 1 { @rows[@y][@x..].fill(erased) }
      if numbers[0] != 0 { @rows[@y][..@x + 1].fill(erased) }
      for y, edit row in @rows {
        is_erased = (y > @y and numbers[0] != 1) or (y < @y and numbers[0] != 0)
        if command == 'J' and is_erased { row.fill(erased) }
      }
    }
    'T' => {
      @rows.insert(0, List.filled(@rows[0].size, erased))
      @rows.pop()
    }
    'X' => @rows[@y][@x..].first_items(count).fill(erased)
    '@' => for _ in 0..count {
      @rows[@y].insert(@x, erased)
      @rows[@y].pop()
    }
    'P' => for _ in 0..count {
      @rows[@y].remove(@x)
      @rows[@y].push(erased)
    }
    'b' => if @repeatable is some(character) { @print(character) }
    'm' => for code in numbers {
      match code {
        0 => @ink = Ink {}
        1 => @ink.bold = true
        4 => @ink.underline = true
        30..=37 => @ink.color = code
        40..=47 => @ink.background = code
        else => panic("the emulator doesn't know this style")
      }
    }
    else => panic("the emulator doesn't know this sequence")
  }
}
