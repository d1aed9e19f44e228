// What bytes do to one row of a terminal that behaves like xterm. It's the meaning that the claims
// give to the library's own bytes, so it shares no code with what writes them.

import ./line { Cell, Line, Narrow }
import ./style { Style }

part proofs/display

pub spec type State =
  | ground
  | printed  // As ground, but the last character can still be repeated or given an accent.
  | character(List<u8>)
  | escape
  | sequence(List<Int>, Int)  // The numbers that are complete, and the one that's being read.
  | lost  // The bytes went beyond this model or this row, so anything may have happened.

// No bytes make a cell unknown, so one that's still unknown hasn't been touched.
pub spec data Display { cells: List<Cell>, cursor: Int, pen: Style, state: State }

pub spec fn Display.is_idle(self) -> Bool { @state is :ground | :printed }

pub spec fn Display.shows(self, line: Line, pen: Style) -> Bool {
  @is_idle() and @cells == line.cells and @cursor == line.cursor and @pen == pen
}

pub spec fn Display.after(self, bytes: [u8]) -> Display {
  last = bytes.last() else return self
  @after(bytes[..bytes.size - 1]).after_byte(last)
}

spec fn Display.after_byte(self, byte: u8) -> Display {
  match @state {
    :ground | :printed => if byte == 0x1B { @in_state(:escape) } else { @decode([byte]) }
    :character(start) => @decode(start + [byte])
    :escape => @in_state(if byte == '[' { :sequence([], 0) } else { :lost })
    :sequence(numbers, number) => match byte {
      '0'..='9' => @in_state(:sequence(numbers, number * 10 + Int(byte) - 48))
      ';' => @in_state(:sequence(numbers + [number], 0))
      'm' => @select(numbers + [number])
      'C' if numbers.is_empty() => @move_to(@cursor + max(number, 1))
      'D' if numbers.is_empty() => @move_to(@cursor - max(number, 1))
      'X' if numbers.is_empty() and number <= 1 => @erase()
      else => @in_state(:lost)
    }
    :lost => self
  }
}

spec fn Display.in_state(self, state: State) -> Display { Display { ..self, state } }

spec fn Display.decode(self, bytes: [u8]) -> Display {
  if bytes.size == 0 or bytes.size < utf8_width(bytes[0]) { return @in_state(:character(bytes)) }
  if utf8_whole(bytes, 0) and narrow_character(utf8_point(bytes, 0)) is some(character) {
    @print(character)
  } else {
    @in_state(:lost)
  }
}

spec fn narrow_character(point: Int) -> Narrow? { Narrow.of(try Char.of(try u32.of(point))) }

// Printing in the last column would begin a wrap.
spec fn Display.print(self, character: Narrow) -> Display {
  if not 0 <= @cursor < @cells.size - 1 { return @in_state(:lost) }
  cells = @cells.with_item_at(@cursor, :glyph(character, @pen))
  Display { cells, cursor: @cursor + 1, pen: @pen, state: :printed }
}

// Terminals differ in what any other pen leaves behind.
spec fn Display.erase(self) -> Display {
  if not 0 <= @cursor < @cells.size or @pen != style.plain { return @in_state(:lost) }
  Display { ..self, cells: @cells.with_item_at(@cursor, :blank), state: :ground }
}

spec fn Display.move_to(self, cursor: Int) -> Display {
  if 0 <= cursor < @cells.size {
    Display { ..self, cursor, state: :ground }
  } else {
    @in_state(:lost)
  }
}

spec fn Display.select(self, codes: [Int]) -> Display {
  pen = @pen.selected_by(codes) else return @in_state(:lost)
  Display { ..self, pen, state: :ground }
}
