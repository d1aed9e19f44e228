// Proves what each sequence that the library writes does to a Display.

part of display

proof fn writes_join(display: Display, first: [u8], second: [u8]) {
  claim display.after(first + second) == display.after(first).after(second)

  if second.size > 0 { writes_join(display, first, second[..second.size - 1]) }
}

proof fn reads_number(display: Display, numbers: [Int], number: Int) {
  require display.state == :sequence(numbers, 0), number >= 0
  claim display.after(decimal(number)) == display.in_state(:sequence(numbers, number))
}

proof fn begins_sequence(display: Display) {
  require display.is_idle()
  claim display.after("\u{1b}[") == display.in_state(:sequence([], 0))
}

// This and the public lemmas below are about a sequence that follows the `earlier` bytes.
pub proof fn moves(earlier: [u8], distance: Int) {
  spec count = max(distance, -distance)
  spec bytes = "\u{1b}[" + decimal(count) + if distance > 0 { "C" } else { "D" }
  claim every start: Display {
    row = start.after(earlier)
    if row.is_idle() and distance != 0 {
      start.after(earlier + bytes) == row.move_to(row.cursor + distance)
    }
  } by {
    reads_number(start.after(earlier).after("\u{1b}["), [], count)
    writes_join(start.after(earlier), "\u{1b}[", decimal(count))
  }
}

pub proof fn prints(earlier: [u8], character: Narrow) {
  spec bytes = utf8_of(Int(character))
  claim every start: Display {
    row = start.after(earlier)
    if row.is_idle() { start.after(earlier + bytes) == row.print(character) }
  } by {
    reads_character(start.after(earlier), character)
  }
}

pub proof fn selects(earlier: [u8], pen: Style) {
  claim every start: Display {
    row = start.after(earlier)
    if row.is_idle() {
      start.after(earlier + pen.spelling()) == Display { ..row, pen, state: :ground }
    }
  } by {
    reads_style(start.after(earlier), pen)
  }
}

proof fn reads_character(display: Display, character: Narrow) {
  require display.is_idle()
  claim display.after(utf8_of(Int(character))) == display.print(character)

  collects(display, utf8_of(Int(character)))
}

proof fn collects(display: Display, bytes: [u8]) {
  require display.is_idle(), bytes.size > 0, bytes[0] != 0x1B, bytes.size <= utf8_width(bytes[0])
  claim display.after(bytes) == display.decode(bytes)

  if bytes.size > 1 { collects(display, bytes[..bytes.size - 1]) }
}

proof fn reads_codes(display: Display, codes: [Int]) {
  require display.state == :sequence([], 0), every code in codes { code >= 0 }
  claim display.after(style.spelled(codes))
    == display.in_state(:sequence(([0] + codes)[..codes.size], codes.last() else 0))

  if codes.last() is some(code) {
    earlier = codes[..codes.size - 1]
    reads_codes(display, earlier)
    start = style.spelled(earlier) + [';']
    reads_number(display.after(start), ([0] + codes)[..codes.size], code)
    writes_join(display, start, decimal(code))
  }
}

proof fn reads_style(display: Display, pen: Style) {
  require display.is_idle()
  claim display.after(pen.spelling()) == Display { ..display, pen, state: :ground }

  begins_sequence(display)
  prove display.after("\u{1b}[0") == display.in_state(:sequence([], 0))
  codes = pen.codes()
  reads_codes(display.after("\u{1b}[0"), codes)
  writes_join(display, "\u{1b}[0", style.spelled(codes))
  prove ([0] + codes)[..codes.size] + [codes.last() else 0] == [0] + codes
  style.codes_select(display.pen, pen)
}
