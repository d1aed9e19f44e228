fn after(before: Pen?, codes: [u16]) -> Style? {
  after_codes(before, codes.map(code => Code.number(code)))?.certain_style()
}

fn selected(codes: [u16]) -> Text? { after(Pen(), codes).map(style => style.sequence()) }

expect selected([1, 31, 104]) == "\u{1b}[0;1;31;104m"
expect selected([1, 2, 7, 22, 32, 39]) == "\u{1b}[0;7m"
expect selected([3, 4, 5, 7, 8, 9]) == "\u{1b}[0;3;4;5;7;8;9m"
expect selected([44, 49]) == "\u{1b}[0m"
expect selected([38, 5, 0, 48, 2, 1, 0, 3, 4]) == "\u{1b}[0;4;38;5;0;48;2;1;0;3m"
expect plain.underlined().sequence() == "\u{1b}[0;4m"

test "a style that isn't understood is unknown until it's reset" {
  // 73 is a superscript.
  expect after_codes(Pen(), [:number(73), :number(1)]) is none
  expect selected([73, 0, 1]) == "\u{1b}[0;1m"
  expect selected([38, 5, 256]) is none
  expect selected([38]) is none

  // This zero is the underline's color, and not a reset.
  expect selected([58, 5, 0]) is none
}

test "an overline leaves the style in doubt until it's turned off or reset" {
  expect selected([53, 1]) is none
  expect selected([53, each(55, 0), 1]) == "\u{1b}[0;1m"
}

test "a style's sequence selects that style" (codes: List<u8>) {
  style = after(Pen(), codes.map(code => u16(code % 50))) else return
  text = style.sequence()
  written = text[2..text.size - 1].split(';').map(code => u16(code.to_int() else panic("a code")))
  expect after(none, written) == style
}

test "each attribute is turned off by its own code" {
  code: u16 = each(2, 3, 4, 5, 7, 8, 9)
  expect after(Pen(), [code, code + 20]) == plain
}

fn conceals(codes: [u16]) -> Bool {
  (after(Pen(), codes) else panic("it's known")).is_concealed()
}

test "text is concealed if it's hidden, or has its background's color" {
  expect conceals([8]) and conceals([30, 40]) and conceals([97, 107]) and conceals([91, 48, 5, 9])
  expect conceals([38, 2, 1, 2, 3, 48, 2, 1, 2, 3])
  expect not (conceals([]) or conceals([8, 28]) or conceals([30]) or conceals([40]))
  expect not (conceals([31, 40]) or conceals([90, 40]))
}
