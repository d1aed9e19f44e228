// The colors and attributes of text, which the server sets with `ESC [ … m`.

part proofs/style

// A color keeps the form that it was given in, since terminals may show the forms differently.
type Color = standard | basic(u16) | indexed(u8) | rgb(u8, u8, u8)

table Attribute | on: u16 | off: u16 {
  bold          | 1       | 22
  dim           | 2       | 22
  italic        | 3       | 23
  underline     | 4       | 24
  blink         | 5       | 25
  inverse       | 7       | 27
  hidden        | 8       | 28
  struck        | 9       | 29
}

pub type Style {
  attributes: [Bool; 8] = [false; 8],  // One for each Attribute.
  foreground: Color = :standard,
  background: Color = :standard,
}
  claim if @foreground is :basic(code) { code is 30..=37 | 90..=97 }
  claim if @background is :basic(code) { code is 40..=47 | 100..=107 }

pub const plain = Style {}

pub fn Style.has_background(self) -> Bool { @background is not :standard }

pub fn Style.is_underlined(self) -> Bool { @attributes[Int(Attribute.underline)] }

// Whether text in this style can't be read, because it's hidden or has its background's color.
pub fn Style.is_concealed(self) -> Bool {
  @attributes[Int(Attribute.hidden)]
    or (@has_background() and @foreground.normalized() == @background.normalized())
}

// The basic colors are the first sixteen of the indexed ones.
fn Color.normalized(self) -> Color {
  :basic(code) = self else return self
  :indexed(u8(code % 10) + if code >= 90 { 8 } else { 0 })
}

pub fn Style.underlined(self) -> Style {
  claim result.is_underlined()

  var marked = self
  marked.attributes[Int(Attribute.underline)] = true
  marked
}

// What stands between two semicolons. Colons divide the numbers of a group, as in `4:3`.
pub type Code = number(u16) | group(List<u16>)

type Aspect = underline | foreground | background | underline_color | overline

table aspect_of(code: u16) -> Aspect? {
  4 or 24              => :underline
  30..=39 or 90..=97   => :foreground
  40..=49 or 100..=107 => :background
  58 or 59             => :underline_color
  53 or 55             => :overline
  else                 => none
}

// What the server has selected. A code that only some terminals obey is left out of `style`, and
// puts its aspect in doubt until another code sets that.
pub type Pen {
  style: Style = plain,
  doubts: u8 = 0,  // A bit for each Aspect.
}

pub fn Pen.new() -> Pen { Pen {} }

pub fn Pen.certain_style(self) -> Style? {
  if @doubts == 0 { @style } else { none }
}

// Returns the pen after a sequence with these codes. None stands for a pen of which nothing is
// known, which lasts from a code that isn't understood until the next reset.
pub fn after_codes(before: Pen?, codes: [Code]) -> Pen? {
  var pen = before, rest = codes
  while rest.first() is some(code) {
    if code is :number(number) and number is 38 | 48 | 58 {
      (color, size) = try read_color(rest[1..])
      pen = pen?.with_color(number, color)
      rest = rest[1 + size..]
    } else {
      pen = if code is :number(0) { Pen() } else { pen?.with_code(code) }
      rest = rest[1..]
    }
  }

  pen
}

// Returns the color that `codes` begins with, and how many codes it takes.
fn read_color(codes: [Code]) -> (Color, Int)? {
  match codes {
    [:number(5), :number(index), ..] => (:indexed(try u8.of(index)), 2)
    [:number(2), :number(red), :number(green), :number(blue), ..] =>
      (:rgb(try u8.of(red), try u8.of(green), try u8.of(blue)), 4)
    else => none
  }
}

fn Pen.with_color(self, code: u16, color: Color) -> Pen? {
  proved require color is not :basic(_)

  Pen { ..self, style: try @style.with_color(code, color) }.with_doubt(code, false)
}

fn Pen.with_code(self, code: Code) -> Pen? {
  match code {
    :number(number) if number is 53 | 55 | 59 => @with_doubt(number, number == 53)
    :number(number) => Pen { ..self, style: try @style.with_code(number) }.with_doubt(number, false)

    // A terminal that ignores `4:0` keeps a plain underline.
    :group([4, shape]) => @with_doubt(4, shape != 0 or @style.is_underlined())
    :group([number, 5, _] | [number, 2, _, _, _, ..]) if number is 38 | 48 | 58 =>
      @with_doubt(number, true)
    :group(_) => none
  }
}

fn Pen.with_doubt(self, code: u16, is_in_doubt: Bool) -> Pen {
  bit = u8(1) << Int(aspect_of(code) else return self)
  Pen { ..self, doubts: if is_in_doubt { @doubts | bit } else { @doubts & ~bit } }
}

fn Style.with_color(self, code: u16, color: Color) -> Style? {
  proved require color is not :basic(_)

  match code {
    38 => Style { ..self, foreground: color }
    48 => Style { ..self, background: color }
    else => none
  }
}

fn Style.with_code(self, code: u16) -> Style? {
  var changed = self
  match code {
    30..=37 | 90..=97 => changed.foreground = :basic(code)
    40..=47 | 100..=107 => changed.background = :basic(code)
    39 => changed.foreground = :standard
    49 => changed.background = :standard
    else => {
      if not Attribute.all.any(attribute => code == attribute.on or code == attribute.off) {
        return none
      }

      for attribute in Attribute.all {
        if code == attribute.on { changed.attributes[Int(attribute)] = true }
        if code == attribute.off { changed.attributes[Int(attribute)] = false }
      }
    }
  }

  changed
}

// Returns the sequence that selects this style, whichever was in use.
pub fn Style.sequence(self) -> Text {
  claim result.bytes == @spelling()

  var codes = "0"
  for at, attribute in Attribute.all {
    invariant codes.bytes == "0" + spelled(@attribute_codes(at))

    if @attributes[Int(attribute)] { codes.add(";{attribute.on}") }
  }

  proof spellings_join(@attribute_codes(8) + @foreground.numbers(38), @background.numbers(48))
  "\u{1b}[{codes}{@foreground.codes(38)}{@background.codes(48)}m"
}

fn Color.codes(self, introducer: Int) -> Text {
  claim result.bytes == spelled(@numbers(introducer))

  match self {
    :standard => ""
    :basic(code) => ";{code}"
    :indexed(index) => ";{introducer};5;{index}"
    :rgb(red, green, blue) => ";{introducer};2;{red};{green};{blue}"
  }
}

// What a terminal makes of these codes, by ECMA-48. It's none for one that the library shouldn't
// send.
pub spec fn Style.selected_by(self, codes: [Int]) -> Style? {
  decreases codes.size

  code = codes.first() else return self
  var changed = self, size = 1
  match code {
    0 => changed = plain
    1..=5 => changed.attributes[code - 1] = true
    7..=9 => changed.attributes[code - 2] = true
    30..=37 | 90..=97 => changed.foreground = :basic(u16(code))
    40..=47 | 100..=107 => changed.background = :basic(u16(code))
    38 | 48 => {
      color = try extended_color(codes[1..])
      size = if color is :indexed(_) { 3 } else { 5 }
      if code == 38 { changed.foreground = color } else { changed.background = color }
    }
    else => return none
  }

  changed.selected_by(codes[size..])
}

spec fn extended_color(codes: [Int]) -> Color? {
  match codes {
    [5, index, ..] => :indexed(try u8.of(index))
    [2, red, green, blue, ..] => :rgb(try u8.of(red), try u8.of(green), try u8.of(blue))
    else => none
  }
}

pub spec fn Style.spelling(self) -> [u8] { "\u{1b}[0" + spelled(@codes()) + "m" }

pub spec fn spelled(codes: [Int]) -> [u8] {
  last = codes.last() else return []
  spelled(codes[..codes.size - 1]) + [';'] + signed_decimal(last)
}

pub spec fn Style.codes(self) -> [Int] {
  claim every code in result { code >= 0 }

  @attribute_codes(8) + @foreground.numbers(38) + @background.numbers(48)
}

// The codes for those of the first `count` attributes that are on.
spec fn Style.attribute_codes(self, count: Int) -> [Int] {
  claim every code in result { code >= 0 }

  if not 1 <= count <= 8 { return [] }
  earlier = @attribute_codes(count - 1)
  if @attributes[count - 1] { earlier + [Int(Attribute.all[count - 1].on)] } else { earlier }
}

spec fn Color.numbers(self, introducer: Int) -> [Int] {
  match self {
    :standard => []
    :basic(code) => [Int(code)]
    :indexed(index) => [introducer, 5, Int(index)]
    :rgb(red, green, blue) => [introducer, 2, Int(red), Int(green), Int(blue)]
  }
}
