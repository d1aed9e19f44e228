// The colors and attributes of text, which the server sets with `ESC [ … m`.

// A color keeps the form that it was given in, since terminals may show the forms differently.
type Color = standard | basic(u16) | indexed(u8) | rgb(u8, u8, u8)

table Attribute | on: u16 | off: u16 {
  bold          | 1       | 22
  dim           | 2       | 22
  italic        | 3       | 23
  underline     | 4       | 24
  blink         | 5       | 25
  inverse       | 7       | 27
  hidden        | 8       | 28
  struck        | 9       | 29
}

pub type Style {
  attributes: [Bool; 8] = [false; 8],  // One for each Attribute.
  foreground: Color = :standard,
  background: Color = :standard,
}

pub const plain = Style {}

pub fn Style.has_background(self) -> Bool { @background is not :standard }

pub fn Style.is_underlined(self) -> Bool { @attributes[Int(Attribute.underline)] }

pub fn Style.underlined(self) -> Style {
  claim result.is_underlined()

  var marked = self
  marked.attributes[Int(Attribute.underline)] = true
  marked
}

// Returns the style after a sequence with these codes. None stands for a style that isn't known,
// which lasts from a code that isn't understood until the next reset.
pub fn after_codes(before: Style?, codes: [u16]) -> Style? {
  var style = before, rest = codes
  while rest.first() is some(code) {
    if code is 38 | 48 | 58 {
      (color, size) = try read_color(rest[1..])
      style = if style is some(known) { known.with_color(code, color) } else { none }
      rest = rest[1 + size..]
    } else {
      style = if code == 0 {
        plain
      } else if style is some(known) {
        known.with_code(code)
      } else {
        none
      }

      rest = rest[1..]
    }
  }

  style
}

// Returns the color that `codes` begins with, and how many codes it takes.
fn read_color(codes: [u16]) -> (Color, Int)? {
  match codes {
    [5, index, ..] => (:indexed(try u8.of(index)), 2)
    [2, red, green, blue, ..] => (:rgb(try u8.of(red), try u8.of(green), try u8.of(blue)), 4)
    else => none
  }
}

fn Style.with_color(self, code: u16, color: Color) -> Style? {
  match code {
    38 => Style { ..self, foreground: color }
    48 => Style { ..self, background: color }
    else => none
  }
}

fn Style.with_code(self, code: u16) -> Style? {
  var changed = self
  match code {
    30..=37 | 90..=97 => changed.foreground = :basic(code)
    40..=47 | 100..=107 => changed.background = :basic(code)
    39 => changed.foreground = :standard
    49 => changed.background = :standard
    else => {
      if not Attribute.all.any(attribute => code == attribute.on or code == attribute.off) {
        return none
      }

      for attribute in Attribute.all {
        if code == attribute.on { changed.attributes[Int(attribute)] = true }
        if code == attribute.off { changed.attributes[Int(attribute)] = false }
      }
    }
  }

  changed
}

// Returns the sequence that selects this style, whichever was in use.
pub fn Style.sequence(self) -> Text {
  var codes = "0"
  for attribute in Attribute.all {
    if @attributes[Int(attribute)] { codes.add(";{attribute.on}") }
  }

  "\u{1b}[{codes}{@foreground.codes(38)}{@background.codes(48)}m"
}

fn Color.codes(self, introducer: Int) -> Text {
  match self {
    :standard => ""
    :basic(code) => ";{code}"
    :indexed(index) => ";{introducer};5;{index}"
    :rgb(red, green, blue) => ";{introducer};2;{red};{green};{blue}"
  }
}
