// Proves that a style's codes select that style, whichever was in use.

part of style

proof fn spellings_join(first: [Int], second: [Int]) {
  claim spelled(first + second) == spelled(first) + spelled(second)

  if second.size > 0 { spellings_join(first, second[..second.size - 1]) }
}

// A style with no colors, and only the first `count` of this one's attributes.
spec fn Style.first_attributes(self, count: Int) -> Style {
  require 0 <= count <= 8
  claim result.foreground is :standard and result.background is :standard
  claim every at in 0..8 { result.attributes[at] == (at < count and @attributes[at]) }

  if count == 0 { return plain }
  var partial = @first_attributes(count - 1)
  if @attributes[count - 1] { partial.attributes[count - 1] = true }
  partial
}

proof fn attributes_select(pen: Style, count: Int, rest: [Int]) {
  require 0 <= count <= 8
  claim plain.selected_by(pen.attribute_codes(count) + rest)
    == pen.first_attributes(count).selected_by(rest)

  if count > 0 {
    code = Int(Attribute.all[count - 1].on)
    attributes_select(pen, count - 1, if pen.attributes[count - 1] { [code] + rest } else { rest })
  }
}

pub proof fn codes_select(before: Style, pen: Style) {
  claim before.selected_by([0] + pen.codes()) == pen

  (foreground, background) = (pen.foreground.numbers(38), pen.background.numbers(48))
  uncolored = pen.first_attributes(8)
  colored = Style { ..uncolored, foreground: pen.foreground }
  prove before.selected_by([0] + pen.codes()) == plain.selected_by(pen.codes())
  attributes_select(pen, 8, foreground + background)
  prove uncolored.attributes == pen.attributes
  prove uncolored.selected_by(foreground + background) == colored.selected_by(background) by {
    cases pen.foreground
  }

  prove colored.selected_by(background) == pen by { cases pen.background }
}
