// Follows the character sets that the server chooses. In any but the usual one, a letter may be
// drawn as something else, such as a border.

// A terminal has a main set, and a shifted one that it uses from the byte 0x0E until 0x0F. Each
// field is true if it may be so in any terminal.
pub type Charsets {
  is_main_unusual: Bool = false,
  is_shifted_unusual: Bool = false,
  was_shifted_unusual: Bool = false,  // If so, it may have been saved along with a cursor.
  is_shifted_out: Bool = false,
}

pub fn Charsets.new() -> Charsets { Charsets {} }

// Whether every terminal would draw the next character as itself.
pub fn Charsets.is_usual(self) -> Bool {
  not @is_main_unusual and not (@is_shifted_out and @is_shifted_unusual)
}

pub fn Charsets.choose_main(edit self, is_usual: Bool) { @is_main_unusual = not is_usual }

pub fn Charsets.choose_shifted(edit self, is_usual: Bool) {
  @is_shifted_unusual = not is_usual
  if not is_usual { @was_shifted_unusual = true }
}

pub fn Charsets.shift(edit self, is_out: Bool) { @is_shifted_out = is_out }

// Records that the saved sets, and any earlier shifted one, may be back with the cursor.
pub fn Charsets.restore(edit self, saved: Charsets) {
  if saved.is_main_unusual { @is_main_unusual = true }
  if saved.is_shifted_out { @is_shifted_out = true }
  @is_shifted_unusual = @was_shifted_unusual
}
