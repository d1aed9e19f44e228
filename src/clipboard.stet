// Keeps what Ctrl-U took back, for Ctrl-Y. People take back mistyped passwords too, so this only
// ever offers text that has been on the screen.

import ./line { Cell }

pub type Clipboard {
  pub readonly text: List<Char> = [],  // It's empty if there's none, or no telling what it is.
  is_awaited: Bool = false,            // The server has yet to answer that Ctrl-U.
}

pub fn Clipboard.new() -> Clipboard { Clipboard {} }

// Records a Ctrl-U, with what its guess removed from the screen. That's nothing if it wasn't
// guessed.
pub fn Clipboard.cut(edit self, removed: [Cell]) {
  @text = plain_text(removed) else []
  @is_awaited = true
}

pub fn Clipboard.forget(edit self) { @text.clear() }

// Records that every Ctrl-U has had its answer.
pub fn Clipboard.note_answered(edit self) { @is_awaited = false }

// Records that the guesses were withdrawn, so an unanswered Ctrl-U may have taken something else.
pub fn Clipboard.note_withdrawn(edit self) {
  if @is_awaited { @text.clear() }
}

// Returns none if any of it is concealed or unknown.
fn plain_text(cells: [Cell]) -> List<Char>? {
  var text = List<Char>()
  for cell in cells {
    if cell is :glyph(_, look) and look.is_concealed() { return none }
    text.push(try cell.character())
  }

  text
}
