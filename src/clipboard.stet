// Keeps what Ctrl-U took back, for Ctrl-Y. People take back mistyped passwords too, so this only
// ever offers text that has been on the screen.

import ./draft { Draft }
import ./keys { Key }
import ./line { Cell }
import ./screen { Canvas }

pub type Clipboard {
  pub readonly text: List<Char> = [],  // It's empty if there's none, or no telling what it is.
  is_awaited: Bool = false,            // The server has yet to answer that Ctrl-U.
  draft: Draft = Draft(is_whole: true),
  follows_enter: Bool = false,

  // The line and column of a Ctrl-U straight after Enter. It takes nothing, unless what looked like
  // the prompt was text that the server had filled in.
  prompt_end: (u64, Int)? = none,
}

pub fn Clipboard.new() -> Clipboard { Clipboard {} }

// Records any key but Ctrl-U.
pub fn Clipboard.press(edit self, key: Key) {
  match key {
    :editing(editing) => @draft.apply(editing)
    :paste if not @text.is_empty() => @draft.apply(:insert_all(@text))
    else => @draft = Draft(is_whole: key is :enter)
  }

  @follows_enter = key is :enter
  if key is :other_cut { @text.clear() }
}

// Records a Ctrl-U, with what its guess removed from the screen, if anything, and the server's
// line.
pub fn Clipboard.cut(edit self, removed: [Cell], canvas: Canvas?) {
  if not removed.is_empty() or not @draft.is_at_start() {
    @text = plain_text(removed) else []
    @is_awaited = true
  } else if @follows_enter and canvas is some(prompt) {
    @prompt_end = (prompt.line_id, prompt.line.cursor)
  }

  @draft.apply(:erase(@draft.before.size))
  @follows_enter = false
}

// Takes the server's line as it is after a read.
pub fn Clipboard.observe(edit self, canvas: Canvas?) {
  if @prompt_end is some((line_id, column))
      and canvas is some(after)
      and after.line_id == line_id
      and after.line.cursor < column {
    @text.clear()
    @prompt_end = none
  }
}

// Records that every Ctrl-U has had its answer.
pub fn Clipboard.note_answered(edit self) {
  @is_awaited = false
  @prompt_end = none
}

// Records that the guesses were withdrawn, so an unanswered Ctrl-U may have taken something else.
pub fn Clipboard.note_withdrawn(edit self) {
  if @is_awaited { @text.clear() }
}

// Returns none if any of it is concealed or unknown.
fn plain_text(cells: [Cell]) -> List<Char>? {
  var text = List<Char>()
  for cell in cells {
    if cell is :glyph(_, look) and look.is_concealed() { return none }
    text.push(try cell.character())
  }

  text
}
