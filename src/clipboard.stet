// Keeps what Ctrl-U took back, for Ctrl-Y. People take back mistyped passwords too, so this only
// ever offers text that has been on the screen.

import ./draft { Draft }
import ./keys { Key }
import ./line { Cell }
import ./screen { Canvas, Terminal }
import ./takeback { Takeback }

pub type Clipboard {
  pub readonly text: List<Char> = [],  // It's empty if there's none, or no telling what it is.
  awaited: Takeback? = none,           // The server has yet to answer that Ctrl-U.
  draft: Draft = Draft(is_whole: true),
  follows_enter: Bool = false,

  // The line and column of a Ctrl-U straight after Enter. It takes nothing, unless what looked like
  // the prompt was text that the server had filled in.
  prompt_end: (u64, Int)? = none,
}

pub fn Clipboard.new() -> Clipboard { Clipboard {} }

// Records any key but Ctrl-U.
pub fn Clipboard.press(edit self, key: Key, line_id: u64) {
  @draft.note_line(line_id)
  match key {
    :editing(editing) => @draft.apply(editing)
    :paste if not @text.is_empty() => @draft.apply(:insert_all(@text))
    else => @draft = Draft(is_whole: key is :enter)
  }

  @follows_enter = key is :enter
  if key is :other_cut { @text.clear() }
}

// Records a Ctrl-U, with what its guess removed from the screen, if anything, and the server's
// line.
pub fn Clipboard.cut(edit self, removed: [Cell], canvas: Canvas?, entered_line: u64?) {
  if not removed.is_empty() or not @draft.is_at_start() {
    @text = line.plain_text(removed) else []
    var takeback = Takeback(@draft.candidates(), entered_line)
    if canvas is some(now) {
      takeback.follow(now.line_id, now.line.cells, now.line.cursor)
    }

    @awaited = takeback
  } else if @follows_enter and canvas is some(prompt) {
    @prompt_end = (prompt.line_id, prompt.line.cursor)
  }

  @draft.cut()
  @follows_enter = false
}

// Takes the terminal as it is in the middle of some output.
pub fn Clipboard.follow(edit self, terminal: Terminal) {
  edit takeback = @awaited else return
  if terminal.cursor() is some(cursor) and terminal.cells() is some(cells) {
    takeback.follow(terminal.line_id(), cells, cursor)
  }
}

// Takes the server's line as it is after a read.
pub fn Clipboard.observe(edit self, canvas: Canvas?) {
  if edit @awaited is some(takeback) {
    if canvas is some(after) {
      takeback.follow(after.line_id, after.line.cells, after.line.cursor)
    }

    if takeback.taken() is some(text) {
      @text = text
      @awaited = none
    }
  }

  if @prompt_end is some((line_id, column))
      and canvas is some(after)
      and after.line_id == line_id
      and after.line.cursor < column {
    @text.clear()
    @prompt_end = none
  }
}

// Records that no guess of a Ctrl-U is still unanswered.
pub fn Clipboard.note_confirmed(edit self) {
  // With no text, the latest one wasn't guessed. And a cursor that has only moved may go further.
  if not @text.is_empty() and @awaited?.is_still_shown() == false { @awaited = none }
}

// Records an echo, which comes after the answers to all earlier keys.
pub fn Clipboard.note_echo(edit self) {
  @awaited = none
  @prompt_end = none
}

// Records that the guesses were withdrawn, so an unanswered Ctrl-U may have taken something else.
pub fn Clipboard.note_withdrawn(edit self) {
  if @awaited is not none { @text.clear() }
}
