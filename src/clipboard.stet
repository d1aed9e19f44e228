// Keeps what Ctrl-U took back, for Ctrl-Y. People take back mistyped passwords too, so this only
// ever offers text that has been on the screen.

import ./draft { Draft }
import ./keys { Key }
import ./line { Cell }
import ./screen { Canvas, Terminal }
import ./takeback { Takeback }

pub type Clipboard {
  pub readonly text: List<Char> = [],  // It's empty if there's none, or no telling what it is.
  awaited: Takeback? = none,           // The server has yet to answer that Ctrl-U.
  draft: Draft = Draft(is_whole: true),
  follows_enter: Bool = false,

  // The line of a Ctrl-U straight after Enter. It takes nothing, unless what looked like
  // the prompt was text that the server had filled in.
  prompt: Canvas? = none,
}
  // Text only gets in through these three, which each claim that it's in plain view.
  claim every pub method except [cut, follow, observe] {
    every text: List<Char> {
      if @holds(text) { old @holds(text) }
    }
  }

// Whether this is Ctrl-Y's text, or will be once the server has erased it.
spec fn Clipboard.holds(self, text: [Char]) -> Bool {
  not text.is_empty()
    and (@text == text or (@awaited is some(takeback) and takeback.sighted() == text))
}

spec fn is_before_cursor(text: [Char], cells: [Cell], cursor: Size) -> Bool {
  line.plainly_shows(cells.first_items(cursor).last_items(text.size), text)
}

spec fn is_on(canvas: Canvas?, text: [Char]) -> Bool {
  canvas is some(shown) and is_before_cursor(text, shown.line.cells, shown.line.cursor)
}

pub fn Clipboard.new() -> Clipboard { Clipboard {} }

// Records any key but Ctrl-U.
pub fn Clipboard.press(edit self, key: Key, line_id: u64) {
  // After Ctrl-W or Ctrl-K there's no text, and no answer can bring any.
  claim if key is :other_cut { @text.is_empty() and @awaited is none }

  @draft.note_line(line_id)
  @draft.press(key, @text)
  @follows_enter = key is :enter
  if key is :other_cut { @forget() }
}

// Records a Ctrl-U, with what its guess removed from the screen, if anything, and the server's
// line.
pub fn Clipboard.cut(edit self, removed: [Cell], canvas: Canvas?, entered_line: u64?) {
  claim every text: List<Char> {
    if @holds(text) {
      old @holds(text) or line.plainly_shows(removed, text) or is_on(canvas, text)
    }
  }

  if not removed.is_empty() or not @draft.is_at_start() {
    @text = line.plain_text(removed) else []
    var takeback = Takeback(@draft, entered_line)
    if canvas is some(now) {
      takeback.follow(now.line_id, now.line.cells, now.line.cursor)
    }

    @awaited = takeback
    @prompt = none
  } else if @follows_enter and canvas?.line_id != entered_line {
    @prompt = canvas
  }

  @draft.press(:ctrl_u, @text)
  @follows_enter = false
}

// Takes the terminal as it is in the middle of some output.
pub fn Clipboard.follow(edit self, terminal: Terminal) {
  claim every text: List<Char> {
    if @holds(text) and not old @holds(text) {
      terminal.cursor() is some(cursor) and is_before_cursor(text, terminal.cells() else [], cursor)
    }
  }

  edit takeback = @awaited else return
  cursor = terminal.cursor() else return

  // The full screen keeps no cells for a row that has been wiped.
  takeback.follow(terminal.line_id(), terminal.cells() else [], cursor)
}

// Takes the server's line as it is after a read.
pub fn Clipboard.observe(edit self, canvas: Canvas?) {
  claim every text: List<Char> {
    if @holds(text) { old @holds(text) or is_on(canvas, text) }
  }

  if edit @awaited is some(takeback) {
    if canvas is some(after) {
      takeback.follow(after.line_id, after.line.cells, after.line.cursor)
    }

    if takeback.taken() is some(text) {
      @text = text
      @awaited = none
    }
  }

  if @prompt is some(before) and canvas is some(after) and has_shrunk(before, after) { @forget() }
}

fn has_shrunk(before: Canvas, after: Canvas) -> Bool {
  text = before.line.before_cursor()
  after.line_id == before.line_id
    and after.line.cursor < text.size
    and not line.read_alike(after.line.cells.first_items(text.size), text)
}

fn Clipboard.forget(edit self) {
  @text.clear()
  @awaited = none
  @prompt = none
}

// Records that no guess of a Ctrl-U is still unanswered, with where the server's cursor is.
pub fn Clipboard.note_confirmed(edit self, cursor: Size) {
  // With no text, the latest one wasn't guessed.
  if not @text.is_empty() and @awaited?.may_take_more(cursor) == false { @awaited = none }
}

// Records an echo, which comes after the answers to all earlier keys.
pub fn Clipboard.note_echo(edit self) {
  if @awaited is not none { @forget() }
  @prompt = none
}

// Records that the guesses were withdrawn, so an unanswered Ctrl-U may have taken something else.
pub fn Clipboard.note_withdrawn(edit self) {
  if @awaited is not none { @text.clear() }
}
