// What the server has selected, which decides how its later output acts.

import ./charsets { Charsets }
import ./line { Cell }
import ./style { Pen, Style }

// While any of these is on, nothing is guessed, and what's printed is unknown. But a FullScreen can
// follow side margins.
pub type Mode =
  | hyperlink
  | open_string  // Some terminals are inside a string, and are dropping all text and controls.
  | insert
  | automatic_return
  | origin
  | side_margins

// The defaults are those of a terminal that has been reset.
pub data Settings {
  pen: Pen? = Pen(),
  charsets: Charsets = Charsets(),
  modes: List<Mode> = [],
  wraps: Bool = true,
  is_cursor_hidden: Bool = false,
  has_margins: Bool = false,
  has_side_margins: Bool = false,
  has_usual_tabs: Bool = true,
}

pub fn Settings.has(self, mode: Mode) -> Bool { @modes.has(mode) }

pub fn Settings.set(edit self, mode: Mode, is_on: Bool) {
  if is_on { @modes.push_unique(mode) } else { @modes.retain(other => other != mode) }
}

// Returns the style of the next character, if terminals agree on it.
pub fn Settings.style(self) -> Style? { @pen?.certain_style() }

// Returns what's left in a cell that's erased. Only some terminals erase with the pen's background.
pub fn Settings.filler(self) -> Cell {
  if @style() is some(pen) and not pen.has_background() { :blank } else { :unknown }
}
