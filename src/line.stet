// One row of the terminal, with the cursor on it.

import ./style { Style }

// A cell is unknown if it couldn't be put back exactly once a guess had covered it. That includes
// both halves of a wide character. A blank has been erased or never written, unlike a space.
pub type Cell = unknown | blank | glyph(Char, Style)

pub data Line { cells: List<Cell>, cursor: Int } where 0 <= cursor < cells.size
