// What a piece of output does to the cells or the cursor. Terminal works that out once, and then
// Row and FullScreen each follow it in their own way.

import ./line { Cell }

pub type Action =
  | print(Char, Cell, u16)  // A character, the cell that it leaves, and its width.
  | scribble(u16)           // Text of an unknown width, which is at most this.
  | make_room               // In insert mode, the next character pushes the rest of its row along.
  | end_string              // Some terminals have dropped all the output since it began.
  | control(u8)
  | escape(u8)
  | command(u8, u16, u16)  // The end of an `ESC [` sequence, and its first two numbers.
  | set_side_margins(u16, u16)
  | remove_side_margins
  | doubt_margins  // They may have been removed.
  | save_cursor
  | forget_saved_cursor
  | restore_cursor
  | forget  // Anything may have happened.
