// Says which typed characters may ever be shown. Only proofs keep a History, so it costs nothing.

import ./keys { Key }

pub spec data History {
  is_line_entered: Bool = false,  // Enter was pressed, and the server is still on that line.

  // What was already guessed at the last Enter, and what has been typed since the new line came.
  // Ctrl-Y counts as typing its text, which Clipboard only takes from the screen.
  showable: List<Char> = [],
}

pub spec fn History.after_key(self, key: Key, guessed: [Char], taken_back: [Char]) -> History {
  if key is :enter { return History { is_line_entered: true, showable: guessed } }
  if @is_line_entered { return self }
  if key is :ctrl_y { return History { ..self, showable: @showable + taken_back } }
  :character(character) = key else return self
  History { ..self, showable: @showable + [character] }
}

pub spec fn History.after_output(self, is_new_line: Bool) -> History {
  History { ..self, is_line_entered: @is_line_entered and not is_new_line }
}
