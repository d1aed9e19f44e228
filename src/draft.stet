// What a line editor would make of the keys so far, whether or not the server shows any of it. It
// may be a password, so it's only ever compared with the screen.

import ./keys { Key }
import ./replay { Replay }

// Any more is forgotten, so that a long paste can't fill the client's memory.
const max_size = 1024

pub type Draft {
  pub readonly is_whole: Bool,  // No other key can have put text before the cursor.
  replay: Replay = Replay(),
  was_cut: Bool = false,  // The keys follow a Ctrl-U, so they all go to one line editor.
  line_id: u64 = 0,
  earlier: Size = 0,  // How much of the text before the cursor was typed before that line came.
}

pub fn Draft.new(is_whole: Bool) -> Draft { Draft { is_whole } }

pub fn Draft.is_at_start(self) -> Bool { @is_whole and @replay.before.is_empty() }

// Returns what may be before the cursor, with the longest first. Keys from before the line came
// were either typed ahead, or read by something else, as the `q` that ends a pager is.
pub fn Draft.candidates(self) -> List<List<Char>> {
  before = @replay.before
  if 0 < @earlier < before.size { [before, before[@earlier..]] } else { [before] }
}

// Records which line the next key is pressed on.
pub fn Draft.note_line(edit self, line_id: u64) {
  if line_id != @line_id and not @was_cut { @earlier = @replay.before.size }
  @line_id = line_id
}

// Records a key, with Ctrl-Y's text if that's known.
pub fn Draft.press(edit self, key: Key, taken_back: [Char]) {
  match key {
    :character(character) => @insert([character])
    :backspace | :delete | :left | :right => {
      // At the end of the text, Right may accept a shell's suggestion.
      if key is :right and @replay.is_at_end() { @is_whole = false }
      @replay.press(key)
    }
    :ctrl_u => {
      @replay.press(key)
      self = Draft { is_whole: true, was_cut: true, replay: replace(edit @replay, Replay()) }
    }
    :ctrl_y if not taken_back.is_empty() => @insert(taken_back)
    :ctrl_y | :other_cut | :enter | :other => self = Draft(is_whole: key is :enter)
  }

  @earlier = min(@earlier, @replay.before.size)
}

fn Draft.insert(edit self, text: [Char]) {
  if @replay.size() + text.size <= max_size { return @replay.insert(text) }
  self = Draft(is_whole: false)
}
