// The text that a line editor would have after some keys, with no regard to the screen.

import ./keys { Key }

// Each list ends with the character that's next to the cursor.
pub type Replay { pub readonly before: List<Char> = [], after: List<Char> = [] }

pub fn Replay.new() -> Replay { Replay {} }

pub fn Replay.is_at_end(self) -> Bool { @after.is_empty() }

pub fn Replay.size(self) -> Int { @before.size + @after.size }

// Returns the text that's within this many characters of the cursor.
pub fn Replay.near_cursor(self, reach: Size) -> List<Char> {
  @before.last_items(reach) + @after.last_items(reach).reversed()
}

pub fn Replay.insert(edit self, text: [Char]) { @before.extend(text) }

pub fn Replay.press(edit self, key: Key) {
  match key {
    :character(character) => @before.push(character)
    :backspace => @before.pop()
    :delete => @after.pop()
    :left => if @before.pop() is some(character) { @after.push(character) }
    :right => if @after.pop() is some(character) { @before.push(character) }
    :ctrl_u => @before.clear()

    // What these do isn't known here, so the text is kept and later keys go after it.
    :ctrl_y | :other_cut | :enter | :other => @before.append(@after.take().reversed())
  }
}
