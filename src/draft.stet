// What a line editor would make of the keys so far, whether or not the server shows any of it. It
// may be a password, so it's only ever compared with the screen.

import ./keys { Edit }

// Any more is forgotten, so that a long paste can't fill the client's memory.
const max_size = 1024

pub type Draft {
  is_whole: Bool,  // No other key can have put text before the cursor.

  // Each of these ends with the character that's next to the cursor.
  pub readonly before: List<Char> = [],
  after: List<Char> = [],
}

pub fn Draft.new(is_whole: Bool) -> Draft { Draft { is_whole } }

pub fn Draft.is_at_start(self) -> Bool { @is_whole and @before.is_empty() }

pub fn Draft.apply(edit self, key: Edit) {
  match key {
    :insert(character) => @insert([character])
    :insert_all(text) => @insert(text)
    :backspace => @before.pop()
    :delete => @after.pop()
    :left => if @before.pop() is some(character) { @after.push(character) }
    :right => if @after.pop() is some(character) {
      @before.push(character)
    } else {
      @is_whole = false
    }
    :erase(_) => {
      @before.clear()
      @is_whole = true
    }
  }
}

fn Draft.insert(edit self, text: [Char]) {
  if @before.size + text.size + @after.size <= max_size { return @before.extend(text) }
  self = Draft(is_whole: false)
}
