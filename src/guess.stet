// A key that's been guessed, and what it's expected to do to the line.

import ./keys { Key }

pub data Guess { key: Key, effect: Edit, deadline: Moment }

// A change at the cursor, whichever key makes it.
pub type Edit =
  | insert(List<Char>)
  | erase(Size)  // This many characters before the cursor.
  | delete       // The character under it.
  | left
  | right

pub spec fn Edit.inserted(self) -> [Char] {
  if self is :insert(text) { text } else { [] }
}

// Returns two edits that do what this one does, the first of which moves the cursor by `distance`.
pub fn Edit.split(self, distance: Int) -> (Edit, Edit)? {
  claim if result is some((done, rest)) {
    done.inserted() + rest.inserted() == @inserted()
      and if self is :erase(count) {
        done is :erase(first) and rest is :erase(second) and first + second == count
      }
  }

  match self {
    :erase(count) if -count < distance < 0 => (:erase(-distance), :erase(count + distance))
    :insert(text) if 0 < distance < text.size =>
      (:insert(text[..distance]), :insert(text[distance..]))
    else => none
  }
}
