// Decodes UTF-8 a byte at a time, since a chunk may end in the middle of a character.

pub type Decoded = incomplete | character(Char) | invalid

pub type Decoder { bytes: [u8; 4] = [0; 4], count: Int = 0 } where 0 <= count <= 3

pub fn Decoder.new() -> Decoder { Decoder {} }

pub fn Decoder.is_idle(self) -> Bool { @count == 0 }

// Drops the character that's under way if `byte` can't continue it, and says whether it did.
pub fn Decoder.interrupt(edit self, byte: u8) -> Bool {
  if @count == 0 or byte is 0x80..=0xBF { return false }
  @count = 0
  true
}

pub fn Decoder.push(edit self, byte: u8) -> Decoded {
  @bytes[@count] = byte
  size = @count + 1
  if size < encoded_size(@bytes[0]) {
    @count = size
    return :incomplete
  }

  @count = 0
  if @bytes[..size].decode_char(0) is some((character, _)) {
    :character(character)
  } else {
    :invalid
  }
}

table encoded_size(first_byte: u8) -> Int {
  0xC2..=0xDF => 2
  0xE0..=0xEF => 3
  0xF0..=0xF4 => 4
  else        => 1
}
