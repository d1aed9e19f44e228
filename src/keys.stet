// Tells which keys the user pressed, from the bytes that go to the server.

import ./utf8

pub type Key =
  | character(Char)
  | backspace
  | delete
  | left
  | right
  | ctrl_u     // It takes back the text before the cursor.
  | ctrl_y     // It brings that text back.
  | other_cut  // Ctrl-W or Ctrl-K, which change what Ctrl-Y brings back.
  | enter      // Or Ctrl-O, which also runs a command in bash.
  | other

type State = ground | escape | sequence

// No key that's recognized has a longer sequence, so the rest isn't kept.
const max_body = 9

pub type Keyboard { state: State = :ground, body: List<u8> = [], decoder: utf8.Decoder }

pub fn Keyboard.new() -> Keyboard { Keyboard { decoder: utf8.Decoder() } }

// Returns the key that this byte completes.
pub fn Keyboard.push(edit self, byte: u8, is_full_screen: Bool) -> Key? {
  // No unfinished sequence can swallow an Enter or a Ctrl-O.
  claim if byte is '\r' | '\n' | 0x0F { result is some(:enter) }
  claim if is_full_screen and byte is 0x02 | 0x06 { result is some(:other) }

  is_broken = @decoder.interrupt(byte)
  if byte < ' ' or byte == 0x7F {
    is_plain = @state is :ground and not is_broken
    @state = if byte == 0x1B { :escape } else { :ground }
    return control_key(byte, is_plain, is_full_screen)
  }

  match @state {
    :ground if is_broken => :other
    :ground => match @decoder.push(byte) {
      :incomplete => none
      :character(character) => :character(character)
      :invalid => :other
    }
    :escape if byte is '[' | 'O' => {
      @state = :sequence
      @body.clear()
      none
    }
    :escape => {
      @state = :ground
      :other
    }
    :sequence => {
      if @body.size < max_body { @body.push(byte) }
      if byte < '@' { return none }
      @state = :ground
      sequence_key(@body)
    }
  }
}

// On the full screen, Ctrl-B is tmux's prefix and Ctrl-F turns a page.
table control_key(byte: u8, is_plain: Bool, is_full_screen: Bool) -> Key? {
  '\r' or '\n' | _     | _     => :enter
  0x0F         | _     | _     => :enter
  0x1B         | true  | _     => none
  0x08 or 0x7F | true  | _     => :backspace
  0x02         | true  | false => :left
  0x06         | true  | false => :right
  0x15         | true  | _     => :ctrl_u
  0x19         | true  | _     => :ctrl_y
  0x17 or 0x0B | _     | _     => :other_cut
  0x15         | false | _     => :other_cut
  _            | _     | _     => :other
}

fn sequence_key(body: [u8]) -> Key {
  match body {
    ['D'] => :left
    ['C'] => :right
    ['3', '~'] => :delete
    ['M'] | ['1', '3', 'u' | ';', ..] => :enter  // The keypad's, and that of kitty's protocol.
    "111;5u" | "27;5;111~" => :enter             // Ctrl-O, once tmux has asked for extended keys.
    else => :other
  }
}
