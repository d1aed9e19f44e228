// Splits the server's output into characters, controls and escape sequences, as a terminal does.

import ./style { Code }
import ./utf8

// A control sequence. `ESC [ ? 25 h` has the marker '?', the number 25 and the command 'h'.
// A number that's left out is 0.
pub data Sequence { marker: u8?, numbers: List<u16>, intermediate: u8?, command: u8 }

pub type Event =
  | character(Char)
  | invalid_character
  | control(u8)
  | escape(u8?, u8)  // Its intermediate byte, if it has one, and its command.
  | sequence(Sequence)
  | style(List<Code>)
  | link(Bool)    // Whether the text that follows is a hyperlink.
  | inert_string  // It draws nothing, like a title, a query or a synchronized update's mark.
  | picture       // A string that may draw something and move the cursor.
  | unreadable_style
  | unreadable_shifted_set  // It may choose the character set that 0x0E selects.
  | unreadable

type State = ground | escape | sequence | system_command | device_string

// Only this much of a sequence is kept, so that a server can't fill the client's memory. A longer
// one still reaches the terminal.
const max_body = 128

const bell: u8 = 0x07
const cancel: u8 = 0x18
const substitute: u8 = 0x1A
const escape: u8 = 0x1B
const delete: u8 = 0x7F

pub type Parser { state: State = :ground, body: List<u8> = [], decoder: utf8.Decoder }

pub fn Parser.new() -> Parser { Parser { decoder: utf8.Decoder() } }

// Whether other bytes could be sent now without landing inside a sequence or a character.
pub fn Parser.is_idle(self) -> Bool { @state is :ground and @decoder.is_idle() }

pub fn Parser.feed(edit self, bytes: [u8], handle: fn(Event)) {
  for byte in bytes {
    if @decoder.interrupt(byte) { handle(:invalid_character) }
    if @push(byte) is some(event) { handle(event) }
  }
}

fn Parser.push(edit self, byte: u8) -> Event? {
  if byte == escape { return @enter(:escape) }

  // Some terminals show an error mark for these two.
  if byte == cancel or byte == substitute { return @enter(:ground) else :invalid_character }

  match @state {
    :system_command if byte == bell => @enter(:ground)
    :system_command | :device_string => @collect(byte)
    _ if byte < ' ' or byte == delete => :control(byte)
    :ground => @push_text(byte)
    :escape => @push_escape(byte)
    :sequence if byte is '@'..='~' => {
      @state = :ground
      read_sequence(@body, byte)
    }
    :sequence => @collect(byte)
  }
}

// Changes state, and returns the event for a string that this ends.
fn Parser.enter(edit self, state: State) -> Event? {
  ended: Event? = match @state {
    :system_command => read_system_command(@body)
    :device_string => read_device_string(@body)
    :ground | :escape | :sequence => none
  }

  @state = state
  @body.clear()
  ended
}

fn Parser.collect(edit self, byte: u8) -> Event? {
  if @body.size < max_body { @body.push(byte) }
  none
}

fn Parser.push_text(edit self, byte: u8) -> Event? {
  if byte < 0x80 { return :character(Char(byte)) }
  match @decoder.push(byte) {
    :incomplete => none
    :character(character) => :character(character)
    :invalid => :invalid_character
  }
}

fn Parser.push_escape(edit self, byte: u8) -> Event? {
  if byte is not '0'..='~' { return @collect(byte) }

  @state = :ground
  match @body {
    [] if byte == '[' => @enter(:sequence)
    [] if byte == ']' => @enter(:system_command)
    // `ESC k` begins a title in screen and tmux, and other terminals print what follows it.
    [] if byte is 'P' | 'X' | '^' | '_' | 'k' => {
      @state = :device_string
      @collect(byte)
    }
    [] | [' '..='/'] => :escape(@body.first(), byte)
    [')' | '-', ..] | ['$', ')' | '-', ..] => :unreadable_shifted_set
    else => :unreadable
  }
}

fn read_sequence(body: [u8], command: u8) -> Event {
  if command == 'm' and omits_color_number(body) { return :unreadable_style }
  if body.size < max_body {
    if command == 'm' and read_codes(body) is some(codes) { return :style(codes) }
    if read_parts(body, command) is some(parts) { return :sequence(parts) }
  }

  if command == 'm' and body.is_ascii() { :unreadable_style } else { :unreadable }
}

// Only some terminals take a number that's left out of a color as 0.
fn omits_color_number(body: [u8]) -> Bool {
  var has_color = false
  for digits in body.split(';') {
    if has_color and digits.is_empty() { return true }
    if digits.to_u64() is some(38 | 48) { has_color = true }
  }

  false
}

fn read_parts(body: [u8], command: u8) -> Sequence? {
  var sequence = Sequence { marker: none, numbers: [], intermediate: none, command }
  var rest = body
  if rest is ['<'..='?', ..] {
    sequence.marker = rest[0]
    rest = rest[1..]
  }

  if rest.last() is some(' '..='/') {
    sequence.intermediate = rest.last()
    rest = rest[..rest.size - 1]
  }

  for digits in rest.split(';') { sequence.numbers.push(try read_number(digits)) }
  sequence
}

fn read_codes(body: [u8]) -> List<Code>? {
  var codes = List<Code>()
  for text in body.split(';') { codes.push(try read_code(text)) }
  codes
}

fn read_code(text: [u8]) -> Code? {
  if read_number(text) is some(number) { return :number(number) }
  var numbers = List<u16>()
  for digits in text.split(':') { numbers.push(try read_number(digits)) }
  :group(numbers)
}

fn read_number(digits: [u8]) -> u16? {
  if digits.is_empty() { 0 } else { u16.of(try digits.to_u64()) }
}

fn read_system_command(body: [u8]) -> Event {
  if body.strip_prefix("8;") is some(link) {
    (_, address) = link.cut(';')
    return :link(body.size == max_body or address is not some([]))
  }

  is_drawn = ["1337;File", "1337;MultipartFile", "66;"].any(prefix => body.starts_with(prefix))
  if is_drawn { :picture } else { :inert_string }
}

fn read_device_string(body: [u8]) -> Event {
  match body {
    // vim asks about the terminal's keys and settings as it starts, and sends `zz` to see it
    // ignored.
    ['P', '+' | '$', 'q', ..] | "Pzz" => :inert_string
    "P=1s" | "P=2s" => :inert_string  // These begin and end a synchronized update.
    else => :picture
  }
}
