fn events_of(chunks: [[u8]]) -> List<Event> {
  var parser = Parser(), found = List<Event>()
  for chunk in chunks { parser.feed(chunk, event => found.push(event)) }
  found
}

fn events(bytes: [u8]) -> List<Event> { events_of([bytes]) }

expect events("é\r") == [:character('é'), :control('\r')]
expect events([0xC3, 'a', 0xFF]) == [:invalid_character, :character('a'), :invalid_character]
expect events("\u{1b}7\u{1b}(B") == [:escape(none, '7'), :escape('(', 'B')]
expect events("\u{1b}]0;title\u{7}a") == [:inert_string, :character('a')]
expect events("\u{1b}]8;;file:a;\u{7}\u{1b}]8;;\u{7}") == [:link(true), :link(false)]
expect events("\u{1b}Pq\u{7}#\u{1b}\\") == [:picture, :escape(none, '\\')]
expect events("\u{1b}[1;4::3;m") == [:style([:number(1), :group([4, 0, 3]), :number(0)])]
expect events("\u{1b}[4:99999m\u{1b}[99999C") == [:unreadable_style, :unreadable]
expect events("\u{1b}[{"1;".repeat(500)}H") == [:unreadable]
expect events("\u{1b}[1{each("\u{18}", "\u{1a}")}m") == [:invalid_character, :character('m')]
expect events([0x80]) == [:invalid_character]
expect events("\u{1b}[ém") == [:unreadable]

test "a control inside a sequence acts, and the sequence goes on" {
  sequence = Sequence { marker: '?', numbers: [12, 0, 3], intermediate: '$', command: 'p' }
  expect events("\u{1b}[?1\n2;;3$p") == [:control('\n'), :sequence(sequence)]
}

test "the parser isn't idle until a sequence or a character is whole" {
  whole = each("é", "€", "😀", "\u{1b}[1;2m", "\u{1b}]0;title\u{1b}\\", "\u{1b}(0")
  var parser = Parser()
  for at, byte in whole.bytes {
    parser.feed([byte], _ => {})
    expect parser.is_idle() == (at == whole.size - 1)
  }
}

test "where a chunk ends makes no difference" (first: List<u8>, second: List<u8>) {
  expect events_of([first, second]) == events(first + second)
}
