import ../tests/client { ctrl_u, ctrl_y }

fn keys(bytes: [u8], is_full_screen: Bool = false) -> List<Key> {
  var keyboard = Keyboard()
  bytes.filter_map(byte => keyboard.push(byte, is_full_screen))
}

expect keys("aé") == [:character('a'), :character('é')]
expect keys("\u{7f}\u{1b}[3~") == [:backspace, :delete]
expect keys("\u{1b}[D\u{1b}OC\u{2}") == [:left, :right, :left]
expect keys("\r\n\u{1b}OM\u{1b}[13u\u{1b}[1\r") == [:enter, :enter, :enter, :enter, :enter]

test "Ctrl-O is Enter, however it's sent" {
  sent = each("\u{f}", "\u{1b}\u{f}", "\u{1b}[111;5u", "\u{1b}[27;5;111~")
  expect keys(sent, is_full_screen: each(false, true)) == [:enter]
}

// Tab, Alt-B, Alt-Backspace and Ctrl-Left.
expect keys("\t\u{1b}b\u{1b}\u{7f}\u{1b}[1;5D") == [:other, :other, :other, :other]
expect keys([0xC3, 'a', 0xC3, '\r', 0xFF]) == [:other, :enter, :other]
expect keys("\u{8}\u{6}") == [:backspace, :right]
expect keys("\u{2}\u{6}\u{8}", is_full_screen: true) == [:other, :other, :backspace]
expect keys([0xC3, 0x7F]) == [:other]
expect keys("\u{1b}[@a") == [:other, :character('a')]
expect keys("{ctrl_u}{ctrl_y}", is_full_screen: true) == [:ctrl_u, :ctrl_y]

expect keys("\u{17}\u{b}\u{1b}{ctrl_u}\u{1b}{ctrl_y}")
  == [:other_cut, :other_cut, :other_cut, :other]
