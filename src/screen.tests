import ./pictures { picture }

// `^` stands for the escape character.
fn canvas_after(output: Str) -> Canvas? {
  var screen = Screen(10, 4)
  screen.feed(output.replace("^", "\u{1b}"), _ => {})
  screen.canvas()
}

fn after(output: Str) -> Text? { canvas_after(output).map(canvas => picture(canvas.line)) }

test "the screen follows what line editors send" {
  expect after("^[?2004h^]0;title\u{7}^[1;32m$^[m ls") == "$ ls|......"
  expect after("$ ls\u{8}^[K") == "$ l|......."
  expect after("$ ls^[2D^[@a") == "$ a|ls....."
  expect after("$ ls\r^[2C^[P") == "$ |s......."
  expect after("$ ^7^[9Gok^8") == "$ |......ok"
  expect after("a\tb") == "a.......b|."
  expect after("old^[2J^[H$ ") == "$ |........"
}

test "what couldn't be put back is unknown" {
  expect after("日e\u{301} ") == "??? |......"
  expect after("^]8;;file:a\u{7}a^]8;;\u{7}b") == "?b|........"
  expect after("^(0q^(Bq") == "?q|........"
  expect after("^[4:3ma^[mb") == "?b|........"
  expect after("a^[44m^[K^[m") == "a|?????????"
  expect after("^[44m\n^[m") == "|??????????"
  expect after("^[1;3r^[3H^[J\n") == "|??????????"
}

test "there's nothing to draw on in an unusual state" {
  unusual = each("^[", "^[4h", "^(0", "^)0\u{e}", "^[53m", "^[?1049h\r", "^[5S", "0123456789", "日")
  expect after(unusual) is none
  expect after("{unusual}^c$ ") == "$ |........"
}

expect after("^(0^7^(B^8") is none
expect after("^[?6h^7^[?6l^8\r^[K") is none
expect after("^[?7l0123456789ab") is none

test "shifted text is unknown if another character set may have been chosen for it" {
  output = each(
    "^)%5\u{e}",
    "^$)C\u{e}",
    "^)0^7^)B^8\u{e}",
    "^)0^[?1048h^)B^[?1048l\u{e}",
    "^)0^[?1049h^)B^[?1049l\u{e}",
    "\u{e}^7\u{f}^8^)0",
    "\u{e}^[?1049h\u{f}^[?1049l^)0",
  )
  expect after("{output}^[m^[H^[2J") is none
  expect after("{output}{each("\u{f}", "^)B", "^c\u{e}")}^[m^[H^[2J") == "|.........."
}

test "shifted text in the usual character set is known, in a full-screen program and after it" {
  expect after("\u{e}$ ^[?1049h^[H日a") == "??a|......."
  expect after("\u{e}$ ^[?1049h^[?1049l") == "$ |........"
}

test "the line and the pen come back after a full-screen program" {
  output = "^[31m$ ^[?1049h^[m^[H^[2Jtext^[?1049l"
  expect after(output) == "$ |........"
  expect canvas_after(output)?.pen == canvas_after("^[31m")?.pen
}

test "a saved cursor that may have been replaced isn't relied on" {
  replacing = each("^[?1049h^[?1049h^[?1049l", "^[?47h\r^7^[?47l", "^[?1048h", "^[!p")
  expect after("a^7b{replacing}^8{each("^[m^[K", "\r^[K")}") is none
  expect after("a^7b{replacing}^8^[m\r^[K") == "|.........."
}

test "a cursor that may not have been saved, or not where it seemed to be, isn't relied on" {
  saving = each("^[1;4s", "^[?69h\r^[s^[?69l", "^[?69h^[1;4s\r^[9C^7^[?69l", "^[20h\ra\n^7^[20l")
  expect after("a{saving}^8^[m") is none
}

test "the cursor is lost after characters that terminals give different widths" {
  expect after("{each("👩\u{200d}💻", "\u{2028}", "\u{2029}", "\u{378}")}$ ") is none
}

test "a color with a number left out is unknown" {
  expect after(each("^[38;5;m", "^[48;2;1;;3m", "^[1;38;5;;4m")) is none
  expect after(each("^[;1m", "^[;38;5;0m", "^[38;2;0;0;0m")) is not none
}

test "a color that terminals may take for other codes is unknown even once it's turned off" {
  expect after("^[{each("58;5;1", "38;5:1", "38:5;1", "38:2:1;1;1", "38;2;1:2:3")}m^[39;59m")
    is none
}

// tmux doesn't clear all of a gap that's wider than the text which it moves.
expect after("012345678\r^[6@") == "|??????0123"
expect after("012345678\r^[5@") == "|.....01234"

test "the main screen's row isn't brought back once it may have been written on" {
  expect after("^[?1049h^[?{each(47, 1047)}l\r$ hello^[?1049l^[m\r") == "|??????????"
}

// tmux stays on the other screen after a reset.
expect after("^[1m^[?1049h^c^[?1049h^[?1049l") is none
expect after("text^[?1049h^c^[?{each(47, 1047)}l\r") == "|??????????"

// Only some terminals remember that the row was full.
expect after("0123456789^[?1049h^[?1049la") is none

test "queries and settings leave the line alone" {
  harmless =
    each("^=", "^)0", "^[6n", "^[>1u", "^[?u", "^[?1$p", "^[2 q", "^[3J", "^[?7l", "^[?69l")
  expect after("a{harmless}b") == "ab|........"
}

test "vim's questions about the terminal leave the line alone" {
  expect after("a{each("^Pzz^\\", "^[0%m", "^P+q436f^\\", "^P$q q^\\")}b") == "ab|........"
}

test "after something that isn't followed, neither the cursor nor any row is known" {
  unknown = each(
    "^M",
    "^[5S",
    "^[?5W",
    "^[99999C",
    "\u{9b}",
    "^Pq^\\",
    "^kzz^\\",
    "^]1337;File=a\u{7}",
    "^[?3l",
    "^[?6l",
    "^[?1048l",
    "^[2;3r^[r",
    "^[20h\r^[J^[20l",
    "^[?69h\r^[J^[?69l",
    "^[?47h\r^[J^[?47l",
  )
  expect after("a{unknown}") is none
  expect after("a{unknown}^[m\r{each("", "\n\n\n")}") == "|??????????"
}

test "after something that may change the pen, nothing is drawn until it's reset" {
  output = "^[1m{each("^[99999C", "\u{9b}", "^[!p", "^[#q", "^[?1048l")}\r"
  expect after(output) is none
  expect after("{output}^[m") is not none
}

test "after a string that only some terminals begin, the cursor may be where it began" {
  ending = each("^[m", "\u{9c}")
  expect after("a\u{9d}\r\n{ending}$ ") is none
  expect after("a\u{9d}\r\n{ending}\r\n$ ") == "$ |........"
  expect after("^[Ha\u{9d}\n\n\n\n{ending}\r\n$ ") == "$ |????????"
  expect after("^[?1049h^[Ha\u{9d}\r\n{ending}\r\n$ ") is none
}

test "the cursor is lost wherever terminals would put it in different places" {
  output =
    each("\u{8}", "^H\t", "\u{88}\r\t", "^[3g\t", "a\u{18}", "a\u{1a}", "^[?7l0123456789^[?7ha")
  expect after(output) is none
}

expect after("a\r\u{8}\r") == "|??????????"
expect after("abc\r^[4hx^[4l") == "?|?????????"
expect after("~^7^[5S\r^[K^8") == "?|?????????"
expect after("~$ ") == "~$ |......."
expect after("a^[sbc^[u") == "a|bc......."
expect after("ab^c^[5G^8^[m") == "|.........."

// Margins that take in the whole screen are as good as none.
expect after("^[{each("", "1;4")}r^[H^[J\n") == "|.........."

// A key that's typed after Enter is only ever shown if this has changed.
fn is_new_line(output: Str) -> Bool {
  var screen = Screen(10, 4)
  before = screen.line_id()
  screen.feed(output.replace("^", "\u{1b}"), _ => {})
  screen.line_id() != before
}

expect is_new_line(each("\n", "^[A", "^[B", "^[2H", "^[2J", "^[?1049h^[?1049l"))

expect not is_new_line(
  each("a\u{8}", "\r^[K$ ", "^[J", "^[5G", "^7a^8", "^[?2004l", "^[1m", "0123456789ab")
)

test "a border divides the full screen's row, even in a style or a character set that's unknown" {
  border = each("│", "^[4:3m│^[m", "^(0x^(B", "│\u{301}")
  expect after("^[?1049h^[Hab{border}$ ") == "$ |....."
}

test "a printed ╳ divides the full screen's row too, but only in the plain style" {
  expect after("^[?1049h^[Hab╳$ ") == "$ |....."
  expect after("^[?1049h^[Hab^[1m╳^[m$ ") == "ab╳$ |....."
  expect after("^[?1049h^[Hab^[4:3m╳^[m$ ") == "ab?$ |....."
}

expect after("ab│$ ") == "ab│$ |....."
expect after("^[?1049h^[H日|$ ") == "??|$ |....."
expect after("^[?{each(47, 1047)}h^[H$ {each("", "^[K^[?5W^[H")}") is none
expect after("^[?{each(47, 1047)}h^[H$ ^[K") == "$ |........"

// tmux doesn't clear the full screen if it's on it already.
expect after("^[?1049h{each("", "^c")}^[?1049h^[H") is none

test "margins from before the full screen have to be set again" {
  (setting, removing) = each(("^[1;2r", "^[r"), ("^[?69h^[1;2s", "^[s"), ("^[?69h^[1;2s", "^[?69l"))
  expect after("{setting}^[?1049h^[2J^[H") is none
  expect after("{setting}^[?1049h{removing}^[2J^[H") == "|.........."
}
