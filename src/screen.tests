import ./pictures { picture }

// `^` stands for the escape character.
fn canvas_after(output: Str) -> Canvas? {
  var screen = Screen(10, 4)
  screen.feed(output.replace("^", "\u{1b}"))
  screen.canvas()
}

fn after(output: Str) -> Text? { canvas_after(output).map(canvas => picture(canvas.line)) }

test "it follows what line editors send" {
  expect after("^[?2004h^]0;title\u{7}^[1;32m$^[m ls") == "$ ls|......"
  expect after("$ ls\u{8}^[K") == "$ l|......."
  expect after("$ ls^[2D^[@a") == "$ a|ls....."
  expect after("$ ls\r^[2C^[P") == "$ |s......."
  expect after("$ ^7^[9Gok^8") == "$ |......ok"
  expect after("a\tb") == "a.......b|."
  expect after("old^[2J^[H$ ") == "$ |........"
}

test "what couldn't be put back is unknown" {
  expect after("日e\u{301} ") == "??? |......"
  expect after("^]8;;file:a\u{7}a^]8;;\u{7}b") == "?b|........"
  expect after("^(0q^(Bq") == "?q|........"
  expect after("^[4:3ma^[mb") == "?b|........"
  expect after("a^[44m^[K^[m") == "a|?????????"
  expect after("^[44m\n^[m") == "|??????????"
  expect after("^[1;3r^[3H^[J\n") == "|??????????"
}

test "there's nothing to draw on in an unusual state" {
  unusual = each("^[", "^[4h", "^(0", "\u{e}", "^[53m", "^[?1049h\r", "^[5S", "0123456789", "日")
  expect after(unusual) is none
  expect after("{unusual}^c$ ") == "$ |........"
}

expect after("^(0^7^(B^8") is none
expect after("^[?6h^7^[?6l^8\r^[K") is none
expect after("^[?7l0123456789ab") is none

test "the line and the pen come back after a full-screen program" {
  output = "^[31m$ ^[?1049h^[m^[H^[2Jtext^[?1049l"
  expect after(output) == "$ |........"
  expect canvas_after(output)?.pen == canvas_after("^[31m")?.pen
}

test "a saved cursor that may have been replaced isn't relied on" {
  replacing = each("^[?1049h^[?1049h^[?1049l", "^[?47h\r^7^[?47l", "^[?1048h", "^[!p")
  expect after("a^7b{replacing}^8{each("^[m^[K", "\r^[K")}") is none
  expect after("a^7b{replacing}^8^[m\r^[K") == "|.........."
}

// Only some terminals remember that the row was full.
expect after("0123456789^[?1049h^[?1049la") is none
