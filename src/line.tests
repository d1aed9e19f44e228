import ./pictures { picture, pictured }

// The first two columns are the prompt.
fn after(before: Str, effect: Edit) -> Text? {
  pictured(before).after(effect, style.plain, 2).map(line => picture(line))
}

test "keys edit the text, and leave a prompt at the right edge alone" {
  expect after("$ a|b..ok", :insert(['é'])) == "$ aé|b.ok"
  expect after("$ a|b..ok", :erase(1)) == "$ |b...ok"
  expect after("$ a|b..ok", :delete) == "$ a|...ok"
  expect after("$ a|b..ok", :left) == "$ |ab..ok"
  expect after("$ a|b..ok", :right) == "$ ab|..ok"
}

test "nothing is guessed beyond either end of the text" {
  expect after("$ |ab..", each(Edit.erase(1), Edit.left)) is none
  expect after("$ ab|  ..", each(Edit.delete, Edit.right)) is none
}

test "nothing is guessed that would wrap, or touch an unknown cell" {
  expect after(each("$ ab|.", "$ a|b.", "$ a|bc", "$ a|b?.."), :insert(['x'])) is none
  expect after("$ ??|..", each(Edit.erase(1), Edit.left)) is none
  expect after("$ a|....", :insert([each('日', '\u{301}', '\u{9b}', '\u{1b}', '\u{7f}')])) is none
}

test "a character that a terminal may drop isn't guessed" {
  expect after("$ a|....", :insert([each('\u{2028}', '\u{2029}', '\u{378}')])) is none
}

test "Ctrl-U erases what Backspace could, and no more" {
  expect after("$ ab|c..ok", :erase(2)) == "$ |c....ok"
  expect after("$ ab|c..ok", :erase(each(0, 3))) is none
  expect after(each("$ ?b|..", "$ ab|?.", "$ ab|cd"), :erase(2)) is none
}

test "Ctrl-Y inserts all of its text or none" {
  expect after("$ a|b..ok", :insert(['x', 'y'])) == "$ axy|bok"
  expect after("$ a|b...", :insert(['x', 'y'])) == "$ axy|b."
  expect after(each("$ a|b..", "$ a|b.ok..", "$ a|.?.."), :insert(['x', 'y'])) is none
  expect after("$ a|.....", :insert(each("", "x日").char_list())) is none
}
