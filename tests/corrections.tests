// Keys that cancel out, such as a letter and Backspace. Their answers leave the line as it was.

import ./client { at, at_prompt }

test "a correction that's answered in one read doesn't make later guesses vanish" {
  var client = at_prompt().after_echo("s")
  client.press("a\u{7f}")
  client.wait_until(1000)
  client.receive("a\u{8}^[K")
  expect client.is_settled()
  client.wait_until(2400)
  client.press("bcd")
  client.wait_until(2600)
  expect client.press("e") == "$ sBCDE|" and client.session.deadline() == at(4400)
}

test "a letter that's typed again after its correction is confirmed by its echo" {
  var client = at_prompt().after_echo("s")
  client.press("a\u{7f}")
  client.wait_until(1000)
  client.receive("a\u{8} \u{8}")
  client.wait_until(1200)
  client.press("a")
  client.wait_until(1700)
  expect client.receive("a") == "$ sa|" and client.is_settled()
}

test "Left and Right are answered in one read" {
  var client = at_prompt().after_echo("s")
  client.press("^[D^[C")
  client.wait_until(1000)
  client.receive("\u{8}^[C")
  expect client.is_settled()
  client.wait_until(4000)
  expect client.press("u") == "$ sU|"
}

test "deleting a letter and retyping it are answered in one read" {
  var client = at_prompt().after_echo("su")
  client.press("\u{7f}u")
  client.wait_until(1500)
  expect client.receive("\u{8}^[Ku") == "$ su|" and client.is_settled()
}

test "keys that get no answer expire, even if they cancel out" {
  var client = at_prompt().after_echo("s")
  client.press("a\u{7f}")
  client.wait_until(1000)
  client.receive(each("^[0m", "\r$ s^[K"))
  expect client.session.deadline() == at(2500)
  client.wait(1499ms)
  expect client.session.is_guessing()
  client.wait(1ms)
  expect not client.session.is_guessing()
}

test "a server may redraw its line for each key" {
  var client = at_prompt().after_echo("su")
  client.press("^[D^[C")
  client.wait_until(1500)
  expect client.receive("\r$ su^[K\u{8}") == "$ su|" and client.session.is_guessing()
  client.wait_until(1600)
  expect client.receive("\r$ su^[K") == "$ su|" and client.is_settled()
}

test "a correction is answered wherever its bytes are cut" {
  (keys, output) = each(
    ("a\u{7f}", "a\u{8}^[K"),
    ("^[D^[C", "^[D^[C"),
    ("\u{7f}u\u{7f}", "\u{8}^[Ku\u{8}^[K"),
    ("^[D^[3~u", "\u{8}^[Pu"),
    ("ab\u{7f}\u{7f}", "^[31mab^[0m^[2D^[K"),
  )
  var client = at_prompt().after_echo("su")
  client.press(keys)
  client.wait(1s)
  client.press("x")
  cut = each(0..=output.size)
  client.receive(output[..cut])
  expect client.receive(output[cut..]).ends_with("X|") and client.session.deadline() == at(4000)
  expect client.receive("x").ends_with("x|") and client.is_settled()
}

test "answered keys don't expire while the output stalls inside a sequence" {
  (keys, output, expected) = each(("a", "a", "$ saB|"), ("a\u{7f}", "a\u{8}^[K", "$ sB|"))
  var client = at_prompt().after_echo("s")
  client.press(keys)
  client.receive("{output}^[")
  client.wait(3s)
  client.press("b")
  expect client.receive("0m") == expected and client.session.deadline() == at(5500)
}

test "keys aren't answered out of order, and nor is a Delete until something is deleted" {
  (keys, output) = each(("a\u{7f}^[D^[C", "\u{8}^[Ca\u{8}^[K"), ("^[D^[3~u^[D", "\u{8}^[0m"))
  var client = at_prompt().after_echo("su")
  client.press(keys)
  client.receive(output)
  expect client.session.deadline() == at(3000)
}

test "keys that a redraw seemed to answer may still get their own answers" {
  var client = at_prompt().after_echo("su")
  client.press("^[D^[C^[Dx")
  for output in ["\r$ su^[K\u{8}", "\r$ su^[K", "\r$ su^[K\u{8}"] {
    expect client.receive(output) == "$ sX|u"
  }

  expect client.receive("\r$ sxu^[K\u{8}") == "$ sx|u" and client.is_settled()
}

test "a second answer is a surprise if it's late, or if the first couldn't be a redraw" {
  (keys, output, delay) = each(("^[D^[C", "\u{8}^[C", 2s), ("a\u{7f}", "a\u{8}^[K", 0s))
  var client = at_prompt().after_echo("s")
  client.press(keys)
  client.receive(output)
  client.wait(delay)
  client.receive(output[..1])
  expect not client.session.is_guessing() and client.terminal == client.bare
}

test "the echo of a key that a suggestion seemed to answer isn't taken for a password's" {
  var client = at_prompt().after_echo("s")
  client.press("ud\u{7f}\r")
  client.receive("u^[34mdo^[0m\u{8}\u{8}")
  client.receive("\r\n[1] Done\r\n$ su")
  client.press("dragon")
  expect client.receive("d") == "$ sud|"
}
