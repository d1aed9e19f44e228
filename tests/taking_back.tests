// Ctrl-U and Ctrl-Y.

import ../foretype { Session }
import ./client { Client, at, at_prompt, ctrl_u, ctrl_y, full_screen }

const erase_two = "\u{8}\u{8}^[K"

// Returns a client that's guessing at `$ `, at 1,500 ms.
fn after_taking_back_ls() -> Client {
  var client = at_prompt().after_echo("ls")
  expect client.press(ctrl_u) == "$ |"
  expect client.session.is_guessing() and client.session.deadline() == at(3000)
  client.wait_until(1500)
  expect client.receive(erase_two) == "$ |"
  client
}

test "Ctrl-U is guessed, and then answered" { expect after_taking_back_ls().is_settled() }

test "Ctrl-U with nothing to remove stops the guessing" {
  var client = after_taking_back_ls()
  expect client.press("{ctrl_u}a") == "$ |" and not client.session.is_guessing()
}

test "Ctrl-U is guessed only back to the echo that started the guessing" {
  var client = at_prompt("$ git ").after_echo("ls")
  expect client.press(ctrl_u) == "$ git |"
  expect client.receive("^[6D^[K") == "$ |" and not client.session.is_guessing()
}

test "text comes back in its own colors if its Ctrl-U isn't answered" {
  var client = at_prompt().after_echo("ls")
  client.press(" -a^[D")
  client.receive(" ^[1;31m-^[44ma^[0m\u{8}")
  before = client.terminal
  expect client.press(ctrl_u) == "$ |a"
  expect client.wait(1999ms) == "$ |a"
  client.wait(1ms)
  expect client.terminal == before and not client.session.is_guessing()
}

test "Ctrl-U and retyping are answered in one read, however the text is erased" {
  erasure = each(erase_two, "^[2D^[2P", "\r$ ^[K", "\r^[K$ ", "\u{8} \u{8}\u{8} \u{8}")
  retyped = each("l", "ls")
  var client = at_prompt().after_echo("ls")
  client.press("{ctrl_u}{retyped}")
  expect client.receive("{erasure}{retyped}") == "$ {retyped}|" and client.is_settled()
}

test "the late echo of a command that Ctrl-U corrected isn't taken for a password's" {
  var client = at_prompt().after_echo("ls")
  client.press("\rxu^[D{ctrl_u}s^[C\r")
  client.receive("\r\n$ ")
  client.press("sunny")
  expect client.receive("su") == "$ su|"
}

// Returns the underlined characters on the cursor's row, which shows whether a space is among them.
fn underlined(client: Client) -> Text {
  var text = ""
  for spot in client.terminal.rows[client.terminal.y] {
    if spot.ink.underline and spot.character is some(character) { text.push_char(character) }
  }

  text
}

fn expect_nothing_from_ctrl_y(edit client: Client) {
  expect client.session.is_guessing()
  expect client.session.press(ctrl_y, client.now).is_empty() and not client.session.is_guessing()
}

test "Ctrl-Y brings back what Ctrl-U took" {
  var client = at_prompt().after_echo("ls")
  expect client.press("{ctrl_u}sudo {ctrl_y}") == "$ SUDO LS|" and underlined(client) == "sudo ls"
  client.wait_until(1500)
  expect client.receive("{erase_two}sudo ls") == "$ sudo ls|" and client.is_settled()
}

test "Ctrl-Y brings back what Ctrl-U took in a pane" {
  var client = at_prompt("{full_screen}^[1;21H│log 1^[1;1H$ ").after_echo("ls")
  expect client.press(ctrl_u) == "$ |                  │log 1"
  expect client.press("sudo {ctrl_y}") == "$ SUDO LS|           │log 1"
  expect underlined(client) == "sudo ls"
  client.wait_until(1500)
  expect client.receive("\u{8}\u{8}^[2Xsudo ls") == "$ sudo ls|           │log 1"
  expect client.is_settled()
}

test "Ctrl-U and Ctrl-Y move the text after the cursor, and expire without a trace" {
  var client = at_prompt().after_echo("ls")
  client.press(" -a")
  client.wait_until(1500)
  client.receive(" -a")
  expect client.press("^[D^[D{ctrl_u}") == "$ |-a" and underlined(client) == ""
  expect client.press("{ctrl_y}{ctrl_y}") == "$ LS LS |-a" and underlined(client) == "ls ls "
  expect client.wait(2s) == "$ ls -a|" and not client.session.is_guessing()
}

test "Ctrl-Y works on a later line" {
  var client = after_taking_back_ls()
  client.press("cd\r")
  client.wait_until(2000)
  client.receive("cd\r\n$ ")
  client.start_guessing("e")
  expect client.press("cho {ctrl_y}") == "$ eCHO LS|" and underlined(client) == "cho ls"
  expect client.terminal.y == 1
}

test "Ctrl-Y with no text stops the guessing" {
  var client = at_prompt().after_echo("ls")
  expect_nothing_from_ctrl_y(edit client)
}

test "Ctrl-Y stops the guessing if its text wouldn't all fit" {
  var client = after_taking_back_ls()
  expect client.press("x".repeat(36)) == "$ {"X".repeat(36)}|"
  expect_nothing_from_ctrl_y(edit client)
}

test "Ctrl-Y stops the guessing after Ctrl-W or Ctrl-K" {
  var client = after_taking_back_ls()
  client.press("a{each("\u{17}", "^[D\u{b}")}")
  client.wait_until(2000)
  client.receive("a")
  client.wait_until(2100)
  client.receive("\u{8}^[K")
  client.start_guessing("e")
  expect client.terminal.line() == "$ e|"
  expect_nothing_from_ctrl_y(edit client)
}

test "Ctrl-Y has no text after Ctrl-W or Ctrl-K, even if an earlier Ctrl-U is answered afterward" {
  var client = at_prompt().after_echo("ls")
  client.press("{ctrl_u}{each("\u{17}", "\u{b}")}")
  client.receive(erase_two)
  client.start_guessing("e")
  expect_nothing_from_ctrl_y(edit client)
}

test "Ctrl-Y stops the guessing if its Ctrl-U got no answer, or took more than was guessed" {
  var client = at_prompt("$ git ").after_echo("ls")
  client.press(ctrl_u)
  if each(true, false) { client.wait(3s) } else { client.receive("^[6D^[K") }
  client.start_guessing("e")
  expect_nothing_from_ctrl_y(edit client)
}

test "an echo starts the guessing after a Ctrl-U that expired and a Ctrl-Y with no text" {
  var client = at_prompt().after_echo("a")
  client.press(ctrl_u)
  expect client.wait(2s) == "$ a|"
  expect client.press("{ctrl_y}a") == "$ a|"
  client.wait_until(3000)
  expect client.receive("a") == "$ aa|" and client.session.is_guessing()
}

test "Alt-D and Alt-Backspace leave Ctrl-Y's text alone" {
  var client = at_prompt()
  client.type_and_echo("ls")
  client.press(ctrl_u)
  client.wait_until(1000)
  client.receive(erase_two)
  client.press(each("^d", "^\u{7f}"))
  client.wait_until(1100)
  client.start_guessing("e")
  expect client.press(ctrl_y) == "$ eLS|" and client.session.is_guessing()
}

test "text that Ctrl-Y puts back where it was stays underlined until it's answered" {
  var client = at_prompt().after_echo("ls")
  expect client.press("{ctrl_u}{ctrl_y}") == "$ LS|"
  expect client.receive(each("^[0m", "\r$ ls^[K")) == "$ LS|"
  expect client.receive("{erase_two}ls") == "$ ls|" and client.is_settled()
}

test "Ctrl-U and Ctrl-Y each count as one key, however long the text" {
  var client = Client(400)
  client.receive("$ ")
  client.press("x".repeat(300))
  client.receive("x".repeat(300))
  expect client.press("{ctrl_u}{ctrl_y}".repeat(128)) == "$ {"X".repeat(300)}|"
  expect client.session.is_guessing()
  expect client.press(ctrl_u) == "$ {"X".repeat(300)}|" and not client.session.is_guessing()
}

test "the late echo of Ctrl-Y isn't taken for a password's" {
  var client = after_taking_back_ls()

  // After Ctrl-E, it isn't guessed.
  client.press("{each("", "\u{5}")}{ctrl_y}\r")
  client.receive("\r\n[1] Done\r\n$ ")
  client.press("lsecret")
  expect client.receive("ls") == "$ ls|"
}

test "Ctrl-Y doesn't reveal text that was concealed" {
  var session = Session(40, 6, 2_000_000), now = at(0)
  _ = session.receive("Key: ", now)
  _ = session.press("y", now)
  _ = session.receive("y\u{1b}[8m", now)
  _ = session.press("secret", now)
  _ = session.receive("secret\u{1b}[0m", now)
  _ = session.press(ctrl_u, now)
  expect session.is_guessing() and session.press(ctrl_y, now).is_empty()
}

test "a Ctrl-U that took nothing is skipped" {
  (keys, output) = each(("", ""), ("a\u{7f}", "a\u{8}^[K"), ("a^[D", "a\u{8}"), ("\t\r", "\r\n$ "))
  var client = after_taking_back_ls()
  client.press(keys)
  (early, late) = each((ctrl_u, ""), ("", ctrl_u))
  client.press(early)
  client.receive(output)
  client.press(late)
  client.receive("\u{7}")
  client.start_guessing("e")
  expect client.press(ctrl_y) == "$ eLS|"
}

test "a Ctrl-U that took text which I hadn't typed leaves Ctrl-Y with none" {
  (keys, output) = each(("^[A", "cd"), ("\t", "cd"), ("^[C", "cd"), ("\r", "\r\n$ cd"))
  var client = after_taking_back_ls()
  client.press(keys)
  client.receive(output)
  client.press(ctrl_u)
  client.receive(erase_two)
  client.start_guessing("e")
  expect_nothing_from_ctrl_y(edit client)
}

test "Ctrl-Y brings back what was taken while guessing was off" {
  var client = at_prompt()
  expect client.session.press("ls{ctrl_u}", client.now).is_empty()
  client.wait_until(500)
  client.receive("ls")
  client.wait_until(600)
  client.receive(erase_two)
  client.start_guessing("e")
  expect client.press("cho {ctrl_y}") == "$ eCHO LS|" and underlined(client) == "cho ls"
}

test "Ctrl-Y brings back an unguessed Ctrl-U's text, however it's erased and the output is cut" {
  erasure = each(erase_two, "^[2D^[2P", "\r$ ^[K", "\r^[K$ ", "\u{8} \u{8}\u{8} \u{8}")
  output = "lx\u{8}^[Ks{erasure}"
  var client = Client(40, 6)
  client.receive(each("$ ", "{full_screen}$ "))
  client.press("lx\u{7f}s{ctrl_u}{ctrl_u}")
  cut = each(0..=output.size)
  client.receive(output[..cut])
  client.receive(output[cut..])
  client.start_guessing("e")
  expect client.press(ctrl_y) == "$ eLS|"
}

test "Ctrl-Y brings back an unguessed Ctrl-U's text, whatever was typed around it" {
  (early, late, output) = each(
    ("cd{ctrl_u}", "", ""),
    ("c", "d{ctrl_u}", ""),
    ("q", "cd{ctrl_u}", ""),
    ("x\u{3}", "cd{ctrl_u}", ""),
    ("", "cd{ctrl_u}cat\r", "cat\r\n$ "),
    ("", "cd{ctrl_u}{ctrl_y}\r", "cd\r\n$ "),
  )
  var client = after_taking_back_ls()
  client.press("\r{early}")
  client.receive("\r\n$ ")
  client.press(late)
  client.receive("cd{erase_two}{output}")
  client.start_guessing("e")
  expect client.press(ctrl_y) == "$ eCD|"
}

test "a Ctrl-U keeps its text if it's answered late, or along with a whole command" {
  (keys, delay, output) = each(("", 3s, ""), ("cd\r", 0s, "cd\r\n$ "))
  var client = at_prompt().after_echo("ls")
  client.press("{ctrl_u}{keys}")
  client.wait(delay)
  client.receive("{erase_two}{output}")
  client.start_guessing("e")
  expect client.press(ctrl_y) == "$ eLS|"
}

test "there's no telling what was taken if more is erased than I typed, wherever that's cut" {
  output = each("\u{8}".repeat(6) + "^[K", "\r^[K$ ", "\r$ ^[K")
  var client = at_prompt("$ git ").after_echo("ls")
  client.press(ctrl_u)
  cut = each(0..=output.size)
  client.receive(output[..cut])
  client.receive(output[cut..])
  client.start_guessing("e")
  expect_nothing_from_ctrl_y(edit client)
}

test "Ctrl-Y doesn't show a password that was taken back" {
  (password, answer) = each(
    ("hunch", ""),
    ("hu", "**{erase_two}"),
    ("**", "**{erase_two}"),
    ("Pass", "\r^[K"),
    ("word", "\r^[KPassword: "),
  )
  (early, late) = each(("{password}{ctrl_u}", ""), ("", "{password}{ctrl_u}"))
  var client = after_taking_back_ls()
  client.press("su\r{early}")
  client.receive("su\r\nPassword: ")
  client.press("{late}\r")
  client.receive("{answer}\r\n$ ")
  client.start_guessing("e")
  expect_nothing_from_ctrl_y(edit client)
}

test "Ctrl-Y doesn't show a password that was echoed invisibly and taken back" {
  var session = Session(40, 6, 2_000_000), now = at(0)
  _ = session.receive("Key: ", now)
  _ = session.press("hunch{ctrl_u}\r", now)
  _ = session.receive("\u{1b}[8mhunch\u{1b}[0m\u{1b}[5D\u{1b}[K\r\n$ ", now)
  _ = session.press("e", now)
  _ = session.receive("e", now)
  expect session.is_guessing() and session.press(ctrl_y, now).is_empty()
}

test "Ctrl-U and Ctrl-Y are answered wherever the output is cut" {
  output = "{erase_two}{each("ls", "^[32mls^[0m")}ls"
  var client = at_prompt().after_echo("ls")
  client.press("{ctrl_u}{ctrl_y}{ctrl_y}")
  client.wait(1s)
  client.press("x")
  cut = each(0..=output.size)
  client.receive(output[..cut])
  expect client.receive(output[cut..]) == "$ lslsX|" and client.session.deadline() == at(4000)
  expect client.receive("x") == "$ lslsx|" and client.is_settled()
}

test "the rest of a partly answered Ctrl-Y keeps its underline and its deadline" {
  var client = after_taking_back_ls()
  client.press(ctrl_y)
  client.wait_until(2000)
  expect client.receive("l") == "$ lS|" and client.session.deadline() == at(3500)
  expect client.wait(1500ms) == "$ l|" and not client.session.is_guessing()
}

test "it's a surprise if Ctrl-U erases less than was guessed, or Ctrl-Y brings back something else" {
  (keys, output) = each((ctrl_u, "\u{8}^[K"), ("{ctrl_u}{ctrl_y}", "{erase_two}c"))
  var client = at_prompt().after_echo("ls")
  client.press(keys)
  client.receive(output)
  expect client.session.deadline() is none and not client.session.is_guessing()
}

test "a cursor that comes back from reprinting the line hasn't begun to answer Ctrl-U" {
  var client = at_prompt().after_echo("ls")
  client.press("^[D")
  client.receive("\u{8}")
  client.press("a^[C{ctrl_u}b\u{7f}")
  for output in ["as\u{8}", "s", "^[3D^[Kb\u{8}^[K"] { expect client.receive(output) == "$ |" }
  expect client.is_settled()
}

test "text that's erased along with mine and then retyped wasn't just redrawn" {
  var client = at_prompt("$ git ").after_echo("ls")
  client.press("{ctrl_u}git ")
  client.receive("^[6D^[Kgit \r\n$ ")
  client.start_guessing("e")
  expect_nothing_from_ctrl_y(edit client)
}

test "text that's erased along with mine and put back by Ctrl-Y in one read wasn't just redrawn" {
  var client = at_prompt().after_echo("ls")
  client.press("\t")
  client.start_guessing("e")
  expect client.press("{ctrl_u}{ctrl_y}") == "$ lsE|"
  client.receive("^[3D^[Klse")
  client.press("\r")
  client.receive("\r\n$ ")
  client.wait(3s)
  client.start_guessing("e")
  expect_nothing_from_ctrl_y(edit client)
}

test "text is seen to be erased even if a copy of it takes its place" {
  var client = at_prompt()
  client.press("aa^[D{ctrl_u}\r")
  client.receive("aa\u{8}\u{8}^[P\r\n$ ")
  client.start_guessing("e")
  expect client.press(ctrl_y) == "$ eA|"
}

test "the answer to Enter isn't taken for a Ctrl-U's" {
  var client = after_taking_back_ls()
  client.press("\r{ctrl_u}")
  client.receive("\r^[K")
  client.receive("\n$ ")
  client.start_guessing("e")
  expect client.press(ctrl_y) == "$ eLS|"
}

test "the answer to one Ctrl-U isn't taken for that of the next, whose text ends alike" {
  var client = after_taking_back_ls()
  client.press("\rd{ctrl_u}c")
  client.receive("\r\n$ ")
  client.press("d{ctrl_u}")
  client.receive("d\u{8}^[K")
  client.receive("cd{erase_two}")
  client.start_guessing("e")
  expect client.press(ctrl_y) == "$ eCD|"
}

test "text that vanishes with the cursor before it was only part of what was taken" {
  var client = Client(40, 6)
  client.press("\t")
  client.receive("$ cc\u{8}")
  client.press("ab{ctrl_u}\r")
  client.receive("abc\u{8}^[3D^[3P\r\n$ ")
  client.start_guessing("e")
  expect_nothing_from_ctrl_y(edit client)
}

test "Ctrl-Y keeps its text if the server only draws the line that all my keys led to" {
  var client = at_prompt().after_echo("ls")
  client.press("{ctrl_u}sudo {ctrl_y}")
  expect client.receive("\u{8}\u{8}sudo ls") == "$ sudo ls|" and client.is_settled()
  client.press("\r")
  client.receive("\r\n$ ")
  client.start_guessing("e")
  expect client.press(ctrl_y) == "$ eLS|"
}
