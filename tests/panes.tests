// Typing on the full screen, with output like tmux's and vim's.

import ../foretype { Session }
import ./client { Client, at, at_prompt, ctrl_u, full_screen }

const border = "^[1;21H│^[2;21H│^[3;21H│^[4;21H│^[5;21H│"

fn above_status_line(output: Str) -> Client {
  var client = at_prompt("{full_screen}^[6;1Hbash 12:00")
  client.receive(output)
  client
}

test "a status line that changes is no surprise, and puts off no deadline" {
  var client = above_status_line("^[1;1H$ ").after_echo("s")
  expect client.press("udo") == "$ sUDO|"
  client.wait(200ms)
  expect client.receive(each("^[6;1Hbash 12:01^[1;4H", "^7^[6;1Hbash 12:01^8")) == "$ sUDO|"
  expect client.terminal.row(5) == "bash 12:01"
  expect client.session.deadline() == at(2500)
  client.wait(300ms)
  expect client.receive("udo") == "$ sudo|"
  expect client.is_settled()
}

test "the marks of a synchronized update cost no guesses" {
  var client = at_prompt("{full_screen}^P=1s^\\$ ^P=2s^\\")
  client.expect_line_guessed()
  client.wait_until(10_700)
  expect client.receive("^P=1s^\\^[6;1H12:01^[1;4H^P=2s^\\") == "$ aPT LIST|"
  expect client.session.is_guessing() and client.session.deadline() == at(12_500)
}

fn after_scrolling_to(prompt: Str) -> Client {
  var client = above_status_line("^[5;1H$ ").after_echo("s")
  client.press("u\r")
  client.wait(500ms)
  client.receive("u^[1;5r^[5;1H\n^[K^[1;6r^[5;1H{prompt}")
  client.wait(100ms)
  client
}

fn type_ls(edit client: Client) -> Text {
  client.type_and_echo("l")
  client.press("s")
}

test "a password stays off the screen at the bottom of a pane" {
  var client = after_scrolling_to("Password: ")
  expect client.session.press("secret", client.now).is_empty()
  expect not client.session.is_guessing()
}

test "the new line is on the same row once the pane has scrolled" {
  var client = after_scrolling_to("$ ")
  expect type_ls(edit client) == "$ lS|"
  expect client.terminal.row(3) == "$ su" and client.terminal.y == 4
}

test "a trip to the status line isn't a new line, even if Enter is pressed during it" {
  var client = above_status_line("^[1;1H$ ").after_echo("s")
  (early, late) = each(("\r", ""), ("", "\r"), ("\r", "\r"), ("\r{ctrl_u}", ""))
  client.press(early)
  client.wait(100ms)
  client.receive("^[6;1Hbash 12:01")
  client.press(late)
  client.wait(50ms)
  client.receive("^[1;4H")
  client.wait(50ms)
  client.press("hunter2")
  client.wait(500ms)
  expect client.receive("h") == "$ sh|"
  expect not client.session.is_guessing()
}

test "guesses stop short of a pane's last column" {
  var client = above_status_line("{border}^[1;22Hlog 1^[1;1H$ ").after_echo("s")
  expect client.press("abcdefghijklmnopqrst") == "$ sABCDEFGHIJKLMNOP| │log 1"
  expect not client.session.is_guessing()
  expect client.wait(2s) == "$ s|                 │log 1"
}

test "guesses stop short of a border that has an arrow in it" {
  arrow = each("←", "→")
  var client = at_prompt("{full_screen}^[1;21H│one^[2;21H{arrow}two^[3;21H│^[2;1H$ ")
  client.start_guessing("a")
  expect client.press("bcdefghijklmnopqrstuvwxyz") == "$ aBCDEFGHIJKLMNOPQ| {arrow}two"
  expect client.terminal.y == 1 and not client.session.is_guessing()
}

test "guesses stop short of a border in another character set" {
  var client = at_prompt("{full_screen}^)0^[1;21H\u{e}x\u{f}one^[1;1H$ ").after_echo("a")
  expect client.press("bcdefghijklmnopqrstuvwxyz") == "$ aBCDEFGHIJKLMNOPQ| #one"
  expect client.terminal.rows[0][20..] == client.bare.rows[0][20..]
  expect not client.session.is_guessing()
}

test "guesses stop short of an arrow that has a bar only below it" {
  var client = at_prompt("{full_screen}^[5;21H←one^[6;21H│^[5;1H$ ").after_echo("a")
  expect client.press("bcdefghijklmnopqrstuvwxyz") == "$ aBCDEFGHIJKLMNOPQ| ←one"
  expect client.terminal.y == 4 and not client.session.is_guessing()
}

test "no guess passes an arrow in a border, however and whenever each is drawn" {
  arrow = "^[3;21H{each("←", "^[32m→^[m", "^[4:3m←^[m", "^]8;;a\u{7}→^]8;;\u{7}", "←\u{fe0f}")}"
  bar = "^[{each(2, 4)};21H{each("│", "┃", "╬", "┬", "^[4:3m│^[m", "^(0x^(B")}"
  (first, second) = each((bar + arrow, ""), (arrow, bar), (bar, arrow))
  var session = Session(40, 6, 1), now = Moment.epoch()
  _ = session.receive("{full_screen}{first}^[3H$ ".replace("^", "\u{1b}"), now)
  _ = session.press("a", now)
  _ = session.receive("a{second}^[3;4H".replace("^", "\u{1b}"), now)
  _ = session.press("bcdefghijklmnopq", now)
  expect session.is_guessing()
  expect session.press("r", now).is_empty()
}

test "an arrow with no border above or below it is text" {
  var client = at_prompt("{full_screen}{each("", "^[3H", "^[6H", "^[2;3H│ │^[3H")}$ ")
  client.start_guessing("a")
  client.press("→b")
  client.wait_until(1000)
  client.receive("→b")
  expect client.press("^[D^[Dx") == "$ aX|→b" and client.session.is_guessing()
  expect client.terminal.rows[client.terminal.y].count(spot => spot.ink.underline) == 1
}

test "another pane that changes on my row is no surprise" {
  var client = above_status_line("{border}^[1;1Hlog 1^[1;22H$ ").after_echo("s")
  client.press("ab^[D")
  client.wait(200ms)
  expect client.receive("^[1;1Hlog 2^[1;25H") == "log 2               │$ sA|B"
  client.wait(300ms)
  expect client.receive("ab^[D") == "log 2               │$ sa|b"
  expect client.is_settled()
}

test "scrolling between side margins makes a new line only in that pane" {
  (scrolling, expected) = each(
    ("^[1;5r^[22;40s^[5;40H\n^[1;6r^[s^[5;22H$ ", "log 1               │$ lS|"),
    ("^[1;5r^[1;20s^[5;20H\n^[1;6r^[s^[5;25H", "                    │$ sl|"),
  )
  var client = above_status_line("^[?69h{border}^[5;1Hlog 1^[5;22H$ ").after_echo("s")
  client.press("\r")
  client.wait(500ms)
  client.receive(scrolling)
  client.wait(100ms)
  expect type_ls(edit client) == expected
  expect client.session.is_guessing() == expected.contains("S")
}

test "Ctrl-B and Ctrl-F stop the guessing on the full screen" {
  var client = above_status_line("^[1;1H$ ").after_echo("s")
  (keys, expected) = each(("u\u{2}n", "$ sU|"), ("u^[D\u{6}n", "$ s|U"))
  expect client.press(keys) == expected
  expect not client.session.is_guessing()
}

test "Ctrl-B is Left outside the full screen" {
  var client = at_prompt().after_echo("s")
  expect client.press("u\u{2}n") == "$ sN|U"
}

test "vim answers a space by moving the cursor, and Escape stops the guessing" {
  var client = above_status_line("^[1;1Hhello")
  client.press("x")
  client.wait(500ms)
  client.receive("x^[6;30H1,7^[1;7H")
  expect client.press(" y") == "hellox Y|"
  expect client.terminal.rows[0][6].ink.underline
  client.wait(500ms)
  expect client.receive("^[6;30H1,8^[1;8H") == "hellox Y|"
  expect not client.terminal.rows[0][6].ink.underline
  expect client.press("^dd") == "hellox Y|"
  expect not client.session.is_guessing()
}

test "a space that vim moved over is part of the text" {
  var client = above_status_line("^[1;1Hhi").after_echo("s")
  client.press("  a b")
  client.receive("^[2Ca^[Cb")
  expect client.press("{"^[D".repeat(5)}xyz") == "hisXYZ|  a b"
  expect client.press("\u{7f}^[C^[3~") == "hisXY |a b"
  expect client.wait(2s) == "his  a b|"
}

test "a prompt at the right edge isn't part of the text" {
  var client = above_status_line("^[1;8Hok^[1;1H$ ").after_echo("s")
  expect client.press("ab") == "$ sAB|  ok"
}

test "a read that ends away from my line withdraws the guesses, however alike the lines are" {
  var client = above_status_line("{border}^[1;22H$ s^[2;1H$ s^[1;1H$ ").after_echo("s")
  client.press("udo")
  client.receive(each("^[1;25H", "^[2;4H", "^[1;21H", "^[6;1Hbash 12:01"))
  expect client.session.deadline() is none and not client.session.is_guessing()
  client.receive("^[1;4Hudo")
  client.press("xy")
  expect client.receive("x").starts_with("$ sudoxY|")
}

test "what's printed elsewhere answers no key, and is no echo" {
  var client = above_status_line("{border}^[1;1H$ ")
  client.press("su")
  expect client.receive("^[1;22Hs^[1;3H") == "$ |                  │s"
  client.receive("s")
  expect client.receive("^[1;23Hu^[1;4H") == "$ sU|                │su"
}

test "a prompt that stalls is doubted, whatever is in the pane beside it" {
  var client = above_status_line("{border}^[1;1Hlog 1^[1;22HPass")
  client.press("wombat")
  expect client.receive("w") == "log 1               │Passw|"
}

test "a password isn't echoed by a status line or another pane that a read stops in" {
  var client = above_status_line("{border}^[3;1H{"─".repeat(20)}┤^[1;1H$ ").after_echo("s")
  client.press("\r")
  client.receive(each("", "\r\nPassword: "))
  client.receive(each("^[6;1Hbash 12:0", "^[2;22Hlog ", "^[4;1Hlog "))
  client.press("1234")
  client.receive("1")
  expect client.session.deadline() is none and not client.session.is_guessing()
}

test "a password isn't echoed by an earlier line, when a read stops while that's being repainted" {
  var client = above_status_line("^[1;1H$ ").after_echo("s")
  client.press("udo\r")
  client.receive("udo\r\nPassword: ")
  client.receive("^[?25l^[H^[K$ s")
  client.press("unicorn")
  expect client.receive("u") == "$ su|"
}

test "guessing starts in the pane that I switch to" {
  var client = above_status_line("{border}^[1;22H$ ^[1;1H$ ").after_echo("s")
  client.press("\r\u{2}o")
  client.receive("\r\n^[1;24H")
  expect type_ls(edit client) == "$ s                 │$ lS|"
}

test "a line that Enter ended gets guesses again after an echo on another" {
  var client = above_status_line("^[1;1Hit i").after_echo("s")
  client.press("\r")
  client.receive("\r\n")
  expect type_ls(edit client) == "lS|"
  client.press("^[A")
  client.receive("s^[1;6H")
  expect type_ls(edit client) == "it islS|"
}

test "a repaint that scrolls my pane makes a new line, and no other does" {
  (repaint, expected) = each(
    ("^[4;20H^[1K\r$ s^[5;20H^[1K\r$ ", "$ lS|"),
    ("^[4;1H{"$ s".pad_end(20)}^[5;1H{"$".pad_end(20)}^[5;3H", "$ lS|"),
    ("^[4;20H^[1K\rout^[5;20H^[1K\r$ s", "$ sl|"),
    ("^[2J{border}^[4;1Hout^[5;1H$ s", "$ sl|"),
    ("^[5;20H^[1K\r$ ", "$ l|"),
    ("^[4;22Hlog 1^[K^[5;22H^[K^[5;4H", "$ sl|"),
  )
  var client = above_status_line("{border}^[4;1Hout^[5;1H$ ").after_echo("s")
  client.press("\r")
  if each(true, false) {
    client.receive(repaint)
  } else {
    for character in repaint.chars { client.receive("{character}") }
  }

  expect type_ls(edit client).starts_with(expected)
}

test "a repaint makes a new line only if it takes in the start of the line above" {
  (above, expected, is_guessing) = each(("^[1;5H2", "$ l|", false), ("^[1;1Hout 2", "$ lS|", true))
  var client = at_prompt("{full_screen}out 1\r\n$ ").after_echo("a")
  client.press("\r")
  client.wait_until(1000)
  client.receive("{above}^[2;1H$ ^[K")
  client.wait_until(1100)
  expect type_ls(edit client) == expected and client.terminal.y == 1
  expect client.session.is_guessing() == is_guessing
}

test "a repaint may bring the answers to keys" {
  var client = above_status_line("^[4;1Hout^[5;1H$ ").after_echo("s")
  client.press("\u{7f}ab")
  expect client.receive("^[4;1Hout^[K\r\n$ a^[K") == "$ aB|"
}

test "entering or leaving the full screen withdraws the guesses until a new echo" {
  var client = above_status_line("^[1;1H$ ").after_echo("s")
  client.press("ab")
  client.receive(each("^[?1049l$ s", "^[?1049l^[?1049h^[H$ s"))
  expect client.session.deadline() is none and not client.session.is_guessing()
  expect type_ls(edit client) == "$ slS|"
}

test "after a resize, guessing waits for the redraw" {
  var client = above_status_line("^[1;1H$ ").after_echo("s")
  client.resize(each(50, 1001))
  client.resize(each(30, 1000))
  client.receive("^[1;4H")
  expect type_ls(edit client) == "$ sl|"
  client.receive("^[H$ sls^[K")
  client.press("xy")
  expect client.receive("x") == "$ slsxY|"
}

test "a resize and its redraw don't make a new line" {
  var client = above_status_line("^[1;1H$ ").after_echo("s")
  client.press("\r")
  client.resize(30)
  client.receive("^[H$ s^[K\r\n^[K^[1;4H")
  expect type_ls(edit client) == "$ sl|"
}

test "a window of more than 1,000 columns gets no guesses on the full screen" {
  (columns, expected, is_guessing) = each((1000, "$ aPT|", true), (1001, "$ a|", false))
  var client = Client(columns, 6)
  client.receive("{full_screen}$ ")
  client.type_and_echo("a")
  expect client.press("pt") == expected and client.session.is_guessing() == is_guessing
}
