// Output that terminals treat differently. It may cost guesses only while that still shows.

import random
import ./client { Client, at_prompt, full_screen }

const clear = "^[H^[2J"
const scroll = "\r\n".repeat(12)

fn Client.ignore_extras(edit self) {
  @terminal.obeys_extras = false
  @bare.obeys_extras = false
}

test "guessing is back once odd output has been cleared or scrolled past" {
  odd = each("itâ\u{80}\u{99}s", "^[4:3mx^[4:0m", "^[38:5:1mx^[39m", "a\u{e}b")
  var client = at_prompt("{each("", full_screen)}{odd}\r\n$ ")
  client.wait_until(500)
  client.receive("{each(clear, scroll)}$ ")
  client.expect_line_guessed()
}

test "after a doubly encoded ”, clearing brings the guessing back, and scrolling alone doesn't" {
  (ending, expected, is_guessing) = each((scroll, "$ a|", false), (clear, "$ aPT|", true))
  var client = Client(40, 6)
  client.ignore_extras()
  client.receive("â\u{80}\u{9d}\r\n")
  client.receive("{ending}$ ")
  client.type_and_echo("a")
  expect client.press("pt") == expected and client.session.is_guessing() == is_guessing
}

// Sends random output to a terminal that obeys all of it, and one that doesn't. Spaces separate the
// pieces. The next line has to be guessed just if both show its echo, and in the same style. Client
// checks that the guesses leave no trace in either.
fn expect_guesses_just_when_terminals_agree(output: Str) {
  pieces = output.split(' ').list()
  var agreed = 0
  for seed in 0..200 {
    var rng = random.new(seed), clients = [Client(40, 6), Client(40, 6)]
    clients[1].ignore_extras()
    for letter in "cdefghijkl".chars {
      odd = List.filled_by(rng.below(6), _ => "{pieces[rng.below(pieces.size)]}").join("")
      ending = [clear, scroll][rng.below(2)]
      for edit client in clients {
        client.receive("{odd}{ending}$ ")
        client.wait(3s)
        client.press("{letter}b")
        client.receive("{letter}")
      }

      echoes = clients.map(client => client.bare.rows[client.bare.y][2])
      do_agree = echoes[0] == echoes[1] and echoes[0].character == letter
      agreed += Int(do_agree)
      for edit client in clients {
        expect client.terminal.line().ends_with("B|") == do_agree
        client.wait(3s)
      }
    }
  }

  expect 200 < agreed < 1800
}

test "a style costs guesses just until it's turned off" {
  on = "^[4m ^[1;31m ^[4:3m ^[1;4:3m ^[38:5:1m ^[48:2::1:2:3m ^[4:3;58:2:1:2:3m ^[53m ^[0;4:3m"
  off = "^[m ^[4:3;0m ^[24m ^[4:0m ^[39m ^[49m ^[59m ^[55m ^[4:0;59m ^[39;49m"
  expect_guesses_just_when_terminals_agree("x {on} {off} ^7^[m^8 ^[?1049h^[m^[?1049l")
}

test "0x0E costs guesses just while it selects another character set" {
  expect_guesses_just_when_terminals_agree("x \u{e} \u{e} \u{f} ^)0 ^-A ^)B ^)B ^[31m ^[m")
}

test "text that's encoded twice costs guesses just while it may hide or color what follows" {
  text = "’ ‘ “ ” — … é Å ß č ^[m ^[m Û35m".bytes.map(byte => "{Char(byte)}").join("")
  expect_guesses_just_when_terminals_agree(text)
}

test "no character from U+0080 to U+009F outlasts a cleared screen, unless it may set a style" {
  control = Char(u8(each(0x80..=0x9F)))
  var client = at_prompt("{each("", full_screen)}{control}35m{clear}$ ")
  client.press("ab")
  expect client.receive("a") == if control == '\u{9b}' { "$ a|" } else { "$ aB|" }
}
