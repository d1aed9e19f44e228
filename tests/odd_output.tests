// Output that terminals treat differently. It may cost guesses only while that still shows.

import ../foretype { Client, full_screen }

const clear = "^[H^[2J"
const scroll = "\r\n".repeat(12)

test "guessing is back once odd output has been cleared or scrolled past" {
  odd = each("^[4:3mx^[4:0m", "^[38:5:1mx^[39m")
  var client = Client(40, 6)
  client.receive("{each("", full_screen)}{odd}\r\n$ ")
  client.wait_until(500)
  client.receive("{each(clear, scroll)}$ ")
  client.expect_line_guessed()
}
