// Whole sessions, made at random. Whenever no guess is left, Client checks that the screen is
// exactly what the server's output alone gives.

import random
import ./client { Client, ctrl_u, ctrl_y }

const keys: List<Text> = ["a", "b", "c", "d", "e", " ", "\u{7f}", "^[D", "^[D", "^[C", "^[3~"]

const noise: List<Text> = [
  "\r",
  "\n",
  "\r\n> ",
  "\u{8}",
  "\u{7}",
  "word ",
  "^[A",
  "^[3C",
  "^[2D",
  "^[H",
  "^[3H",
  "^[K",
  "^[J",
  "^[2J",
  "^[2X",
  "^[@",
  "^[P",
  "^[b",
  "^7",
  "^8",
  "^[0m",
  "^[0m",
  "^[1;31m",
  "^[4m",
  "^[44m",
  "^7^[4C^[35mok^8",
]

// A line editor on the far side of a slow link.
type Server { text: Text = "", cursor: Int = 0, in_transit: Text = "$ ", taken: Text = "" }

fn Server.answer(edit self, key: Str) {
  rest = copy @text[@cursor..]
  match key {
    "\r" => self = Server { in_transit: @in_transit + "\r\n$ ", taken: @taken }
    "\u{7f}" | "^[D" | client.ctrl_u if @cursor == 0 => @in_transit.add("\u{7}")
    "^[C" | "^[3~" if rest.is_empty() => @in_transit.add("\u{7}")
    "\u{7f}" => {
      @answer("^[D")
      @answer("^[3~")
    }
    "^[D" => {
      @cursor -= 1
      @in_transit.add("\u{8}")
    }
    "^[C" => {
      @cursor += 1
      @in_transit.add("^[C")
    }
    "^[3~" => {
      @text = @text[..@cursor] + rest[1..]
      @in_transit.add("^[P")
    }
    client.ctrl_u => {
      @in_transit.add("^[{@cursor}D^[{@cursor}P")
      self = Server { ..self, text: rest, cursor: 0, taken: @text[..@cursor] }
    }
    client.ctrl_y => @answer(@taken)
    else => {
      @text.insert(@cursor, key)
      @cursor += key.size
      @in_transit.add(key + rest + "\u{8}".repeat(rest.size))
    }
  }
}

fn Server.redraw(edit self) {
  @in_transit.add("\r^[J$ {@text}{"\u{8}".repeat(@text.size - @cursor)}")
}

fn Server.deliver(edit self, edit client: Client, limit: Int) {
  chunk = copy @in_transit.first_bytes(limit)
  client.receive(chunk)
  @in_transit = @in_transit[chunk.size..]
}

// Returns how many of its steps ended with a guess on the screen.
fn run_unruly_session(seed: u32, has_resizes: Bool = false, choices: [Text] = keys) -> Int {
  var rng = random.new(seed), server = Server {}, guessed = 0
  var client = Client(1 + rng.below(40))
  for _ in 0..200 {
    match rng.below(40) {
      0..=15 => {
        key = choices[rng.below(choices.size)]
        client.press(key)
        server.answer(key)
      }
      16 => {
        client.press("\r")
        server.answer("\r")
      }
      17 => client.wait(1500ms)

      // Noise stops the guessing, so most of it is saved for when there's a guess to disturb.
      18..=21 if client.session.is_guessing() or rng.below(8) == 0 => {
        server.in_transit.add(noise[rng.below(noise.size)])
      }
      22 if has_resizes and rng.below(4) == 0 => {
        // Narrowing the window through a guess can leave a trace, as README.md says.
        narrowest = if client.session.deadline() is none { 1 } else { client.bare.rows[0].size }
        client.resize(narrowest + rng.below(40))
        server.redraw()
      }
      23 if has_resizes and rng.below(4) == 0 => server.in_transit.add("^[?1049hfull^[?1049l")
      else => server.deliver(edit client, rng.below(8))
    }

    if client.terminal != client.bare { guessed += 1 }
  }

  client.wait(2s)
  expect client.terminal == client.bare
  guessed
}

test "guesses leave no trace, whatever the server does" (seed: u32) { _ = run_unruly_session(seed) }

test "sessions with an unruly server do have guesses" {
  var guessed = 0
  for seed in 0..110 { guessed += run_unruly_session(u32(seed)) }
  expect guessed > 1000
}

test "guesses leave no trace when the window is resized" {
  var guessed = 0
  for seed in 0..300 { guessed += run_unruly_session(u32(seed), has_resizes: true) }
  expect guessed > 1000
}

test "Ctrl-U and Ctrl-Y leave no trace, whatever the server does" {
  var guessed = 0
  for seed in 0..300 {
    guessed += run_unruly_session(u32(seed), choices: keys + [ctrl_u, ctrl_y])
  }

  expect guessed > 1000
}

// Types ahead of the server, with some passwords that it never echoes. Once it has caught up, this
// returns what Ctrl-Y adds to the line, and what the server would add.
fn take_back_at_random(seed: Int, choices: [Text], has_passwords: Bool) -> (Text, Text) {
  var rng = random.new(seed), client = Client(80), server = Server {}
  for _ in 0..20 {
    key = choices[rng.below(choices.size)]
    expect not client.press(key).contains("Z")
    server.answer(key)
    if has_passwords and key == "\r" {
      expect not client.press("{keys[rng.below(5)]}z{ctrl_u}\r").contains("Z")
      server.answer("\r")
    }

    server.deliver(edit client, rng.below(7))
  }

  client.press("\r")
  server.answer("\r")
  while not server.in_transit.is_empty() { server.deliver(edit client, rng.below(20)) }
  client.wait(3s)
  client.press("x")
  client.receive("x")
  expect client.session.is_guessing()
  (client.press(ctrl_y).trim_prefix("$ x").trim_suffix("|"), server.taken.upper_ascii())
}

test "Ctrl-Y shows what the server took back or nothing, and never a password" {
  has_passwords = each(true, false)
  choices = keys + [ctrl_u, ctrl_u, "\r"]
  for seed in 0..2000 {
    (shown, taken) = take_back_at_random(seed, choices, has_passwords)
    expect shown == taken or shown.is_empty()
  }
}

// An earlier Ctrl-Y may have added text that the library couldn't know. If an earlier key then
// erases just what I typed after it, that passes for the answer, as README.md says.
test "after an earlier Ctrl-Y, Ctrl-Y shows at worst the end of what the server took back" {
  has_passwords = each(true, false)
  choices = keys + [ctrl_u, ctrl_u, ctrl_y, "\r"]
  var partial = 0
  for seed in 0..2000 {
    (shown, taken) = take_back_at_random(seed, choices, has_passwords)
    expect taken.ends_with(shown)
    partial += Int(shown != taken and not shown.is_empty())
  }

  expect partial <= 1
}

// Right may accept a suggestion, and spaces alone can't be seen to be erased.
test "Ctrl-Y always shows text that I'd typed myself" {
  choices = keys.filter(key => key != "^[C") + [ctrl_u, ctrl_u, "\r"]
  for seed in 0..2000 {
    (shown, taken) = take_back_at_random(seed, choices, has_passwords: false)
    expect shown == taken or (shown.is_empty() and taken.is_blank())
  }
}

// The commands and the password are typed far ahead of the server, and begin alike. Only the
// password has a `z`. Returns whether anything was guessed.
fn type_password_early(seed: u32) -> Bool {
  var rng = random.new(seed), client = Client(), server = Server {}, has_guessed = false
  var typed = List<Text>()
  for _ in 0..3 {
    for _ in 0..rng.below(8) { typed.push(keys[rng.below(keys.size)]) }
    typed.push("\r")
  }

  password_start = typed.size
  for _ in 0..3 { typed.push(keys[rng.below(5)]) }
  typed.push("z")

  var answers = Deque<Text>()
  for step in 0..300 {
    if typed.get(step) is some(key) {
      expect not client.press(key).contains("Z")
      if step < password_start { server.answer(key) }
      answers.push_back(replace(edit server.in_transit, ""))
    }

    if answers.is_empty() { break }
    var chunk = ""
    while rng.below(5) < 2 and answers.pop_front() is some(answer) { chunk.add(answer) }
    expect not client.receive(chunk).contains("Z")
    has_guessed = has_guessed or client.terminal != client.bare
  }

  has_guessed
}

test "a password is never shown, however late the commands before it are echoed" {
  var sessions_with_guesses = 0
  for seed in 0..3000 { sessions_with_guesses += Int(type_password_early(u32(seed))) }
  expect sessions_with_guesses > 300
}

test "a password is never shown, whichever stage of an earlier command it begins like" {
  for seed in 0..3000 {
    var rng = random.new(seed), client = Client(), server = Server {}
    command = List.filled_by(16, _ => keys[rng.below(keys.size)])
    client.press("\r{command.join("")}\r")
    client.receive("\r\n")
    server.deliver(edit client, 2)

    for key in command.first_items(rng.below(17)) { server.answer(key) }
    client.press("{server.text[..server.cursor]}z")
    expect not client.receive(server.in_transit).contains("Z")
  }
}

test "with a well-behaved editor, the user sees the right line at once" (seed: u32) {
  var rng = random.new(seed), client = Client(60), server = Server {}
  server.deliver(edit client, 2)
  client.press("x")
  server.answer("x")
  server.deliver(edit client, 1)

  var answers = Deque<Text>()
  for _ in 0..50 {
    key = keys[rng.below(keys.size)]

    // A key that only rings the bell isn't guessed, and nor is one over spaces at the line's end.
    if key is "\u{7f}" | "^[D" and server.cursor == 0 { continue }
    if key is "^[C" | "^[3~" and server.text[server.cursor..].is_blank() { continue }

    server.answer(key)
    answers.push_back(replace(edit server.in_transit, ""))
    expected = "$ {server.text[..server.cursor]}|{server.text[server.cursor..].trim_end()}"
    expect client.press(key).lower_ascii() == expected
    while rng.below(5) < 2 and answers.pop_front() is some(answer) {
      expect client.receive(answer).lower_ascii() == expected
    }
  }
}
