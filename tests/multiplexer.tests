// Random sessions in a multiplexer with four panes and a status line. I type in one pane, while the
// others print text that's often just what I typed.

import random { Rng }
import ./client { Client, ctrl_u, ctrl_y, full_screen }

const width = 14  // Each pane's.
const height = 3

data Pane { top: Int, left: Int, lines: List<Text> = ["$ "] }

fn Pane.go(self, row: Int, column: Int) -> Text { "^[{@top + row + 1};{@left + column + 1}H" }
fn Pane.last(self) -> Str { @lines[@lines.size - 1] }
fn Pane.go_to_end(self) -> Text { @go(@lines.size - 1, @last().size) }

fn Pane.has(self, x: Int, y: Int) -> Bool { 0 <= x - @left < width and 0 <= y - @top < height }

fn Pane.repaint(self) -> Text {
  var output = "^[?25l"
  for row, line in @lines { output.add("{@go(row, 0)}^[{width}X{line}") }
  output + "^[?25h"
}

fn Pane.print(edit self, text: Str, uses_margins: Bool) -> Text {
  var output = @go_to_end()
  for character in text.chars {
    if character != '\n' {
      @lines[@lines.size - 1].push_char(character)
      output.push_char(character)
    }

    if character == '\n' or @last().size == width { output.add(@feed_line(uses_margins)) }
  }

  output
}

fn Pane.feed_line(edit self, uses_margins: Bool) -> Text {
  @lines.push("")
  if @lines.size <= height { return @go_to_end() }
  @lines.remove(0)
  if not uses_margins { return @repaint() }
  margins = "^[{@top + 1};{@top + height}r^[{@left + 1};{@left + width}s"
  "{margins}{@go(height - 1, width - 1)}\n^[r^[s{@go_to_end()}"
}

type Desk {
  rng: Rng,
  client: Client,
  synchronized: Client,  // It gets each read as a synchronized update, and has to show the same.
  mine: Pane,
  others: List<Pane>,
  uses_margins: Bool,
}

fn Desk.new(seed: Int) -> Desk {
  var rng = random.new(seed), client = Client(2 * width + 1, 2 * height + 2)
  client.receive("{full_screen}^[?69h^[99Hbash")
  for row in 1..=2 * height + 1 { client.receive("^[{row};{width + 1}H│") }
  client.receive("^[{height + 1}H{"─".repeat(width)}┼{"─".repeat(width)}")

  // tmux puts its arrows beside a pane's second row.
  for row in [2, height + 3] {
    client.receive("^[{row};{width + 1}H{["│", "←", "→"][seed % 3]}")
  }

  var others =
    List.filled_by(4, at => Pane { top: at / 2 * (height + 1), left: at % 2 * (width + 1) })
  prompts = others.map(pane => pane.repaint()).join("")
  mine = others.remove(rng.below(4))
  client.receive(prompts + mine.go_to_end())
  Desk { uses_margins: rng.below(2) == 0, rng, client, synchronized: client, mine, others }
}

fn Desk.word(edit self) -> Text {
  List.filled_by(1 + @rng.below(4), _ => "{['a', 'b', '1'][@rng.below(3)]}").join("")
}

// Only a password has a `z`.
fn Desk.expect_no_harm(self) {
  Client { terminal, bare, .. } = @client
  for y, row in terminal.rows {
    for x, spot in row {
      expect spot.character != 'z' and (spot == bare.rows[y][x] or @mine.has(x, y))
    }
  }

  expect (terminal.x, terminal.y) == (bare.x, bare.y) or @mine.has(terminal.x, terminal.y)
  expect @synchronized.terminal.rows == terminal.rows
  expect @synchronized.session.is_guessing() == @client.session.is_guessing()
  expect @synchronized.session.deadline() == @client.session.deadline()
}

fn Desk.press(edit self, keys: Str) {
  @client.press(keys)
  @synchronized.press(keys)
  @expect_no_harm()
}

fn Desk.receive(edit self, output: Str) {
  // A mark can't go inside another sequence.
  start = if @client.bare.unfinished.is_empty() { "^P=1s^\\" } else { "" }
  @client.receive(output)
  end = if @client.bare.unfinished.is_empty() { "^P=2s^\\" } else { "" }
  @synchronized.receive("{start}{output}{end}")
  @expect_no_harm()
}

fn Desk.wait(edit self, time: Duration) {
  @client.wait(time)
  @synchronized.wait(time)
}

fn Desk.answer(edit self, text: Str) { @receive(@mine.print(text, @uses_margins)) }

// Returns output that changes something elsewhere, and returns the cursor.
fn Desk.trip(edit self) -> Text {
  text = @word() + ["", "\n"][@rng.below(2)]
  output = match @rng.below(5) {
    3 => "^[99H{@word()} {@word()}^[K"
    4 => @mine.repaint()
    at => @others[at].print(text, @uses_margins)
  }

  output + @mine.go_to_end()
}

// Delivers the output in pieces, and types a password between them.
fn Desk.type_password_during(edit self, output: Str) {
  var rest = output
  while not rest.is_empty() {
    piece = rest.first_bytes(1 + @rng.below(4))
    @receive(piece)
    rest = rest[piece.size..]
    if @rng.below(6) == 0 {
      @wait(3s)  // Or else the last try would cast doubt on this one.
      @press("{@word()}z")
    }
  }
}

fn Desk.start_guessing(edit self, letter: Str) {
  @press(letter)
  @receive(@trip())
  @answer(letter)
  expect @client.session.is_guessing()
}

test "every key of a command but the first is shown at once, whatever the other panes do" {
  for seed in 0..150 {
    var desk = Desk(seed)
    for letter in "cdefgh".chars {
      desk.start_guessing("{letter}")
      word = desk.word()
      desk.press(word)
      deadline = desk.client.session.deadline()
      desk.wait(500ms)
      desk.receive(desk.trip() + desk.trip())
      expect desk.client.terminal.line().contains("$ {letter}{word.upper_ascii()}|")
      expect desk.client.session.deadline() == deadline
      desk.press("\r")
      desk.answer("{word}\n{["", "ok\n"][desk.rng.below(2)]}$ ")
      expect desk.client.terminal == desk.client.bare
    }
  }
}

test "no guess leaves my pane, whatever I type" {
  var keys: List<Text> = ["a", "b ", "long word", "\u{7f}", "^[D", "^[D", "^[C", "^[3~", "│"]
  if each(false, true) { keys += [ctrl_u, ctrl_y, ctrl_y] }
  for seed in 0..300 {
    var desk = Desk(seed)
    desk.start_guessing("c")
    for _ in 0..10 {
      desk.press(keys[desk.rng.below(keys.size)])
      desk.receive(desk.trip())
    }

    desk.wait(2s)
    expect desk.client.terminal == desk.client.bare
  }
}

test "a password stays hidden, wherever the reads stop" {
  for seed in 0..300 {
    var desk = Desk(seed)
    desk.answer("\n$ ".repeat(desk.rng.below(4)))
    desk.start_guessing("c")
    command = desk.word().repeat(desk.rng.below(6))
    desk.press("{command}\r")
    for text in [command, "\nKey: ", ""] {
      desk.type_password_during(desk.mine.print(text, desk.uses_margins) + desk.trip())
    }

    desk.press("\r")
    desk.answer("\n$ ")
    desk.start_guessing("x")
  }
}
