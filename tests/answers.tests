// Line editors that answer every key as predicted, each in its own way, behind a link that groups
// the answers into reads at random.

import random
import ./client { Client, ctrl_u, ctrl_y, patience }

// There are few letters, so that what's printed for one key often looks like the next one's answer.
const keys: List<Text> = ["a", "b", " ", "\u{7f}", "^[D", "^[C", "^[3~"]

type Manner =
  | shifts      // It has the terminal move the rest of the line.
  | reprints    // It prints the rest of the line again, and erases with a space.
  | overwrites  // It prints the whole line over the old one.
  | clears      // It erases the whole line, and prints it again in color.
  | suggests    // It's only typed at the end, where it shows a suggestion.

type Editor { manner: Manner, text: Text = "x", cursor: Int = 1, taken: Text = "" }

// A key that only rings the bell isn't guessed, and nor is one over spaces at the line's end.
fn Editor.takes(self, key: Str) -> Bool {
  if @manner is :suggests and key.starts_with("^") { return false }
  match key {
    "\u{7f}" | "^[D" | client.ctrl_u => @cursor > 0
    client.ctrl_y => not @taken.is_empty() and @text.size + @taken.size < 20
    "^[C" | "^[3~" => not @text[@cursor..].is_blank()
    else => true
  }
}

fn Editor.answer(edit self, key: Str) -> Text {
  if key == ctrl_u or key == ctrl_y { return @move_text(key) }
  if keys[..3].has(key) { @text.insert(@cursor, key) }
  if key is "\u{7f}" | "^[D" { @cursor -= 1 } else if key != "^[3~" { @cursor += 1 }
  if key is "\u{7f}" | "^[3~" { @text = @text[..@cursor] + @text[@cursor + 1..] }

  @output(key, 1)
}

fn Editor.move_text(edit self, key: Str) -> Text {
  if key == ctrl_y {
    @text.insert(@cursor, @taken)
    @cursor += @taken.size
    return @output(@taken, @taken.size)
  }

  self = Editor { ..self, text: @text[@cursor..], cursor: 0, taken: @text[..@cursor] }
  @output("\u{7f}", @taken.size)
}

// `key` may be any text that was inserted, and `count` is how many characters came or went.
fn Editor.output(self, key: Str, count: Int) -> Text {
  left = "\u{8}".repeat(count)
  rest = @text[@cursor..]
  back = "\u{8}".repeat(rest.size)
  suggestion = "^[34m{["ab", "ba", "aa"][@text.size % 3]}^[0m^[K\u{8}\u{8}"
  match (@manner, key) {
    (:overwrites, _) => "\r$ {@text}^[K{back}"
    (:clears, _) => "\r^[K$ ^[32m{@text}^[0m\r^[{2 + @cursor}C"
    (_, "^[D") => "\u{8}"
    (:shifts, "^[C") => "^[C"
    (:shifts, "\u{7f}") => "{left}^[{count}P"
    (:shifts, "^[3~") => "^[P"
    (:shifts, _) => "^[{count}@{key}"
    (:reprints, "^[C") => @text[@cursor - 1..@cursor]
    (:reprints, "\u{7f}") => "{left}{rest}{" ".repeat(count)}{left}{back}"
    (:reprints, "^[3~") => "{rest} \u{8}{back}"
    (:reprints, _) => "{key}{rest}{back}"
    (:suggests, "\u{7f}") => "{left}{suggestion}"
    (:suggests, _) => "{key}{suggestion}"
  }
}

fn Editor.expect_shown(self, line: Str) {
  expected = "$ {@text[..@cursor]}|{@text[@cursor..].trim_end()}"
  shown = if @manner is :suggests { line.first_bytes(expected.size) } else { line }
  expect shown.lower_ascii() == expected
}

data Answer { output: Text, deadline: Moment }

fn edit_a_line(manner: Manner, seed: Int, choices: [Text] = keys) {
  var rng = random.new(seed), client = Client(60), editor = Editor { manner }
  client.receive("$ ")
  client.press("x")
  client.receive("x")

  var in_transit = Deque<Answer>()
  for _ in 0..50 {
    key = choices[rng.below(choices.size)]
    if editor.takes(key) {
      in_transit.push_back(Answer { output: editor.answer(key), deadline: client.now + patience })
      editor.expect_shown(client.press(key))
    }

    // Each answer comes in time, though some only just do.
    var output = ""
    while in_transit.first() is some(answer)
        and (answer.deadline <= client.now + 200ms or rng.below(5) < 2) {
      output.add(answer.output)
      in_transit.pop_front()
    }

    editor.expect_shown(client.receive(output))

    // No answered key has a deadline. If nothing is ever redrawn, every other key has one.
    oldest = in_transit.first()?.deadline
    if client.session.deadline() is some(deadline) {
      expect oldest is some(due) and due <= deadline
    }

    if manner is :shifts { expect client.session.deadline() == oldest }

    editor.expect_shown(client.wait(200ms))
    expect client.session.is_guessing()
  }
}

test "an answered key never expires or takes a guess away, however the answers are grouped" {
  manner = each(Manner.all)
  for seed in 0..500 { edit_a_line(manner, seed) }
}

test "an answered key never expires or takes a guess away among Ctrl-U and Ctrl-Y" {
  manner = each(Manner.all)
  for seed in 0..500 { edit_a_line(manner, seed, keys + ["a", ctrl_u, ctrl_y]) }
}
