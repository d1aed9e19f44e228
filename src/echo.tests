import ./pictures { canvas }

// `<` stands for the Left key.
fn Watch.type_text(edit self, text: Str, line_id: u64 = 0) {
  for character in text.chars {
    @press(
      match character {
        '\r' => :enter
        '\t' => :other
        '<' => :left
        else => :character(character)
      },
      taken_back: [],
      line_id: line_id,
      column: 2,
    )
  }
}

fn echo_after(typed: Str, pictures: [Str]) -> Echo? {
  var watch = Watch(), echo: Echo? = none
  watch.type_text(typed)
  for at in 1..pictures.size {
    expect echo is none
    echo = watch.observe(canvas(pictures[at - 1]), canvas(pictures[at]))
  }

  echo
}

test "an echo says where the input starts, and what's still on its way" {
  expect echo_after("abc", ["$ |....", "$ ab|.."]) == Echo { start: 2, unanswered: ['c'] }
  expect echo_after("a", ["|....", "a|..."]) == Echo { start: 0, unanswered: [] }
}

test "a mask isn't an echo" {
  expect echo_after("**a", [": |....", ": *|...", ": **|..", ": ***|."]) is none
}

test "a prompt isn't an echo, even if it arrives a letter at a time" {
  expect echo_after("Pass1", ["|....", "P|...", "Pa|..", "Pas|."]) is none
  expect echo_after("secret", ["P|...", "Pas|."]) is none
  expect echo_after("dog", ["word|.", "word|."]) is none
}

test "an earlier key's echo isn't taken for a later one's" {
  expect echo_after("su\tsecret", ["$ |....", "$ s|..."]) is none
  expect echo_after("su\t secret", ["$ |....", "$ s|..."]) is none
  expect echo_after("s\tsee", ["$ |....", "$ s|...", "$ ss|..", "$ sse|."])?.start == 3
}

test "earlier keys are doubted both as they were typed and as they were edited" {
  expect echo_after("ud<<s\tsudden", ["$ |....", "$ sud|."]) is none
  expect echo_after("su<x\tsunny", ["$ |....", "$ su|.."]) is none
  expect echo_after("u<s\txy\tsunny", ["$ |....", "$ su|.."]) is none
  expect echo_after("u<s\tsoon", ["$ |....", "$ so|.."]) is not none
}

test "a line that did more than grow has no echo, then or later" {
  expect echo_after("abc", ["$ |....", "> a|...", "> ab|.."]) is none
  expect echo_after("abc", ["$ |....", "$|.....", "$a|...."]) is none
}

test "after Enter, only a character that was typed on a new line counts" {
  var watch = Watch()
  watch.type_text("\ra")
  expect watch.observe(canvas("$ |..."), canvas("$ a|..")) is none
  expect watch.observe(canvas("$ |...", 1), canvas("$ a|..", 1)) is none
  watch.type_text("b", 1)
  expect watch.observe(canvas("$ a|..", 1), canvas("$ ab|.", 1))?.start == 3
}

test "keys that may have been answered by a prompt stay hidden" {
  expect echo_after("abc", ["|....", "a|...", "abc|."]) is none
}

test "text on another line isn't an echo, however alike the lines are" {
  var watch = Watch()
  watch.type_text("ab")
  expect watch.observe(canvas("$ |..."), canvas("$ a|..", 1)) is none
}

test "output that adds nothing doesn't end the run" {
  expect echo_after("ab", ["|....", "|....", "ab|.."]) is not none
}

test "a wide character ends the run" { expect echo_after("a日b", ["$ |....", "$ a|..."]) is none }

test "after a long paste, the latest keys are still in doubt and few are kept" {
  var watch = Watch()
  watch.type_text("x".repeat(each(2046, 2047, 2048, 10_000)) + "s\tsecret")
  expect watch.doubtful.size < 4000
  expect watch.observe(canvas("$ |..."), canvas("$ s|..")) is none
  watch.type_text("x".repeat(10_000))
  expect watch.run.size + watch.doubtful.size < 4000
}
