import ./pictures { canvas, picture }
import ./screen { Screen }

const start = Moment.epoch()

fn Guesser.shown(self) -> Text? { @overlay.map(overlay => picture(overlay.guess)) }

// Returns a guesser after "abc" was typed and the "a" was echoed.
fn awaiting_bc() -> Guesser {
  var guesser = Guesser(canvas("$ |......"), 2s)
  for character in "abc".chars { guesser.press(:character(character), 0, 2, start) }
  expect guesser.shown() is none
  guesser.observe(canvas("$ a|....."), start)
  guesser
}

test "guesses are confirmed one at a time or together" {
  var guesser = awaiting_bc()
  if each(true, false) { guesser.observe(canvas("$ ab|...."), start) }
  expect guesser.shown() == "$ abc|..."
  guesser.observe(canvas("$ abc|..."), start)
  expect guesser.shown() is none and guesser.is_guessing()
}

test "a surprise withdraws the guesses and stops the guessing" {
  var guesser = awaiting_bc()
  guesser.observe(
    each(canvas("$ aB|...."), canvas("$ |a....."), canvas("$ ab|....", 1), none),
    start,
  )
  expect guesser.shown() is none and not guesser.is_guessing()
}

test "a suggestion after the cursor is no surprise" {
  var guesser = awaiting_bc()
  guesser.observe(canvas("$ abc|de."), start)
  expect guesser.is_guessing()
}

test "guesses last until the oldest one's deadline" {
  var guesser = awaiting_bc()
  guesser.press(:left, 0, 2, start + 1s)
  guesser.expire(start + 1999ms)
  expect guesser.shown() == "$ ab|c..."
  guesser.expire(start + 2s)
  expect guesser.shown() is none and not guesser.is_guessing()
}

test "a stuck key stops the guessing" {
  var guesser = awaiting_bc()
  for _ in 0..max_guesses {
    guesser.press(:left, 0, 2, start)
    guesser.press(:right, 0, 2, start)
  }

  expect guesser.guesses.size == max_guesses and not guesser.is_guessing()
}

test "answered keys that cancel out don't pile up, or count as a stuck key" {
  var guesser = awaiting_bc(), screen = Screen(8, 1)
  screen.feed("$ abc", _ => {})
  guesser.observe(canvas("$ abc|..."), start)
  for _ in 0..4 * max_guesses {
    guesser.press(:left, 0, 5, start)
    guesser.press(:right, 0, 5, start)
    screen.feed("\u{8}c", terminal => guesser.follow(terminal))
    guesser.observe(canvas("$ abc|..."), start)
    expect guesser.is_guessing() and guesser.deadline() is none
  }

  expect guesser.guesses.size <= 2 * max_guesses
}
