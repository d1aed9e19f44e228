// Keeps the keys that the server hasn't answered yet, and checks them against what it sends.

import ./clipboard { Clipboard }
import ./echo { Watch }
import ./guess { Edit, Guess }
import ./keys { Key }
import ./line { Cell, Line }
import ./paint { Overlay }
import ./screen { Canvas, Terminal }
import ./trail { Trail }

// More unanswered keys than this are pasted text or a stuck key. Each is checked again whenever
// output arrives, so they have to be few.
const max_guesses = 256

pub type Guesser {
  patience: Duration,
  canvas: Canvas?,            // The server's line when it was last checked.
  input_start: Size? = none,  // It's known only while new keys are being guessed.
  guesses: List<Guess> = [],

  // This many of the oldest guesses cancel out, and count as answered, so they aren't shown and
  // don't expire. They're kept in case a redraw passed for their answers, which are still to come.
  kept: Size = 0,

  trail: Trail = Trail(),  // What output has done with the other guesses since `canvas`.
  pub readonly overlay: Overlay? = none,
  pub readonly watch: Watch,
  pub readonly clipboard: Clipboard = Clipboard(),
  last_activity: Moment? = none,
}
  claim @first_awaited() <= @guesses.size
  // There's an overlay just while a guess is unanswered.
  claim (@kept == @guesses.size) == (@overlay is none)
  // And it shows no characters but the server's and the guessed ones.
  claim if @overlay is some(overlay) {
    overlay.guess.adds_only(inserted(@guesses), overlay.canvas.line)
  }

pub fn Guesser.new(take canvas: Canvas?, patience: Duration) -> Guesser {
  Guesser { patience, canvas, watch: Watch() }
}

pub fn Guesser.is_guessing(self) -> Bool { @input_start is not none }

pub fn Guesser.deadline(self) -> Moment? { @awaited()?.deadline }

// The position of the oldest guess that the output has yet to answer.
fn Guesser.first_awaited(self) -> Int { @kept + @trail.passed }

fn Guesser.awaited(self) -> Guess? { @guesses.get(@first_awaited()) }

pub spec fn Guesser.is_silent(self) -> Bool {
  not @is_guessing() and @deadline() is none and @overlay is none
}

// Whether the guesses, and any that are made next, are laid over this line, with no trail since.
pub spec fn Guesser.is_based_on(self, canvas: Canvas?) -> Bool {
  (@is_silent() or @canvas == canvas)
    and @trail.passed == 0
    and if @overlay is some(overlay) { overlay.canvas == canvas }
}

// Whether the server has only answered the oldest of the earlier guesses, if any: it's on the same
// line, and what it has before the cursor is what those guesses predicted. One Ctrl-U or Ctrl-Y may
// count as two guesses, so that it's answered in part.
pub spec fn Guesser.follows_from(self, earlier: Guesser) -> Bool {
  @answers(earlier.guesses, earlier.kept, earlier.canvas) or any at: Int, distance: Int {
    @answers(split(earlier.guesses, at, distance), earlier.kept, earlier.canvas)
  }
}

spec fn Guesser.answers(self, guesses: [Guess], kept: Size, canvas: Canvas?) -> Bool {
  dropped = guesses.size - @guesses.size
  dropped >= 0
    and @guesses == guesses[dropped..]
    and canvas is some(before)
    and @canvas is some(after)
    and explains(guesses, kept, dropped + @kept, before, after)
}

// Whether the line begins as the oldest `count` guesses predict. The `kept` ones are in
// `before` already, so they're left out of what the later ones predict.
spec fn explains(guesses: [Guess], kept: Size, count: Int, before: Canvas, after: Canvas) -> Bool {
  first = if count < kept { 0 } else { kept }
  0 <= count <= guesses.size
    and after.line_id == before.line_id
    and predicted(before, guesses[first..count]) is some(expected)
    and expected.begins_like(after.line)
}

spec fn split(guesses: [Guess], at: Int, distance: Int) -> [Guess] {
  whole = guesses.get(at) else return guesses
  (done, rest) = whole.effect.split(distance) else return guesses
  guesses[..at]
    + [Guess { ..whole, effect: done }, Guess { ..whole, effect: rest }]
    + guesses[at + 1..]
}

pub spec fn Guesser.guessed(self) -> [Char] { inserted(@guesses) }

spec fn inserted(guesses: [Guess]) -> [Char] {
  claim every character: Char {
    result.count_of(character) == guesses.sum(guess => guess.effect.inserted().count_of(character))
  }

  last = guesses.last() else return []
  inserted(guesses[..guesses.size - 1]) + last.effect.inserted()
}

// How many of this character are guessed, or would be after an echo.
pub spec fn Guesser.held(self, character: Char) -> Int {
  @guesses.sum(guess => guess.effect.inserted().count_of(character)) + @watch.held(character)
}

spec fn predicted(canvas: Canvas, guesses: [Guess]) -> Line? {
  last = guesses.last() else return canvas.line
  (try predicted(canvas, guesses[..guesses.size - 1])).after(last.effect, canvas.pen, 0)
}

pub fn Guesser.press(edit self, key: Key, line_id: u64, column: Size?, now: Moment) {
  // Enter stops the guessing, and no key starts it or shows anything while it's stopped.
  claim if key is :enter or not old @is_guessing() {
    not @is_guessing() and @overlay == old @overlay
  }

  claim @watch.entered_line == if key is :enter { line_id } else { old @watch.entered_line }

  // Only this key is added to what may be shown, and not even that on the line that Enter ended.
  claim every character: Char {
    is_added =
      key == :character(character) and (old @is_guessing() or @watch.entered_line != line_id)
    brought_back = if key is :ctrl_y and old @is_guessing() {
      (old @clipboard.text).count_of(character)
    } else {
      0
    }

    @held(character) <= old @held(character) + Int(is_added) + brought_back
  }

  claim if key is :enter {
    @guesses == old @guesses and every character: Char { @watch.held(character) == 0 }
  }

  // Keys that aren't shown give Ctrl-Y no text.
  claim if not old @is_guessing() {
    @clipboard.text.is_empty() or @clipboard.text == old @clipboard.text
  }

  // More typing doesn't put off the deadline.
  claim if @guesses.size == old @guesses.size {
    @deadline() == old @deadline()
  } else {
    @deadline() == (old @deadline() else (now + @patience))
  }

  if @last_activity is some(last) and now - last > @patience { @watch.note_pause(line_id) }
  @last_activity = now

  erasable = if key is :ctrl_u { copy @erasable() } else { [] }
  is_guessed = @add(key, now)
  if key is :ctrl_u {
    @clipboard.cut(if is_guessed { erasable } else { [] }, @canvas, @watch.entered_line)
  } else {
    @clipboard.press(key, line_id)
  }

  if not is_guessed { @pass_over(key, line_id, column) }
}

// Stops the guessing at this key. The guesses that were made before it still stand.
fn Guesser.pass_over(edit self, key: Key, line_id: u64, column: Size?) {
  @input_start = none
  @watch.press(key, @clipboard.text, line_id, column)
}

// Returns what's shown before the cursor, back to the echo that started the guessing.
fn Guesser.erasable(self) -> [Cell] {
  input_start = @input_start else return []
  canvas = @canvas else return []
  shown = if @overlay is some(overlay) { overlay.guess } else { canvas.line }
  if input_start < shown.cursor { shown.cells[input_start..shown.cursor] } else { [] }
}

fn Guesser.effect_of(self, key: Key) -> Edit? {
  match key {
    :character(character) => :insert([character])
    :backspace => :erase(1)
    :delete => :delete
    :left => :left
    :right => :right
    :ctrl_u => :erase(@erasable().size)
    :ctrl_y => :insert(@clipboard.text)
    :other_cut | :enter | :other => none
  }
}

// Guesses the key, or returns false if its effect can't be predicted.
fn Guesser.add(edit self, key: Key, now: Moment) -> Bool {
  input_start = @input_start else return false
  canvas = @canvas else return false
  if @guesses.size - @kept >= max_guesses { return false }

  effect = @effect_of(key) else return false
  var shown = @overlay.take() else Overlay(canvas)
  is_guessed = shown.apply(effect, input_start)
  if is_guessed {
    @guesses.push(Guess { key, effect, deadline: now + @patience })
  }

  if @kept < @guesses.size { @overlay = shown }
  is_guessed
}

// Records that the server is still sending, so earlier keys may yet be echoed.
pub fn Guesser.note_output(edit self, now: Moment) { @last_activity = now }

// Takes the terminal as it is in the middle of some output.
pub fn Guesser.follow(edit self, terminal: Terminal) {
  @clipboard.follow(terminal)
  if @awaited() is some(guess) and @canvas is some(start) { @trail.follow(guess, start, terminal) }
}

// Takes the server's line as it is after some output.
pub fn Guesser.observe(edit self, canvas: Canvas?, now: Moment) {
  // Guesses are only ever drawn over the line as it is now.
  claim @is_based_on(canvas)

  // A surprise drops the guesses, and stops the guessing.
  claim if not old @is_silent() { @is_silent() or @follows_from(old self) }

  // Output adds nothing to what may be shown.
  claim every character: Char { @held(character) <= old @held(character) }
  claim @watch.entered_line == old @watch.entered_line

  @clipboard.observe(canvas)
  previous = replace(edit @canvas, canvas)
  after = canvas else return @withdraw()
  before = previous else return @withdraw()

  if not @is_guessing() and @overlay is none { return @look_for_echo(before, after, now) }

  @split_awaited(before, after, now)
  if @confirm(before, after, now) { @confirm_ctrl_u(after) } else { @withdraw() }
}

// Starts the guessing if the change in the line is an echo.
fn Guesser.look_for_echo(edit self, before: Canvas, after: Canvas, now: Moment) {
  claim every character: Char { @held(character) <= old @held(character) }

  // Any guesses that are left count as answered, but their echoes may still come.
  @drop_guesses()
  echo = @watch.observe(before, after) else return
  @input_start = echo.start
  @clipboard.note_echo()
  for at, character in echo.unanswered {
    invariant every other: Char { @held(other) <= echo.unanswered[..at].count_of(other) }

    key = Key.character(character)
    if not @add(key, now) { @pass_over(key, after.line_id, after.line.cursor) }
  }
}

// Tells the clipboard if every Ctrl-U that was guessed has come true.
fn Guesser.confirm_ctrl_u(edit self, after: Canvas) {
  if @guesses[@kept..].any(guess => guess.key is :ctrl_u) { return }
  @clipboard.note_confirmed(after.line.cursor)
}

// If the output ended partway through the answer to Ctrl-U or Ctrl-Y, this makes a guess of the
// part that has come, so that it can be confirmed.
fn Guesser.split_awaited(edit self, before: Canvas, after: Canvas, now: Moment) {
  Guess { key, effect, deadline } = @awaited() else return
  distance = @trail.progress(effect, before, after.line) else return

  // The answer to an earlier key may have passed the cursor over the next one's place, and come
  // back.
  if not @explanations(before, after, now).is_empty() { return }
  (done, rest) = effect.split(distance) else return
  at = @first_awaited()
  @guesses[at].effect = rest
  @guesses.insert(at, Guess { key, effect: done, deadline })
}

// Drops the guesses that came true, and lays the rest over the new line. Returns false if the
// server did something else.
fn Guesser.confirm(edit self, before: Canvas, after: Canvas, now: Moment) -> Bool {
  counts = @explanations(before, after, now)
  answered = @count_answered(counts) else return false
  overlay = laid_over(after, @guesses[answered..]) else return false
  settled = @count_settled(counts, answered, after.line)

  @guesses.remove_range(0, settled)
  @kept = answered - settled
  @trail = Trail()
  @overlay = if @kept == @guesses.size { none } else { overlay }
  true
}

// Chooses among the numbers of guesses that would explain the line. It's the first that takes in
// all that the trail has passed, or else the nearest.
fn Guesser.count_answered(self, counts: [Int]) -> Int? {
  claim if result is some(count) { counts.has(count) }

  counts.first_where(count => count >= @first_awaited()) else counts.last()
}

// Returns how many of the answered guesses can go. If fewer would explain the line too, a redraw
// may have passed for the others' answers, unless the trail is sure that it didn't.
fn Guesser.count_settled(self, counts: [Int], answered: Int, end: Line) -> Int {
  claim result <= answered and (result == answered or counts.has(result))

  // A trail can't be sure of any if it began after some that were kept.
  sure = if @kept == 0 { @trail.count_sure(end) } else { 0 }
  counts.first_where(count => sure <= count <= answered) else answered
}

// Returns none if one of the guesses can't be made on this line.
fn laid_over(canvas: Canvas, guesses: [Guess]) -> Overlay? {
  claim if result is some(overlay) {
    overlay.canvas == canvas and overlay.guess.adds_only(inserted(guesses), canvas.line)
  }

  var overlay = Overlay(canvas)
  for at, guess in guesses {
    invariant overlay.canvas == canvas

    // It shows nothing new but what the guesses so far have inserted.
    invariant overlay.guess.adds_only(inserted(guesses[..at]), canvas.line)

    if not overlay.apply(guess.effect, 0) { return none }
  }

  overlay
}

// Returns each number of guesses that would explain the change, in order, up to the first that
// covers the trail. If none explain the whole line, the part before the cursor will do, since
// shells put suggestions and clocks after it.
fn Guesser.explanations(self, before: Canvas, after: Canvas, now: Moment) -> List<Int> {
  claim every count in result { explains(@guesses, @kept, count, before, after) }

  if after.line_id != before.line_id { return [] }

  first_awaited = @first_awaited()

  // Answered guesses are only kept until their deadlines, and only so many of them.
  overdue = @guesses[..@kept].count(guess => now >= guess.deadline)
  fewest = max(overdue, @kept - max_guesses)

  var expected: Line? = before.line, wholly = List<Int>(), partly = List<Int>()
  for count in 0..@guesses.size + 1 {
    invariant expected == predicted(before, @guesses[if count <= @kept { 0 } else { @kept }..count])
    invariant every fit in partly { explains(@guesses, @kept, fit, before, after) }

    if count == @kept { expected = before.line }
    if count >= fewest
        and expected is some(answer)
        and line.read_alike(answer.before_cursor(), after.line.before_cursor()) {
      prove answer.begins_like(after.line)
      if line.read_alike(answer.cells, after.line.cells) {
        wholly.push(count)
        if count >= first_awaited { break }
      }

      partly.push(count)
    }

    guess = @guesses.get(count) else break
    expected = expected?.after(guess.effect, before.pen, 0)
  }

  // The Delete key changes nothing before the cursor, so there'd be no telling if it was answered.
  awaits_delete = any at, guess in @guesses { at >= first_awaited and guess.key is :delete }
  if awaits_delete or not wholly.is_empty() { wholly } else { partly }
}

pub fn Guesser.expire(edit self, now: Moment) {
  if @deadline() is some(deadline) and now >= deadline { @withdraw() }
}

// Drops every guess, and stops guessing until the next echo.
pub fn Guesser.withdraw(edit self) {
  @drop_guesses()
  @watch.restart()
  @clipboard.note_withdrawn()
  @input_start = none
}

fn Guesser.drop_guesses(edit self) {
  @watch.doubt(@guesses)
  @guesses.clear()
  @kept = 0
  @trail = Trail()
  @overlay = none
}
