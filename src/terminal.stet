// Reads each event of the output, as a change to the settings or an Action on the cells.

part of screen

// Which of its two screens the terminal is showing.
type Showing =
  | main
  | full(FullScreen)  // It has my line, and the Terminal's row doesn't.
  | too_large         // The full screen, in a window that's too large to follow.
  | either            // Only some terminals leave the full screen when they're reset.

// What a terminal saves along with its cursor.
type Saved { pen: Pen? = none, charsets: Charsets = Charsets(), has_origin_mode: Bool = false }

type MainScreen { row: Row, pen: Pen?, charsets: Charsets }

pub type Terminal {
  row: Row,
  showing: Showing = :main,
  settings: Settings = Settings {},
  saved: Saved = Saved {},
  main_screen: MainScreen? = none,  // It's kept while a full-screen program runs.
  follows_character: Bool = false,
}

fn Terminal.is_full_screen(self) -> Bool { @showing is :full(_) | :too_large }

pub fn Terminal.line_id(self) -> u64 {
  if @showing is :full(full) { full.line_id() } else { @row.line_id }
}

// These two give my line, and the cursor's column if it's on it.
pub fn Terminal.cells(self) -> [Cell]? {
  if @showing is :full(full) { full.cells() } else { @row.cells }
}

pub fn Terminal.cursor(self) -> Int? {
  if @showing is :full(full) { full.column() } else { @row.cursor() }
}

// If not, nothing is guessed, and what's printed is unknown.
fn Terminal.has_usual_modes(self) -> Bool {
  @settings.charsets.is_usual()
    and @showing is not :too_large
    and @settings.modes.all(mode => mode is :side_margins and @showing is :full(_))
}

spec fn Terminal.has_size(self, size: (Int, Int)) -> Bool {
  @row.size() == size
    and (if @main_screen is some(main) { main.row.size() == size })
    and if @showing is :full(full) { full.size() == size }
}

// The row follows the full screen's output too. It gives out the ids of new lines there, and takes
// over if a resize makes the window too large.
inline fn Terminal.act(edit self, action: Action) {
  @row.follow(action, @settings)
  if edit @showing is :full(full) { full.follow(action, @settings) }
}

// ---- Reading the output ----

// It's inline because it runs for every character.
inline fn Terminal.apply(edit self, event: Event) {
  claim if (old self).has_size(old @row.size()) { @has_size(old @row.size()) }

  if event is not :character(_) | :invalid_character | :control(_) { @end_string() }
  match event {
    :character(character) => @print(character)
    :invalid_character => @act(:scribble(4))  // A terminal may show a mark for each of its bytes.
    :control(byte) if byte is 0x0E | 0x0F => @settings.charsets.shift(is_out: byte == 0x0E)
    :control(byte) => @act(:control(byte))
    :escape(intermediate, command) => @escape(intermediate, command)
    :sequence(sequence) => @sequence(sequence)
    :style(codes) => @settings.pen = style.after_codes(@settings.pen, codes)
    :link(is_open) => @settings.set(:hyperlink, is_open)
    :inert_string => {}
    :picture => @act(:forget)
    :unreadable_style => @settings.pen = none
    :unreadable_shifted_set => {
      @settings.charsets.choose_shifted(is_usual: false)
      @forget_cells_and_pen()
    }
    :unreadable => @forget_cells_and_pen()
  }

  @follows_character = event is :character(_)
}

fn Terminal.forget_cells_and_pen(edit self) {
  @act(:forget)
  @settings.pen = none
}

fn Terminal.print(edit self, character: Char) {
  if character is '\u{80}'..='\u{9f}' { return @doubtful_control(character) }

  if @settings.has(:insert) { @act(:make_room) }
  width = if character <= '~' { 1 } else { line.width(character) else return @act(:scribble(2)) }
  cell: Cell = if @has_usual_modes()
      and @settings.style() is some(pen)
      and Narrow.of(character) is some(narrow) {
    :glyph(narrow, pen)
  } else {
    :unknown
  }

  @act(:print(character, cell, width))
}

// Only some terminals take U+0080 to U+009F as controls. Others drop them, or show a mark.
fn Terminal.doubtful_control(edit self, character: Char) {
  @act(:scribble(2))
  match character {
    // These move the cursor, or change the text that's next.
    '\u{84}' | '\u{85}' | '\u{8d}'..='\u{8f}' | '\u{96}' => @act(:forget)
    '\u{88}' => @settings.has_usual_tabs = false
    '\u{90}' | '\u{98}' | '\u{9d}'..='\u{9f}' => @settings.set(:open_string, true)
    '\u{9c}' => @end_string()
    '\u{9b}' => @forget_cells_and_pen()  // This may begin any sequence that `ESC [` does.
    else => {}
  }
}

fn Terminal.end_string(edit self) {
  if not @settings.has(:open_string) { return }
  @settings.set(:open_string, false)
  @act(:end_string)
}

fn Terminal.escape(edit self, intermediate: u8?, command: u8) {
  match (intermediate, command) {
    (none, '7') => @save_cursor()
    (none, '8') => @restore_cursor()
    (none, 'H') => @settings.has_usual_tabs = false
    (none, 'c') => @reset()
    (some('('), _) => @settings.charsets.choose_main(is_usual: command == 'B')
    (some(')'), _) => @settings.charsets.choose_shifted(is_usual: command == 'B')
    (some('-'), _) => @settings.charsets.choose_shifted(is_usual: false)
    (none, '=' | '>' | '\\') => {}  // The keypad's modes, and the end of a string.
    (none, _) => @act(:escape(command))
    else => @act(:forget)
  }
}

fn Terminal.sequence(edit self, sequence: Sequence) {
  claim if (old self).has_size(old @row.size()) { @has_size(old @row.size()) }

  Sequence { marker, numbers, intermediate, command } = sequence
  match (marker, intermediate, command) {
    (none | some('?'), none, 'h' | 'l') => {
      for number in numbers { @switch(marker, number, is_on: command == 'h') }
    }
    (none, none, _) => @command(command, numbers.get(0) else 0, numbers.get(1) else 0)

    // Only some terminals obey a soft reset.
    (none, some('!'), 'p') => {
      if @settings.pen != Pen() { @settings.pen = none }
      @forget_saved_cursor()
      @act(:doubt_margins)
    }
    (none, some('#'), '}' | 'q') => @settings.pen = none  // This takes a style off xterm's stack.

    // The keyboard's settings, queries, and the cursor's shape.
    (some('<'..='>'), none, _) | (some('?'), none, 'c' | 'm' | 'n' | 'u') => {}
    (_, some('$'), 'p') | (none, some(' '), 'q') => {}
    (none, some('%'), 'm') => {}  // vim sends this to see it ignored.
    else => @act(:forget)
  }
}

fn Terminal.command(edit self, command: u8, first: u16, second: u16) {
  claim if (old self).has_size(old @row.size()) { @has_size(old @row.size()) }

  if command == 'r' {
    @settings.has_margins = first > 1 or 0 < second < @row.height
  }

  match command {
    'g' => @settings.has_usual_tabs = false
    's' if @settings.has(:side_margins) => @set_side_margins(first, second)

    // If it looks like side margins, only some terminals save the cursor.
    's' if (first, second) != (0, 0) => @forget_saved_cursor()
    's' => @save_cursor()
    'u' => @restore_cursor()
    'c' | 'n' | 't' => {}  // Queries and window operations.
    else => @act(:command(command, first, second))
  }
}

fn Terminal.switch(edit self, marker: u8?, number: u16, is_on: Bool) {
  claim if (old self).has_size(old @row.size()) { @has_size(old @row.size()) }

  match (marker, number) {
    (none, 4) => @settings.set(:insert, is_on)
    (none, 20) => {
      // The cursor isn't followed rightly while this is on.
      if is_on or @settings.has(:automatic_return) { @act(:forget) }
      @settings.set(:automatic_return, is_on)
    }
    (some(_), 6) => {
      // This sends the cursor home, even if the mode stays as it was.
      @settings.set(:origin, is_on)
      @act(:forget)
    }
    (some(_), 7) => @settings.wraps = is_on
    (some(_), 25) => @settings.is_cursor_hidden = not is_on
    (some(_), 69) => @allow_side_margins(is_on)
    (some(_), 47 | 1047) => {
      // This may change screens even after a reset, and lets the main one be written on.
      @row.forget()
      @main_screen = none
      @showing = if is_on { @full_screen_of(grid.lost) } else { :main }
    }
    (some(_), 1049) => if is_on { @enter_full_screen() } else { @leave_full_screen() }
    (some(_), 3) => @act(:forget)  // This may clear the screen.
    (some(_), 1048) => {
      // This may save or restore the cursor.
      @forget_cells_and_pen()
      @forget_saved_cursor()
      @settings.charsets.restore(Charsets())
    }
    else => {}
  }
}

// ---- Side margins, which only a FullScreen follows ----

fn Terminal.allow_side_margins(edit self, is_on: Bool) {
  if is_on or @settings.has(:side_margins) { @row.forget() }
  @settings.set(:side_margins, is_on)
  if is_on { return }

  @settings.has_side_margins = false
  @act(:remove_side_margins)
}

fn Terminal.set_side_margins(edit self, first: u16, last: u16) {
  @settings.has_side_margins = first > 1 or 0 < last < @row.cells.size

  // Elsewhere the terminal isn't relied on to obey them, and one that doesn't may save the cursor.
  if @showing is :full(_) { @act(:set_side_margins(first, last)) } else { @forget_saved_cursor() }
}

// ---- The saved cursor ----

fn Terminal.save_cursor(edit self) {
  @act(:save_cursor)
  Settings { pen, charsets, .. } = @settings
  @saved = Saved { pen, charsets, has_origin_mode: @settings.has(:origin) }

  // Only some terminals have a saved cursor for each screen, so the main one's may be gone.
  if @is_full_screen() {
    @row.forget_saved_cursor()
    @saved.pen = none
  }

  // The cursor may not have been followed rightly.
  if @settings.has(:side_margins) { @row.forget_saved_cursor() }
  if @settings.has(:automatic_return) { @forget_saved_cursor() }
}

fn Terminal.forget_saved_cursor(edit self) {
  @act(:forget_saved_cursor)
  @saved.pen = none
}

fn Terminal.restore_cursor(edit self) {
  @act(:restore_cursor)
  @settings.pen = if @showing is :full(full) { full.saved_pen } else { @saved.pen }
  @settings.charsets.restore(@saved.charsets)
  if @saved.has_origin_mode { @settings.set(:origin, true) }
}

// ---- Changing screens ----

fn Terminal.enter_full_screen(edit self) {
  // Only some terminals save the cursor and clear the full screen if they're on it already.
  is_on_main = @showing is :main
  @main_screen = if is_on_main and @has_usual_modes() {
    MainScreen { row: @row, pen: @settings.pen, charsets: @settings.charsets }
  } else {
    none
  }

  @row.forget()
  @showing = @full_screen_of(if is_on_main { @settings.filler() } else { grid.lost })
}

// Returns a full screen that's filled with `cell`.
fn Terminal.full_screen_of(self, cell: Cell) -> Showing {
  width = Side.of(@row.cells.size) else return :too_large
  height = Side.of(@row.height) else return :too_large
  var full = FullScreen(width, height, cell, @row.line_id)
  full.forget_margins(of_rows: @settings.has_margins, of_columns: @settings.has_side_margins)
  :full(full)
}

fn Terminal.leave_full_screen(edit self) {
  @showing = :main
  @forget_cells_and_pen()

  // Only some terminals use the saved cursor's place to keep the main screen's.
  @forget_saved_cursor()
  @settings.charsets.restore(@main_screen?.charsets else Charsets())
  if @main_screen.take() is some(main) {
    @settings.pen = main.pen
    @row.return_to(main.row)
  }
}

fn Terminal.reset(edit self) {
  self = Terminal { row: @row, showing: if @showing is :main { :main } else { :either } }
  @row.erase_screen(:blank)
  @row.move_to_row(0)
  @row.move_to(0)
  @row.save_cursor()
}

fn Terminal.resize(edit self, width: Extent, height: Extent) {
  @row.resize(width, height)
  if edit @main_screen is some(main) { main.row.resize(width, height) }
  if @showing is :too_large {
    @showing = @full_screen_of(grid.lost)
    return
  }

  :full(full) = edit @showing else return
  if Side.of(width) is some(columns) and Side.of(height) is some(rows) {
    return full.resize(columns, rows)
  }

  @row.continue_line(full.line_id())
  @showing = :too_large
}
