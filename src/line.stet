// The line that a command is writing, as the audience reads it after any redrawing.
//
// Text that's written over a line replaces all of it from there on. Rows aren't followed, and each
// character is taken to fill one column.
import ./characters { backspace, erase_character, starts_character }
import ./escapes { cursor_move, number }

// A longer line isn't kept, so a command that never ends its line can't use up the memory.
pub const max_line_bytes = 1 << 16

// A line's text from the first of the terminal's echo to the last. It `is_mixed` if some of the
// command's own comes between them.
pub data Span { start: Size, end: Size, is_mixed: Bool = false }

pub type Line {
  // The line without its escape sequences, or none if it's too long.
  pub readonly text: List<u8>? = some([]),
  // None until the terminal echoes on this line.
  pub readonly echo: Span? = none,
  // The cursor's column, from 0, if it has moved since the last text.
  moved_to: Int? = none,
  // What came before the cursor when the command last saved it.
  saved: List<u8> = [],
}

pub fn Line.new(text: [u8] = "") -> Line { Line { text } }

// Returns the line's text, and starts on the next.
pub fn Line.end(edit self) -> List<u8>? {
  @moved_to = none
  @echo = none
  replace(edit @text, some([]))
}

// Adds a byte of the command's own, which the parser took for this token.
pub fn Line.add_token(edit self, token: escapes.Token, byte: u8) {
  match token {
    :text => @add_text(byte)
    :sequence(sequence) => @follow(sequence)
    :hidden => {}
  }
}

pub fn Line.add_text(edit self, byte: u8) {
  if byte == '\r' { @moved_to = 0 }
  if byte < ' ' and byte != '\t' and byte != backspace { return }
  @cut_at_cursor()
  edit text = @text else return
  if byte == backspace {
    erase_character(edit text)
    @trim_echo()
  } else if text.size < max_line_bytes {
    text.push(byte)
  } else {
    @text = none
  }
}

// Adds a byte that the terminal echoed. Enter only counts as echo on a line that has nothing else.
pub fn Line.add_echo(edit self, byte: u8) {
  if byte is '\r' | '\n' and @size() > 0 { return @add_text(byte) }
  @cut_at_cursor()
  start = @echo?.start else @size()
  is_mixed = @echo is some(echo) and (echo.is_mixed or echo.end < @size())
  @add_text(byte)
  @echo = Span { start: min(start, @size()), end: @size(), is_mixed }
}

fn Line.size(self) -> Size { @text?.size else 0 }

// Forgets the echo that has been erased or written over.
fn Line.trim_echo(edit self) {
  if @echo is some(echo) and echo.end > @size() {
    @echo = if echo.start < @size() { Span { ..echo, end: @size() } } else { none }
  }
}

// Keeps up with an escape sequence that moves the cursor or erases.
pub fn Line.follow(edit self, sequence: [u8]) {
  match cursor_move(sequence) {
    some(:to_column(column)) => @move_to(column)
    some(:by_columns(distance)) => @move_to(@column() + distance)
    some(:save) => @saved = fit(@text else [], @column())
    some(:restore) => @restore_cursor()
    some(:reset) => _ = @end()
    none => if sequence is ['[', .., 'J' | 'K'] { @erase(mode: number(sequence, 0)) }
  }

  @trim_echo()
}

// Mode 1 erases up to the cursor, 2 erases everything, and the rest erase from the cursor on.
fn Line.erase(edit self, mode: Int) {
  if mode is not 1 | 2 { return @cut_at_cursor() }
  @move_to(@column())
  @text = some([])
}

// Whatever has been written to the left of the saved place was likely on another row.
fn Line.restore_cursor(edit self) {
  if not (@text else []).starts_with(@saved) { @text = @saved }
  @move_to(@saved.count(starts_character))
}

fn Line.move_to(edit self, column: Int) { @moved_to = column.clamp(0, max_line_bytes) }

fn Line.column(self) -> Int { @moved_to else (@text else []).count(starts_character) }

fn Line.cut_at_cursor(edit self) {
  column = @moved_to.take() else return
  @text = if column == 0 { some([]) } else { @text.map(text => fit(text, column)) }
  @trim_echo()
}

// Cuts or pads the text to this many characters.
fn fit(text: [u8], width: Int) -> List<u8> {
  var missing = width
  for at, byte in text {
    if not starts_character(byte) { continue }
    if missing == 0 { return text[..at] }
    missing -= 1
  }

  concat([text, " ".repeat(missing)])
}
