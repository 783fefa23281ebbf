// Follows the cursor along its row, so that a hint that covers the end of the row can be undone.
//
// Once a row is full, the cursor waits past its end, and the next character wraps. tmux can't save
// that place, so the only way back is to write the last column again.
import unicode
import ./characters
import ./escapes { cursor_move, number }

pub type Cursor {
  columns: Int,
  // From 0, or `columns` while it waits to wrap. It's none wherever terminals may differ.
  column: Int? = 0,
  saved: Int? = none,
  wraps: Bool = true,
  // The plain text that led up to it on this row, all in the current style, and how wide that is.
  text: List<u8> = [],
  text_columns: Int = 0,
  // The start of a character that has yet to be completed.
  partial: List<u8> = [],
}

// Accents take up no columns, so a row alone doesn't limit the text.
const max_text_bytes = 1 << 16

pub fn Cursor.new(columns: Int) -> Cursor { Cursor { columns } }

pub fn Cursor.resize(edit self, columns: Int) {
  if columns != @columns { self = Cursor { columns, column: none, wraps: @wraps } }
}

pub fn Cursor.lacks_room(self, width: Int) -> Bool {
  @column is some(column) and column + width > @columns
}

// Returns what writes the text before the cursor again, and leaves the cursor where it was.
pub fn Cursor.rewrite(self) -> Text {
  (text, width) = (@text.utf8_lossy(), @text_columns)
  if @column != @columns {
    return if width == 0 { "" } else { "\u{1b}[{width}D{text}" }
  }

  if width == 0 { "\u{1b}[{@columns}G " } else { "\u{1b}[{@columns - width + 1}G{text}" }
}

pub fn Cursor.add_text(edit self, byte: u8) {
  match byte {
    ' '..='~' => @add_character([byte], 1)
    0x80..=0xff => {
      if byte >= 0xc0 or @partial.size == 4 { @partial.clear() }
      @partial.push(byte)
      (character, _) = @partial.decode_char(0) else return
      @add_character(@partial, unicode.char_width(character))
      @partial.clear()
    }
    '\r' => @move_to(0)
    '\n' | 0x0b | 0x0c => @move_to(if @column == 0 { 0 } else { none })
    '\t' => @move_by(8 - (@column else 0) % 8)
    characters.backspace => @move_by(-1)
    else => @forget_text()
  }
}

fn Cursor.add_character(edit self, bytes: [u8], width: Int) {
  var column = @column else return
  if not @wraps and column + width >= @columns { return @move_to(none) }
  if column + width > @columns {
    column = 0
    @forget_text()
  }

  @column = column + width
  @text.extend(bytes)
  @text_columns += width
  if @text.size > max_text_bytes { @forget_text() }
}

pub fn Cursor.follow(edit self, sequence: [u8]) {
  // A progress bar often ends by erasing what's after it, or hiding the cursor.
  if sequence is ['[', 'K'] | ['[', '0', 'K'] | ['[', '?', '2', '5', _] { return }
  match cursor_move(sequence) {
    some(:to_column(column)) => @move_to(column)
    some(:by_columns(distance)) => @move_by(distance)
    some(:save) => @saved = if @column == @columns { none } else { @column }
    some(:restore) => @move_to(@saved)
    some(:reset) => self = Cursor.new(@columns)
    none => @follow_other(sequence)
  }
}

// A sequence that isn't known here may have put the cursor anywhere.
fn Cursor.follow_other(edit self, sequence: [u8]) {
  match sequence {
    ['[', .., '`'] => @move_to(number(sequence, 0) - 1)
    ['[', .., 'A' | 'B'] => @move_by(0)
    ['E'] => @move_to(0)
    ['[', '?', '7', setting] => {
      @wraps = setting == 'h'
      if not @wraps { @move_by(0) }
    }
    ['[', .., 'm' | 'J' | 'K' | 'n'] | ['(', _] | ['\\' | '=' | '>'] => @forget_text()
    // These mark pastes, and the start and end of a frame.
    ['[', '?', .., 'h' | 'l'] if number(sequence, 0) is 2004 | 2026 => {}
    else => @move_to(none)
  }
}

fn Cursor.move_by(edit self, distance: Int) {
  @move_to(if @column == @columns { none } else { @column.map(column => column + distance) })
}

fn Cursor.move_to(edit self, column: Int?) {
  @column = column.map(wanted => max(min(wanted, @columns - 1), 0))
  @forget_text()
}

fn Cursor.forget_text(edit self) {
  @text.clear()
  @text_columns = 0
}
