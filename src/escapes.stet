// Tells a terminal's text from its escape sequences, in output that may be split anywhere.
import ./characters { escape }

// What one byte of output turned out to be. A `sequence` is given at its last byte, without its
// leading ESC. A string, such as a window's title, is `hidden` from start to end.
pub type Token = text | hidden | sequence(List<u8>)

type State = ground | escape | parameters | string

// What's sure to end a string. Only one like a window's title ends at a bell.
type Ending = bell | terminator

pub type Parser {
  state: State = :ground,
  sequence: List<u8> = [],
  // How many more bytes the current UTF-8 character needs.
  missing_bytes: Size = 0,
  // What a terminal may still be waiting for, even if this has given up on the string.
  awaited: Ending? = none,
  // Within a string that tmux passes on, an ESC is doubled, and ends nothing.
  is_escape_doubled: Bool = false,
}

const bell: u8 = 0x07

// Makes a terminal abandon the sequence that it's reading, though tmux reads an image on to its
// terminator.
const cancel: u8 = 0x18
const terminator = "\u{1b}\\"

// Far longer than any real sequence. Without it, one stray ESC could hide all that follows.
const max_sequence_bytes = 256

pub fn Parser.new() -> Parser { Parser {} }

// Whether other output can go here without splitting a character or a sequence.
pub fn Parser.is_at_boundary(self) -> Bool { @state is :ground and @missing_bytes == 0 }

// Returns what makes a terminal show the text that comes next, wherever the output has broken off.
pub fn Parser.way_out(self) -> List<u8> {
  if @awaited is not none { return concat([[cancel], terminator]) }
  if @is_at_boundary() { [] } else { [cancel] }
}

pub fn Parser.push(edit self, byte: u8) -> Token {
  @missing_bytes = match byte {
    0x80..=0xbf => max(@missing_bytes - 1, 0)
    0xc0..=0xdf => 1
    0xe0..=0xef => 2
    0xf0..=0xf7 => 3
    else => 0
  }

  if byte == escape {
    @is_escape_doubled = @state is :escape and @sequence.is_empty()
    @state = :escape
    @sequence.clear()
    return :hidden
  }

  // A line feed ends a string too, so that a damaged one can't hide the later milestones.
  if byte == '\n' and @state is :escape | :parameters { @awaited = :terminator }
  if byte == cancel or byte == '\n' { @state = :ground }
  match @state {
    :ground => :text
    :string => {
      if byte == bell { @state = :ground }
      if byte == bell and @awaited == :bell { @awaited = none }
      :hidden
    }
    :escape | :parameters => @extend_sequence(byte)
  }
}

fn Parser.extend_sequence(edit self, byte: u8) -> Token {
  is_first = @sequence.is_empty()
  @sequence.push(byte)
  if is_first { @follow_strings(byte) }
  first_final_byte: u8 = if @state is :parameters { '@' } else { '0' }
  if is_first and byte == '[' {
    @state = :parameters
  } else if is_first and byte is ']' | 'P' | 'X' | '^' | '_' {
    @state = :string
  } else if byte >= first_final_byte or @sequence.size == max_sequence_bytes {
    @state = :ground
    return :sequence(@sequence)
  }

  :hidden
}

fn Parser.follow_strings(edit self, after_escape: u8) {
  match after_escape {
    ']' => if @awaited is none { @awaited = :bell }
    'P' | 'X' | '^' | '_' | 'k' => @awaited = :terminator
    '\\' => if not @is_escape_doubled { @awaited = none }
    else => {}
  }
}

// What a sequence does to the cursor's column, which counts from 0 and may be sent off the screen.
pub type CursorMove = to_column(Int) | by_columns(Int) | save | restore | reset

// Returns none unless it's one of the usual sequences for that.
pub fn cursor_move(sequence: [u8]) -> CursorMove? {
  match sequence {
    ['[', .., 'G'] => :to_column(number(sequence, 0) - 1)
    ['[', .., 'H' | 'f'] => :to_column(number(sequence, 1) - 1)
    ['[', .., 'C'] => :by_columns(max(number(sequence, 0), 1))
    ['[', .., 'D'] => :by_columns(-max(number(sequence, 0), 1))
    ['[', .., 'E' | 'F'] => :to_column(0)
    ['7'] | ['[', 's'] => :save
    ['8'] | ['[', 'u'] => :restore
    ['c'] => :reset
    else => none
  }
}

// Returns one of the numbers in a sequence such as "[3;1H", or 0 if it's left out, as a terminal
// reads it. A huge one is cut to what any terminal's screen would fit in.
pub fn number(sequence: [u8], position: Int) -> Int {
  var at = 0, value = 0
  for byte in sequence {
    if byte == ';' { at += 1 }
    if at == position and byte.to_digit(10) is some(digit) { value = min(value * 10 + digit, 9999) }
  }

  value
}
