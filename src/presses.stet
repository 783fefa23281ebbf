// Cuts the speaker's typing into single presses. An accented letter or an arrow is several bytes.
import ./characters { escape, starts_character }

// Returns the bytes of each press. Whatever the terminal sent by itself is left out.
pub fn split(typed: [u8]) -> List<List<u8>> {
  var found = List<List<u8>>(), rest = typed
  while rest.first() is some(byte) {
    size = 1 + if byte == escape { sequence_size(rest[1..]) } else { character_end(rest[1..], 0) }
    is_reply = byte == escape and is_from_terminal(rest[1..size])

    // The rest of a character may come in a later read.
    if not is_reply and starts_character(byte) { found.push(rest[..size]) }
    rest = rest[size..]
  }

  found
}

// Returns how much of what follows an ESC belongs with it.
fn sequence_size(input: [u8]) -> Int {
  match input {
    ['[', ..] => {
      end = skip(input, 1, byte => byte is ' '..='?')
      if input.get(end) is some('@'..='~') { end + 1 } else { end }
    }
    [']' | 'P' | '_', ..] => {
      end = skip(input, 1, byte => byte >= ' ')
      ending = ["\u{7}", "\u{1b}\\"].first_where(text => input[end..].starts_with(text))
      if ending is some(text) { end + text.size } else { 1 }
    }
    ['O', '@'..='~', ..] => 2
    [' '..=0xff, ..] => character_end(input, 1)  // Alt and a key
    else => 0
  }
}

// The replies that the commands share have been taken out already, but a terminal has many more.
fn is_from_terminal(sequence: [u8]) -> Bool {
  match sequence {
    ['[', '?' | '>' | '=', ..] | ['[', .., 't' | 'y'] | [']' | 'P' | '_', _, ..] => true
    ['[', 'I' | 'O'] => true  // The window has gained or lost the focus.
    else => false
  }
}

fn character_end(input: [u8], start: Int) -> Int {
  skip(input, start, byte => not starts_character(byte))
}

fn skip(input: [u8], start: Int, is_skipped: fn(u8) -> Bool) -> Int {
  input[start..].find_where(byte => not is_skipped(byte)).map(at => start + at) else input.size
}
