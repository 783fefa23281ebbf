// The bytes that mean something to a terminal, and where its characters and words start.

pub const backspace: u8 = 0x08
pub const escape: u8 = 0x1b

// What a terminal writes to erase one column.
pub const rubout = "\u{8} \u{8}"

// In UTF-8, every byte of a character but its first is from 0x80 to 0xbf.
pub fn starts_character(byte: u8) -> Bool { byte is not 0x80..=0xbf }

// Returns how much of the line the backspace key leaves.
pub fn last_character_start(line: [u8]) -> Int { line.find_last_where(starts_character) else 0 }

pub fn erase_character(edit line: List<u8>) { line.truncate(last_character_start(line)) }

// Returns how much of the line Ctrl-W leaves.
pub fn last_word_start(line: [u8]) -> Int {
  end = line.find_last_where(is_in_word) else 0
  line[..end].find_last_where(byte => not is_in_word(byte)).map(at => at + 1) else 0
}

fn is_in_word(byte: u8) -> Bool {
  byte.is_letter() or byte.is_digit() or byte is '_' | 0x80..=0xff
}
