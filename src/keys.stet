// The keys that a terminal treats specially, and which of them end a line or an answer.

pub const interrupt: u8 = 0x03     // Ctrl-C
pub const end_of_input: u8 = 0x04  // Ctrl-D
pub const unfreeze: u8 = 0x11      // Ctrl-Q
pub const freeze: u8 = 0x13        // Ctrl-S
pub const erase_line: u8 = 0x15    // Ctrl-U
pub const erase_word: u8 = 0x17    // Ctrl-W
pub const erase: u8 = 0x7f         // The backspace key sends this.

pub fn erases(key: u8) -> Bool { key == erase or key == erase_word or key == erase_line }

// Whether a command that reads whole lines gets one from these keys.
pub fn ends_line(typed: [u8]) -> Bool {
  typed.any(key => key is '\r' | '\n' or key == end_of_input)
}

// Whether this key ends an answer, or gives up on it.
pub fn ends_answer(key: u8) -> Bool {
  key is '\r' | '\n' or key == end_of_input or key == interrupt
}
