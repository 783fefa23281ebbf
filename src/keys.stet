// The two keys that this program keeps for itself. Every other key belongs to the demo.

const switch_key: u8 = 0x14  // Ctrl-T
const quit_key: u8 = 0x1c    // Ctrl-\

pub const interrupt: u8 = 0x03     // Ctrl-C
pub const end_of_input: u8 = 0x04  // Ctrl-D
pub const freeze: u8 = 0x13        // Ctrl-S
pub const unfreeze: u8 = 0x11      // Ctrl-Q

pub data Keys { typed: List<u8> = [], asks_to_switch: Bool = false, asks_to_quit: Bool = false }

pub fn Keys.of(input: [u8]) -> Keys {
  claim result.asks_to_switch == input.has(0x14)
  claim result.typed == input.filter(key => key is not 0x14 | 0x1c)

  Keys {
    typed: input.filter(key => key != switch_key and key != quit_key),
    asks_to_switch: input.has(switch_key),
    asks_to_quit: input.has(quit_key),
  }
}

// Returns the input up to and including its first Ctrl-T, and the rest.
pub fn cut_after_switch(input: [u8]) -> ([u8], [u8]) {
  end = input.find(switch_key).map(at => at + 1) else input.size
  (input[..end], input[end..])
}

// Whether a command that reads whole lines gets one from these keys.
pub fn ends_line(typed: [u8]) -> Bool {
  typed.any(key => key is '\r' | '\n' or key == end_of_input)
}

// Whether this key ends an answer, or gives up on it.
pub fn ends_answer(key: u8) -> Bool {
  key is '\r' | '\n' or key == end_of_input or key == interrupt
}

// Runs `f` with each key arriving as it's typed. The commands' own terminals do the echoing and
// the line editing, and turn Ctrl-C into a signal.
pub fn with_raw_input<E>(f: fn() fails E) {
  if not Terminal.is_terminal(:input) { return f() }
  :done(previous) = Terminal.set_input_mode(:raw) else fail NoKeyboard {}
  f() catch e {
    _ = Terminal.set_input_mode(previous)
    fail e
  }

  _ = Terminal.set_input_mode(previous)
}

pub data NoKeyboard {}

pub NoKeyboard is Shown {
  fn text(self) -> LogLine { "can't read keys from the terminal" }
}

expect Keys.of("a\u{14}\u{3}") == Keys { typed: ['a', interrupt], asks_to_switch: true }
expect Keys.of("\u{1c}") == Keys { asks_to_quit: true }
