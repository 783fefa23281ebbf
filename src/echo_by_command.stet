// Picks a command's own echo of the speaker's keys out of its text.
//
// If its terminal isn't echoing, a command may do that itself, on the line where they're typed.
import ./characters { rubout }
import ./echo_by_terminal_rules { max_typed_bytes }
import ./keys { erases }
import ./typed_line { add_echo }

// Backspace, Ctrl-U and Ctrl-W are each expected as this byte, which stands for any number of
// rubouts.
const erase: u8 = 0x7f

pub type CommandEcho {
  // The echo of the latest keys, and how much of it has come.
  expected: List<u8> = [],
  seen: Size = 0,
  rubout_bytes_seen: Size = 0,
  // The last byte of the command's own, if any has come since those keys.
  overtaken_by: u8? = none,
}
  claim @seen <= @expected.size

pub fn CommandEcho.new() -> CommandEcho { CommandEcho {} }

pub fn CommandEcho.awaited_bytes(self) -> Size { @expected.size - @seen }

// Notes keys that are being written to a terminal that won't echo them.
pub fn CommandEcho.add_keys(edit self, typed: [u8]) {
  // An echo that was missed, or never came, mustn't stand in the way of these.
  if @overtaken_by is not none or @awaited_bytes() > max_typed_bytes { @seen = @expected.size }

  self = CommandEcho { expected: copy @expected[@seen..] }
  for key in typed {
    if erases(key) { @expected.push(erase) } else { add_echo(edit @expected, key) }
  }
}

// Reads the next byte of text, and returns whether it's echo.
pub fn CommandEcho.read_byte(edit self, byte: u8) -> Bool {
  // Only the echo of a key is taken for echo, and only once.
  claim if result and byte is not ' ' | 0x08 { @awaited_bytes() < (old self).awaited_bytes() }

  if @overtaken_by is none | some('\n') and @advance(byte) { return true }
  @overtaken_by = byte
  if byte == '\n' { @seen = @expected.size }
  false
}

// Moves past this byte, if it's the next one that's expected.
fn CommandEcho.advance(edit self, byte: u8) -> Bool {
  while @expected.get(@seen) == erase {
    if byte == rubout[@rubout_bytes_seen] {
      @rubout_bytes_seen = (@rubout_bytes_seen + 1) % rubout.size
      return true
    }

    @seen += 1
  }

  if @expected.get(@seen) != byte { return false }
  @seen += 1
  true
}
