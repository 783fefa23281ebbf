// Tells the echo by a command's terminal from that command's own output. This isn't the speaker's
// terminal, which echoes nothing.
//
// The echo is known in advance, and is the very next output, unless some of the command's own was
// still on its way.
import exec { TerminalModes }
import ./characters { backspace }
import ./echo_by_terminal_rules { Discipline, echoes }

// More than the echo of all the input that can be queued for a command.
const max_awaited_bytes = 4 << 20

type Latest = keys | echo(u8) | own(u8)

pub type TerminalEcho {
  discipline: Discipline,
  // The echo of the keys, and how much of it has come.
  expected: List<u8> = [],
  seen: Size = 0,
  // How much of it is for the newest keys, and for those that no signal can have discarded.
  newest_bytes: Size = 0,
  certain_bytes: Size = 0,
  latest: Latest = :keys,
}
  claim @seen <= @expected.size
  claim @expected.is_empty() or (@newest_bytes > 0 and @certain_bytes > 0)

pub fn TerminalEcho.new() -> TerminalEcho { TerminalEcho { discipline: Discipline.new() } }

pub fn TerminalEcho.awaited_bytes(self) -> Size { @expected.size - @seen }

// While this holds, all output is the command's own, and needn't be read.
pub fn TerminalEcho.is_idle(self) -> Bool { @awaited_bytes() == 0 and @latest is :own(_) }

// Notes keys that are being written to a terminal that's in these modes.
pub fn TerminalEcho.add_keys(edit self, keys: [u8], modes: TerminalModes) {
  if not echoes(modes) or @awaited_bytes() > max_awaited_bytes { @seen = @expected.size }
  if @seen >= @awaited_bytes() { @expected.remove_range(0, replace(edit @seen, 0)) }
  echo = @discipline.press(keys, modes)
  if echo.bytes.is_empty() { return }
  @expected.extend(echo.bytes)
  @newest_bytes = echo.bytes.size
  @certain_bytes = if echo.discards {
    echo.bytes.size
  } else {
    min(@certain_bytes + echo.bytes.size, @expected.size)
  }

  @latest = :keys
}

// Reads the first byte of the output that has come, and returns whether it's the terminal's echo.
pub fn TerminalEcho.read_byte(edit self, output: [u8]) -> Bool {
  require not output.is_empty()

  // Only the echo of a key is taken for echo, and only once.
  claim if result and output[0] != 0x08 { @awaited_bytes() < (old self).awaited_bytes() }

  // An echo that comes straight after its keys is never taken for the command's own.
  claim if old @latest is not :own(_) and output.is_prefix_of((old @expected)[old @seen..]) {
    result
  }

  byte = output[0]
  if @latest is :keys { @skip_lost_echo(output) }
  is_expected =
    @expected.get(@seen) == byte and (@latest is :echo(_) or @is_echo_from(@seen, output))
  if is_expected { @seen += 1 }
  is_echo = is_expected or (byte == backspace and @latest == :echo(backspace))
  @latest = if is_echo { :echo(byte) } else { :own(byte) }
  is_echo
}

// An echo that was missed, or never came, mustn't stand in the way of a later one.
fn TerminalEcho.skip_lost_echo(edit self, output: [u8]) {
  certain = @expected.size - @certain_bytes
  if certain > @seen and @is_echo_from(certain, output) { @seen = certain }
  newest = @expected.size - @newest_bytes
  if newest > @seen and @is_echo_from(newest, output) and not @is_echo_from(@seen, output) {
    @seen = newest
  }
}

// Whether the output starts with the echo from this place on. The command's own text may start the
// same way, so they have to agree to the end of a line, or as far as either goes.
fn TerminalEcho.is_echo_from(self, start: Size, output: [u8]) -> Bool {
  for at, byte in output {
    wanted = @expected.get(start + at) else return @latest is :keys | :own('\n')
    if byte != wanted { return false }
    if byte == '\n' or byte == backspace { return true }
  }

  true
}
