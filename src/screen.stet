// Builds what the audience sees, from the commands' output and this program's own notices.
import ./escapes

pub type Screen { parser: escapes.Parser, unwritten: List<u8> = [] }

pub fn Screen.new() -> Screen { Screen { parser: escapes.Parser.new() } }

// Returns the bytes to write since the last call.
pub fn Screen.flush(edit self) -> List<u8> { replace(edit @unwritten, []) }

pub fn Screen.add_output(edit self, output: [u8]) {
  for byte in output { _ = @parser.push(byte) }
  @unwritten.extend(output)
}

// Tells the audience that the stand-in takes over, after this milestone or else from the start.
pub fn Screen.announce_takeover(edit self, milestone: Str?) {
  place = if milestone is some(line) { "after \"{line}\"" } else { "from the start" }
  @add_notice("The offline stand-in has taken over, {place}")
}

// Reminds the audience of the switch, when the show ends.
pub fn Screen.announce_end(edit self) { @add_notice("That was the offline stand-in") }

fn Screen.add_notice(edit self, message: Str) {
  // A command that stopped in the middle of an escape sequence mustn't swallow the notice.
  if not @parser.is_at_boundary() { @add_output([escapes.cancel]) }
  @add_output("\r\n=== {message} ===\r\n")
}
