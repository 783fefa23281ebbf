// Knows a line that ends in the echo of a Ctrl-C, or of an answer that one has cut short.
//
// A command that does its own echoing may redraw its whole line for each key. So this goes by
// whether the line has changed, and not by which of its bytes are echo.
import ./keys { interrupt }
import ./line { max_line_bytes }
import ./typed_line { TypedLine }

pub type Interruption {
  // The line as it was when it was first typed on.
  untyped: List<u8>? = none,
  // The line as it was at the Ctrl-C, or at the latest echo since. A new answer clears it.
  cut: List<u8>? = none,
  // What has been typed on this line of the screen. A Dialogue's runs from one Enter to the next.
  typed: TypedLine,
}

pub fn Interruption.new() -> Interruption { Interruption { typed: TypedLine.new(:redrawn) } }

pub fn Interruption.hear_keys(edit self, line: [u8], typed: [u8], reads_single_keys: Bool) {
  if @untyped is none { @untyped = line }
  if typed.has(interrupt) { @cut = line }
  for key in typed {
    if key == interrupt or @typed.text.size < max_line_bytes { @typed.press(key) }
  }

  has_new_answer = not @typed.answer().trim().is_empty()
  if has_new_answer and (reads_single_keys or keys.ends_line(typed)) { @cut = none }
}

// Notes the line as some echo has just left it.
pub fn Interruption.hear_echo(edit self, line: [u8]) {
  if @cut is not none { @cut = line }
}

// Starts on the next line. The echo of a Ctrl-C may land there, if output was on its way.
pub fn Interruption.start_line(edit self, is_echo_awaited: Bool) {
  is_still_cut = @cut is not none and is_echo_awaited
  @untyped = if is_still_cut { some([]) } else { none }
  @cut = @untyped
  _ = @typed.end()
}

// If the command has printed nothing since a Ctrl-C, returns the line as it was before any typing.
pub fn Interruption.interrupted_text(self, line: [u8]) -> [u8]? {
  if @cut?.trim() == line.trim() { @untyped?.trim() } else { none }
}

pub fn Interruption.ends(self, line: [u8]) -> Bool {
  @interrupted_text(line) is some(text) and text != line.trim()
}

pub fn Interruption.without_answer(self, text: [u8]) -> [u8] {
  text.trim_end().strip_suffix(@typed.discarded().trim()) else text
}
