// Works out what a Linux terminal echoes for each key, as its line discipline does. That's how
// TerminalEcho knows what to expect.
import exec { TerminalModes }
import ./characters { erase_character, last_word_start, rubout }

// As much as a terminal holds of one line.
pub const max_typed_bytes = 4096

pub type Discipline {
  // What has been typed of the current line, which may yet be erased or shown again.
  line: List<u8> = [],
  is_next_key_literal: Bool = false,
}

// Erasing a tab is given as one backspace, though it may take up to eight. A signal `discards` any
// echo of earlier keys that the terminal has yet to write.
pub data Echo { bytes: List<u8> = [], discards: Bool = false }

type Meaning =
  | plain
  | flow_control
  | signal
  | enter
  | end_of_input
  | erase
  | erase_word
  | erase_line
  | quote
  | reprint

pub fn Discipline.new() -> Discipline { Discipline {} }

// Whether a terminal in these modes echoes anything, if only Enter.
pub fn echoes(modes: TerminalModes) -> Bool {
  modes.has(:echo) or (modes.has(:icanon) and modes.has(:echonl))
}

pub fn Discipline.press(edit self, keys: [u8], modes: TerminalModes) -> Echo {
  var echo = Echo {}
  for key in keys {
    is_literal = replace(edit @is_next_key_literal, false)
    match if is_literal { Meaning.plain } else { meaning(key, modes) } {
      :plain => {
        echo.add_key(key, modes)
        if @line.size < max_typed_bytes { @line.push(key) }
      }
      :flow_control => {}
      :signal => {
        if not modes.has(:noflsh) {
          @line.clear()
          echo = Echo { discards: true }
        }

        echo.add_key(key, modes)
      }
      :enter => {
        if echoes(modes) { echo.add_line_feed(modes) }
        @line.clear()
      }
      :end_of_input => @line.clear()
      :erase => if modes.has(:echoe) {
        @rub_out(edit echo, modes)
      } else if not @line.is_empty() {
        erase_character(edit @line)
        echo.add_key(key, modes)
      }
      :erase_word => {
        start = last_word_start(@line)
        while @line.size > start { @rub_out(edit echo, modes) }
      }
      :erase_line => @erase_line(key, edit echo, modes)
      :quote => {
        @is_next_key_literal = true
        if modes.has(:echo) and modes.has(:echoctl) { echo.bytes.extend("^\u{8}") }
      }
      :reprint => {
        echo.add_key(key, modes)
        echo.add_line_feed(modes)
        for typed in @line { echo.add_key(typed, modes) }
      }
    }
  }

  if not modes.has(:icanon) { @line.clear() }
  echo
}

fn meaning(key: u8, modes: TerminalModes) -> Meaning {
  // A control character that's turned off is 0.
  if key == 0 or not is_control(key) { return :plain }
  if modes.has(:ixon) and is_one_of(key, modes, [:start, :stop]) { return :flow_control }
  if modes.has(:isig) and is_one_of(key, modes, [:intr, :quit, :susp]) { return :signal }
  if key == '\r' and modes.has(:icrnl) { return :enter }
  if not modes.has(:icanon) { return :plain }
  if key == '\n' { return :enter }
  if key == modes.character(:eof) { return :end_of_input }
  if key == modes.character(:erase) { return :erase }
  if key == modes.character(:kill) { return :erase_line }
  if not modes.has(:iexten) { return :plain }
  if key == modes.character(:werase) { return :erase_word }
  if key == modes.character(:lnext) { return :quote }
  if key == modes.character(:rprnt) and modes.has(:echo) { :reprint } else { :plain }
}

fn is_one_of(key: u8, modes: TerminalModes, names: [exec.ControlCharacter]) -> Bool {
  names.any(name => modes.character(name) == key)
}

fn is_control(key: u8) -> Bool { key is 0..=0x1f | 0x7f and key != '\t' }

fn Discipline.erase_line(edit self, key: u8, edit echo: Echo, modes: TerminalModes) {
  if modes.has(:echoe) and modes.has(:echok) and modes.has(:echoke) {
    while not @line.is_empty() { @rub_out(edit echo, modes) }
  } else if not @line.is_empty() {
    @line.clear()
    echo.add_key(key, modes)
    if modes.has(:echo) and modes.has(:echok) { echo.add_line_feed(modes) }
  }
}

fn Discipline.rub_out(edit self, edit echo: Echo, modes: TerminalModes) {
  last = @line.last() else return
  erase_character(edit @line)
  if not modes.has(:echo) { return }
  columns = if not is_control(last) { 1 } else if modes.has(:echoctl) { 2 } else { 0 }
  echo.bytes.extend(if last == '\t' { "\u{8}" } else { rubout.repeat(columns) })
}

fn Echo.add_key(edit self, key: u8, modes: TerminalModes) {
  if not modes.has(:echo) { return }
  if is_control(key) and modes.has(:echoctl) {
    @bytes.extend(['^', key ^ 0x40])
  } else if key == '\n' {
    @add_line_feed(modes)
  } else {
    @bytes.push(key)
  }
}

fn Echo.add_line_feed(edit self, modes: TerminalModes) {
  @bytes.extend(if modes.has(:opost) and modes.has(:onlcr) { "\r\n" } else { "\n" })
}
