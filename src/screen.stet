// Builds what the audience sees, from the commands' output and this program's own notices.
//
// On a terminal, a switch also puts a label on the bottom row. The stand-in could scroll a notice
// away or clear it, so that row is kept out of its window, and is drawn again whenever it's erased.
import ./escapes

pub data Window { columns: Int, rows: Int } where columns >= 1, rows >= 3

// Returns none unless the output is a terminal with room for the label.
pub fn window() -> Window? {
  :ok(columns, rows) = Terminal.size(:output) else return none
  if Terminal.is_terminal(:output) and columns >= 1 and rows >= 3 {
    Window { columns, rows }
  } else {
    none
  }
}

pub type Screen {
  window: Window?,
  parser: escapes.Parser,
  unwritten: List<u8> = [],
  is_on_alternate_screen: Bool = false,
  has_taken_over: Bool = false,
  // Whether the bottom row has yet to be set aside, in a window of this size.
  needs_label_row: Bool = false,
  // A few words for the speaker, beside the cursor, and how many columns they take up now.
  hint: Literal = "",
  hint_columns: Size = 0,
}

const csi = "\u{1b}["
const save_cursor = "\u{1b}7"
const restore_cursor = "\u{1b}8"
const label = " OFFLINE STAND-IN: this is not the live demo"

pub fn Screen.new(size: Window?) -> Screen { Screen { window: size, parser: escapes.Parser.new() } }

pub fn Screen.resize(edit self, size: Window?) {
  @window = size
  @needs_label_row = @has_taken_over
}

// Returns the bytes to write since the last call.
pub fn Screen.flush(edit self) -> List<u8> {
  if @window is not none and @parser.is_at_boundary() {
    if @needs_label_row { @make_label_row() }
    if @hint_columns == 0 and not @hint.is_empty() { @draw_hint() }
  }

  replace(edit @unwritten, [])
}

pub fn Screen.add_output(edit self, output: [u8]) {
  @erase_hint()
  for byte in output {
    @unwritten.push(byte)
    if @parser.push(byte) is :sequence(sequence) { @follow(sequence) }
  }
}

// Keeps up with what a command's escape sequence has just done to the terminal.
fn Screen.follow(edit self, sequence: [u8]) {
  changes_screen = sequence == "[?1049h" or sequence == "[?1049l"
  if changes_screen { @is_on_alternate_screen = sequence.ends_with("h") }
  resets_margins = ["[r", "[;r", "[!p", "c"].any(reset => sequence == reset)
  if changes_screen or resets_margins { @set_margins() }
  if changes_screen or resets_margins or sequence.ends_with("J") { @draw_label() }
}

// Tells the audience that the stand-in takes over, after this milestone or else from the start.
pub fn Screen.announce_takeover(edit self, milestone: Str?) {
  place = if milestone is some(line) { "after \"{line}\"" } else { "from the start" }
  @reset()
  @add_notice("The offline stand-in has taken over, {place}")
  @has_taken_over = true
  @make_label_row()
}

// Leaves the terminal fit for the shell, and reminds the audience if there was a switch.
pub fn Screen.close(edit self) {
  had_taken_over = replace(edit @has_taken_over, false)
  @needs_label_row = false
  @reset()
  if not had_taken_over { return }
  if @window is some(size) { @add_aside("{csi}{size.rows};1H{csi}2K") }
  @add_notice("That was the offline stand-in")
}

// Undoes what a command that was cut off may have left, which could hide what comes next.
fn Screen.reset(edit self) {
  @set_hint("")
  if not @parser.is_at_boundary() { @add_output([escapes.cancel]) }
  if @window is none { return }
  if @is_on_alternate_screen { @add_output("{csi}?1049l") }
  @add_aside("{csi}r")

  // Plain letters, a visible cursor, wrapped lines and no reports of the mouse.
  @unwritten.extend("{csi}m\u{1b}(B\u{f}{csi}?25h{csi}?7h{csi}?1000l{csi}?1002l{csi}?1003l")
}

fn Screen.add_notice(edit self, message: Str) {
  line = "=== {message} ==="
  @add_output(
    if @window is none { "\r\n{line}\r\n" } else { "\r\n{csi}J{csi}1;7m{line}{csi}m\r\n" }
  )
}

// Adds bytes that may move the cursor or change the style, and then puts both back.
fn Screen.add_aside(edit self, codes: Str) {
  @unwritten.extend("{save_cursor}{codes}{restore_cursor}")
}

fn Screen.make_label_row(edit self) {
  @needs_label_row = false
  if @window is none { return }

  // This erases any old label, and then goes down and up, which scrolls if the cursor is on the
  // bottom row.
  @add_aside("{csi}r")
  @unwritten.extend("{csi}J\u{1b}D{csi}A")
  @set_margins()
  @draw_label()
}

fn Screen.set_margins(edit self) {
  if @has_taken_over and @window is some(size) { @add_aside("{csi}1;{size.rows - 1}r") }
}

fn Screen.draw_label(edit self) {
  if @has_taken_over and @window is some(size) {
    text = label.first_bytes(size.columns).pad_end(size.columns)
    @add_aside("{csi}{size.rows};1H{csi}0;1;7m\u{1b}(B{text}")
  }
}

// Shows these words faintly beside the cursor, until they're replaced. They have to be ASCII.
pub fn Screen.set_hint(edit self, hint: Literal) {
  if hint != @hint { @erase_hint() }
  @hint = hint
}

// The hint is inserted and later deleted, so that any text after the cursor survives it.
fn Screen.draw_hint(edit self) {
  text = " [{@hint}] "
  @hint_columns = text.size
  @add_aside("{csi}?7l{csi}{text.size}@{csi}0;2m{text}{csi}?7h")
}

fn Screen.erase_hint(edit self) {
  if @hint_columns > 0 { @unwritten.extend("{csi}{@hint_columns}P") }
  @hint_columns = 0
}
