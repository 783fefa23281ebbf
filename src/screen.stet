// Builds what the audience sees, from the commands' output and this program's own notices.
//
// On a terminal, a switch also puts a label on the bottom row. The stand-in could scroll a notice
// away or clear it, so that row is kept out of its window, and is drawn again whenever it's erased.
import ./escapes

pub data Window { columns: Int, rows: Int } where columns >= 1, rows >= 3

// Returns none unless the output is a terminal with room for the label.
pub fn window() -> Window? {
  :ok(columns, rows) = Terminal.size(:output) else return none
  if Terminal.is_terminal(:output) and columns >= 1 and rows >= 3 {
    Window { columns, rows }
  } else {
    none
  }
}

pub type Screen {
  window: Window?,
  parser: escapes.Parser,
  unwritten: List<u8> = [],
  is_on_alternate_screen: Bool = false,
  has_taken_over: Bool = false,
  // Whether the bottom row has yet to be set aside, in a window of this size.
  needs_label_row: Bool = false,
  // A few words for the speaker, beside the cursor, and how many columns they take up now.
  pub readonly hint: Literal = "",
  hint_columns: Size = 0,
  // Whether the notice of a switch has been added, and the commands' output before and after it.
  pub readonly has_notice: ProofOnly<Bool> = proof_only(false),
  pub readonly before_notice: ProofOnly<List<u8>> = proof_only([]),
  pub readonly after_notice: ProofOnly<List<u8>> = proof_only([]),
}
  claim every method except [announce_takeover] { @has_notice == old @has_notice }
  claim every method except [add_output] {
    @before_notice == old @before_notice and @after_notice == old @after_notice
  }

  // What's been added stays in order until it's given out.
  claim every method except [flush] { (old @unwritten).is_prefix_of(@unwritten) }

const csi = "\u{1b}["
const save_cursor = "\u{1b}7"
const restore_cursor = "\u{1b}8"
const label = " OFFLINE STAND-IN: this is not the live demo"

pub fn Screen.new(size: Window?) -> Screen {
  claim not result.has_notice and result.before_notice.is_empty() and result.after_notice.is_empty()

  Screen { window: size, parser: escapes.Parser.new() }
}

pub fn Screen.resize(edit self, size: Window?) {
  @window = size
  @needs_label_row = @has_taken_over
}

// Returns the bytes to write since the last call.
pub fn Screen.flush(edit self) -> List<u8> {
  claim (old @unwritten).is_prefix_of(result) and @unwritten.is_empty()

  if @window is not none and @parser.is_at_boundary() {
    if @needs_label_row { @make_label_row() }
    if @hint_columns == 0 and not @hint.is_empty() { @draw_hint() }
  }

  replace(edit @unwritten, [])
}

// Adds a command's output.
pub fn Screen.add_output(edit self, output: [u8]) {
  claim @before_notice == old @before_notice + if @has_notice { [] } else { output }
  claim @after_notice == old @after_notice + if @has_notice { output } else { [] }

  // All of it is to be written, in order. Only a hint or a label can add anything to it.
  claim has_in_order(@unwritten, old @unwritten.size, @unwritten.size, output)
  claim if old @hint_columns == 0 and (@window is none or not @has_taken_over) {
    @unwritten == old @unwritten + output
  }

  @before_notice = proof_only(@before_notice + if @has_notice { [] } else { output })
  @after_notice = proof_only(@after_notice + if @has_notice { output } else { [] })
  @emit(output)
}

fn Screen.emit(edit self, output: [u8]) {
  claim has_in_order(@unwritten, old @unwritten.size, @unwritten.size, output)
  claim if old @hint_columns == 0 and (@window is none or not @has_taken_over) {
    @unwritten == old @unwritten + output
  }

  @erase_hint()
  for at, byte in output {
    invariant if old @hint_columns == 0 and (@window is none or not @has_taken_over) {
      @unwritten == old @unwritten + output[..at]
    }

    spec before = @unwritten
    @unwritten.push(byte)
    spec pushed = @unwritten
    if @parser.push(byte) is :sequence(sequence) { @follow(sequence) }
    proof stays_in_order(
      before,
      pushed,
      old @unwritten.size,
      before.size,
      before.size,
      output[..at],
    )
    proof stays_in_order(
      pushed,
      @unwritten,
      old @unwritten.size,
      pushed.size,
      @unwritten.size,
      output[..at + 1],
    )
  }
}

// Keeps up with what a command's escape sequence has just done to the terminal.
fn Screen.follow(edit self, sequence: [u8]) {
  changes_screen = sequence == "[?1049h" or sequence == "[?1049l"
  if changes_screen { @is_on_alternate_screen = sequence.ends_with("h") }
  resets_margins = ["[r", "[;r", "[!p", "c"].any(reset => sequence == reset)
  if changes_screen or resets_margins { @set_margins() }
  if changes_screen or resets_margins or sequence.ends_with("J") { @draw_label() }
}

// Tells the audience that the stand-in takes over, after this milestone or else from the start.
pub fn Screen.announce_takeover(edit self, milestone: Str?) {
  claim @has_notice
  claim any Screen.add_notice(_, message) returned _ {
    message.starts_with("The offline stand-in has taken over")
  }

  place = if milestone is some(line) { "after \"{line}\"" } else { "from the start" }
  @reset()
  @add_notice("The offline stand-in has taken over, {place}")
  @has_notice = proof_only(true)
  @has_taken_over = true
  @make_label_row()
}

// Leaves the terminal fit for the shell, and reminds the audience if there was a switch.
pub fn Screen.close(edit self) {
  had_taken_over = replace(edit @has_taken_over, false)
  @needs_label_row = false
  @reset()
  if not had_taken_over { return }
  if @window is some(size) { @add_aside("{csi}{size.rows};1H{csi}2K") }
  @add_notice("That was the offline stand-in")
}

// Undoes what a command that was cut off may have left, which could hide what comes next.
fn Screen.reset(edit self) {
  @set_hint("")
  if not @parser.is_at_boundary() { @emit([escapes.cancel]) }
  if @window is none { return }
  if @is_on_alternate_screen { @emit("{csi}?1049l") }
  @add_aside("{csi}r")

  // Plain letters, a visible cursor, wrapped lines and no reports of the mouse.
  @unwritten.extend("{csi}m\u{1b}(B\u{f}{csi}?25h{csi}?7h{csi}?1000l{csi}?1002l{csi}?1003l")
}

fn Screen.add_notice(edit self, message: Str) {
  claim any Screen.emit(_, output) returned _ { output.contains(message) }

  line = "=== {message} ==="
  @emit(if @window is none { "\r\n{line}\r\n" } else { "\r\n{csi}J{csi}1;7m{line}{csi}m\r\n" })
}

// Adds bytes that may move the cursor or change the style, and then puts both back.
fn Screen.add_aside(edit self, codes: Str) {
  @unwritten.extend("{save_cursor}{codes}{restore_cursor}")
}

fn Screen.make_label_row(edit self) {
  @needs_label_row = false
  if @window is none { return }

  // This erases any old label, and then goes down and up, which scrolls if the cursor is on the
  // bottom row.
  @add_aside("{csi}r")
  @unwritten.extend("{csi}J\u{1b}D{csi}A")
  @set_margins()
  @draw_label()
}

fn Screen.set_margins(edit self) {
  if @has_taken_over and @window is some(size) { @add_aside("{csi}1;{size.rows - 1}r") }
}

fn Screen.draw_label(edit self) {
  if @has_taken_over and @window is some(size) {
    text = label.first_bytes(size.columns).pad_end(size.columns)
    @add_aside("{csi}{size.rows};1H{csi}0;1;7m\u{1b}(B{text}")
  }
}

// Shows these words faintly beside the cursor, until they're replaced. They have to be ASCII.
pub fn Screen.set_hint(edit self, hint: Literal) {
  if hint != @hint { @erase_hint() }
  @hint = hint
}

// The hint is inserted and later deleted, so that any text after the cursor survives it.
fn Screen.draw_hint(edit self) {
  text = " [{@hint}] "
  @hint_columns = text.size
  @add_aside("{csi}?7l{csi}{text.size}@{csi}0;2m{text}{csi}?7h")
}

fn Screen.erase_hint(edit self) {
  if @hint_columns > 0 { @unwritten.extend("{csi}{@hint_columns}P") }
  @hint_columns = 0
}

// Whether `bytes[start..end]` has each of the wanted bytes in turn, perhaps with others between.
spec fn has_in_order(bytes: [u8], start: Int, end: Int, wanted: [u8]) -> Bool {
  decreases end

  last = wanted.last() else return true
  if end <= start or end <= 0 or end > bytes.size { return false }
  has_in_order(bytes, start, end - 1, wanted)
    or (bytes[end - 1] == last and has_in_order(bytes, start, end - 1, wanted[..wanted.size - 1]))
}

proof fn stays_in_order(bytes: [u8], longer: [u8], start: Int, end: Int, later: Int, wanted: [u8]) {
  require bytes.is_prefix_of(longer), 0 <= end <= later <= longer.size, end <= bytes.size
  claim if has_in_order(bytes, start, end, wanted) { has_in_order(longer, start, later, wanted) }
  decreases later

  if later > end {
    stays_in_order(bytes, longer, start, end, later - 1, wanted)
  } else if end > 0 and not wanted.is_empty() {
    stays_in_order(bytes, longer, start, end - 1, end - 1, wanted)
    stays_in_order(bytes, longer, start, end - 1, end - 1, wanted[..wanted.size - 1])
  }
}
