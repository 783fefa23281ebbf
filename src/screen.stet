// Builds what the audience sees, from the commands' output and this program's own notices.
//
// On a terminal, a switch also puts a label on the bottom row. The stand-in could scroll a notice
// away or clear it, so that row is kept out of its window, and is drawn again whenever it's erased.
import ./cursor { Cursor }
import ./escapes { number }

pub data Window { columns: Int, rows: Int } where columns >= 1, rows >= 3

// Returns none unless the output is a terminal with room for the label.
pub fn window() -> Window? {
  :ok(columns, rows) = Terminal.size(:output) else return none
  if Terminal.is_terminal(:output) and columns >= 1 and rows >= 3 {
    Window { columns, rows }
  } else {
    none
  }
}

// The rows that a command has asked to scroll between. A 0 stands for the window's edge.
data Margins { top: Int = 0, bottom: Int = 0 }

pub type Screen {
  window: Window?,
  parser: escapes.Parser,
  unwritten: List<u8> = [],
  // The mode by which a command has gone to the alternate screen.
  alternate_screen: Int? = none,
  has_taken_over: Bool = false,
  plays_recording: Bool = false,
  // Whether the bottom row has yet to be set aside, in a window of this size.
  needs_label_row: Bool = false,
  margins: Margins = Margins {},
  // From below narrow margins, the cursor can run on to the label's row. So once the stand-in has
  // set those, the label is drawn with each write.
  is_label_exposed: Bool = false,
  // A few words for the speaker, beside the cursor, and what erases them once they're drawn.
  pub readonly hint: Literal = "",
  hint_eraser: Text = "",
  cursor: Cursor,
  // Whether the notice of a switch has been added, and the commands' output before and after it.
  pub readonly has_notice: ProofOnly<Bool> = proof_only(false),
  pub readonly before_notice: ProofOnly<List<u8>> = proof_only([]),
  pub readonly after_notice: ProofOnly<List<u8>> = proof_only([]),
}
  claim every method except [announce_takeover] { @has_notice == old @has_notice }
  claim every method except [add_output] {
    @before_notice == old @before_notice and @after_notice == old @after_notice
  }

  // What's been added stays in order until it's given out.
  claim every method except [flush] { (old @unwritten).is_prefix_of(@unwritten) }

const csi = "\u{1b}["
const save_cursor = "\u{1b}7"
const restore_cursor = "\u{1b}8"
const label = " OFFLINE STAND-IN: this is not the live demo"
const recording_label = " OFFLINE STAND-IN: a recording, not the live demo"

pub fn Screen.new(size: Window?) -> Screen {
  claim not result.has_notice and result.before_notice.is_empty() and result.after_notice.is_empty()

  Screen { window: size, parser: escapes.Parser.new(), cursor: Cursor.new(size?.columns else 0) }
}

pub fn Screen.resize(edit self, size: Window?) {
  @window = size
  @cursor.resize(size?.columns else 0)
  @needs_label_row = @has_taken_over
}

// Returns the bytes to write since the last call.
pub fn Screen.flush(edit self) -> List<u8> {
  claim (old @unwritten).is_prefix_of(result) and @unwritten.is_empty()

  if @window is some(size) and @parser.is_at_boundary() {
    if @needs_label_row { @make_label_row() }
    if @is_label_exposed { @draw_label() }
    if @hint_eraser.is_empty() and not @hint.is_empty() { @draw_hint(size) }
  }

  replace(edit @unwritten, [])
}

// Adds a command's output.
pub fn Screen.add_output(edit self, output: [u8]) {
  claim @before_notice == old @before_notice + if @has_notice { [] } else { output }
  claim @after_notice == old @after_notice + if @has_notice { output } else { [] }

  // All of it is to be written, in order. Only a hint or a label can add anything to it.
  claim has_in_order(@unwritten, old @unwritten.size, @unwritten.size, output)
  claim if old @hint_eraser == "" and (@window is none or not @has_taken_over) {
    @unwritten == old @unwritten + output
  }

  @before_notice = proof_only(@before_notice + if @has_notice { [] } else { output })
  @after_notice = proof_only(@after_notice + if @has_notice { output } else { [] })
  @emit(output)
}

fn Screen.emit(edit self, output: [u8]) {
  claim has_in_order(@unwritten, old @unwritten.size, @unwritten.size, output)
  claim if old @hint_eraser == "" and (@window is none or not @has_taken_over) {
    @unwritten == old @unwritten + output
  }

  @erase_hint()
  for at, byte in output {
    spec before = @unwritten
    @unwritten.push(byte)
    spec pushed = @unwritten
    match @parser.push(byte) {
      :text => if @window is not none { @cursor.add_text(byte) }
      :sequence(sequence) => @follow(sequence)
      :hidden => {}
    }

    proof stays_in_order(
      before,
      pushed,
      old @unwritten.size,
      before.size,
      before.size,
      output[..at],
    )
    proof stays_in_order(
      pushed,
      @unwritten,
      old @unwritten.size,
      pushed.size,
      @unwritten.size,
      output[..at + 1],
    )
  }
}

// Keeps up with what a command's escape sequence has just done to the terminal.
fn Screen.follow(edit self, sequence: [u8]) {
  @cursor.follow(sequence)
  match sequence {
    ['[', '?', .., 'h' | 'l'] => @follow_modes(sequence)
    ['[', '?', .., 'r'] => {}
    ['[', .., 'r'] => @fit_margins(number(sequence, 0), number(sequence, 1))
    ['[', .., 'H' | 'f' | 'd'] => @keep_cursor_above_label(number(sequence, 0))
    ['[', .., 'J'] => @draw_label()
    ['[', '!', 'p'] | ['c'] => {
      @margins = Margins {}
      @set_margins()
      @draw_label()
    }
    else => {}
  }
}

fn Screen.follow_modes(edit self, sequence: [u8]) {
  for position in 0..=sequence.count(byte => byte == ';') {
    mode = number(sequence, position)
    if mode is not 47 | 1047 | 1049 { continue }
    @alternate_screen = if sequence.ends_with("h") { mode } else { none }
    @set_margins()
    @draw_label()
  }
}

// Returns the last row above the label, if there is a label.
fn Screen.last_row(self) -> Int? {
  if @has_taken_over { (try @window).rows - 1 } else { none }
}

// Takes the label's row out of the margins that a command has just set. That sent the cursor home,
// so there's no need to save it, which would lose the place that the command may have saved.
fn Screen.fit_margins(edit self, top: Int, bottom: Int) {
  @margins = Margins { top, bottom }
  if @margins_code() is some(code) { @unwritten.extend(code) }
  if @last_row() is some(last_row) and 0 < bottom < last_row { @is_label_exposed = true }
}

// Returns what sets the stand-in's margins, as far as they fit above the label.
fn Screen.margins_code(self) -> Text? {
  last_row = try @last_row()
  bottom = if 1 < @margins.bottom < last_row { @margins.bottom } else { last_row }
  top = if 0 < @margins.top < bottom { @margins.top } else { 1 }
  "{csi}{top};{bottom}r"
}

fn Screen.keep_cursor_above_label(edit self, row: Int) {
  if @last_row() is some(last_row) and row > last_row { @unwritten.extend("{csi}{last_row}d") }
}

// Tells the audience that the stand-in takes over, after this milestone or else from the start.
pub fn Screen.announce_takeover(edit self, milestone: Str?, plays_recording: Bool = false) {
  claim @has_notice
  claim any Screen.add_notice(_, message) returned _ {
    if plays_recording {
      message.starts_with("This is a recording")
    } else {
      message.starts_with("The offline stand-in has taken over")
    }
  }

  place = if milestone is some(line) { "after \"{line}\"" } else { "from the start" }
  @reset()
  if plays_recording {
    @add_notice("This is a recording: the stand-in has taken over, {place}")
  } else {
    @add_notice("The offline stand-in has taken over, {place}")
  }

  @plays_recording = plays_recording
  @has_notice = proof_only(true)
  @has_taken_over = true
  @make_label_row()
}

// Leaves the terminal fit for the shell, and reminds the audience if there was a switch.
pub fn Screen.close(edit self) {
  had_taken_over = replace(edit @has_taken_over, false)
  @needs_label_row = false
  @reset()
  if not had_taken_over { return }
  if @window is some(size) { @add_aside("{csi}{size.rows};1H{csi}2K") }
  @add_notice(
    if @plays_recording { "That was a recording" } else { "That was the offline stand-in" }
  )
}

// Undoes what a command that was cut off may have left, which could hide what comes next.
fn Screen.reset(edit self) {
  @set_hint("")
  @emit(@parser.way_out())
  if @window is none { return }
  if @alternate_screen is some(mode) { @emit("{csi}?{mode}l") }
  @add_aside("{csi}r")

  // Plain letters, a visible cursor, wrapped lines, no reports of the mouse, the focus or pastes,
  // and no wait for the end of a frame.
  @unwritten.extend("{csi}m\u{1b}(B\u{f}{csi}?25h{csi}?7h")
  @unwritten.extend("{csi}?1000l{csi}?1002l{csi}?1003l{csi}?1004l{csi}?2004l{csi}?2026l")
}

fn Screen.add_notice(edit self, message: Str) {
  claim any Screen.emit(_, output) returned _ { output.contains(message) }

  line = "=== {message} ==="
  @emit(if @window is none { "\r\n{line}\r\n" } else { "\r\n{csi}J{csi}1;7m{line}{csi}m\r\n" })
}

// Adds bytes that may move the cursor or change the style, and then puts both back.
fn Screen.add_aside(edit self, codes: Str) {
  @unwritten.extend("{save_cursor}{codes}{restore_cursor}")
}

fn Screen.make_label_row(edit self) {
  @needs_label_row = false
  if @window is none { return }

  // This erases any old label, and then goes down and up, which scrolls if the cursor is on the
  // bottom row.
  @add_aside("{csi}r")
  @unwritten.extend("{csi}J\u{1b}D{csi}A")
  @margins = Margins {}
  @set_margins()
  @draw_label()
}

fn Screen.set_margins(edit self) {
  if @margins_code() is some(code) { @add_aside(code) }
}

fn Screen.draw_label(edit self) {
  if @has_taken_over and @window is some(size) {
    words = if @plays_recording { recording_label } else { label }
    text = words.first_bytes(size.columns).pad_end(size.columns)

    // In origin mode, the cursor couldn't leave the margins.
    @add_aside("{csi}?6l{csi}{size.rows};1H{csi}0;1;7m\u{1b}(B{text}")
  }
}

// Shows these words faintly beside the cursor, until they're replaced. They have to be ASCII.
pub fn Screen.set_hint(edit self, hint: Literal) {
  if hint != @hint { @erase_hint() }
  @hint = hint
}

// The hint is inserted and later deleted, so that any text after the cursor survives it. With no
// room there, it covers the end of the row.
fn Screen.draw_hint(edit self, size: Window) {
  text = " [{@hint}] ".first_bytes(size.columns)
  is_covering = @cursor.lacks_room(text.size)

  // Going right stops at the edge, so coming back leaves room even if the column isn't known.
  place = if is_covering {
    "{csi}{size.columns - text.size + 1}G"
  } else {
    "{csi}{text.size - 1}C{csi}{text.size - 1}D"
  }

  @add_aside("{place}{csi}{text.size}@{csi}0;2m\u{1b}(B{text}")
  @hint_eraser = "{save_cursor}{place}{csi}{text.size}P{restore_cursor}"
  if is_covering { @hint_eraser += @cursor.rewrite() }
}

fn Screen.erase_hint(edit self) { @unwritten.extend(replace(edit @hint_eraser, "")) }

// Whether `bytes[start..end]` has each of the wanted bytes in turn, perhaps with others between.
spec fn has_in_order(bytes: [u8], start: Int, end: Int, wanted: [u8]) -> Bool {
  decreases end

  last = wanted.last() else return true
  if end <= start or end <= 0 or end > bytes.size { return false }
  has_in_order(bytes, start, end - 1, wanted)
    or (bytes[end - 1] == last and has_in_order(bytes, start, end - 1, wanted[..wanted.size - 1]))
}

proof fn stays_in_order(bytes: [u8], longer: [u8], start: Int, end: Int, later: Int, wanted: [u8]) {
  require bytes.is_prefix_of(longer), 0 <= end <= later <= longer.size, end <= bytes.size
  claim if has_in_order(bytes, start, end, wanted) { has_in_order(longer, start, later, wanted) }
  decreases later

  if later > end {
    stays_in_order(bytes, longer, start, end, later - 1, wanted)
  } else if end > 0 and not wanted.is_empty() {
    stays_in_order(bytes, longer, start, end - 1, end - 1, wanted)
    stays_in_order(bytes, longer, start, end - 1, end - 1, wanted[..wanted.size - 1])
  }
}
