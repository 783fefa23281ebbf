// Finds the declared milestone lines in a command's output, and cuts the output into sections.
//
// Section 0 runs from the start through the first milestone's line, section 1 from there through
// the second's, and so on. So a command that has reached n milestones has completed the sections
// below n, and is writing section n.
//
// The hard part is that the output also has the echo of the speaker's keys, which is no milestone.
// A Tracker sorts that out, first for each byte and then for each line.
//
// - TerminalEcho says whether a byte is the echo by the command's terminal, which is known exactly.
// - CommandEcho says whether it's the command's own echo, as from readline, which is only a guess.
// - The Line keeps the text as it's shown, and where the terminal's echo is in that.
// - The Dialogue says where the command's own text may start, after any questions and typing.
// - The Interruption says whether the line ends in what a Ctrl-C left.
//
// The last two each keep a TypedLine. The Dialogue's has the keys once they're meant for the
// command, and the Interruption's once they've gone to its terminal.
part spelled

import exec { TerminalModes }
import ./dialogue { Dialogue, Question }
import ./echo_by_command { CommandEcho }
import ./echo_by_terminal { TerminalEcho }
import ./escapes
import ./interruption { Interruption }
import ./keys { ends_answer, ends_line }
import ./line { Line, Span }
import ./wording { ends_in_password_word, names_password }

// A whole line as the audience reads it, in which * stands for any text.
pub type Milestone = Text where not it.is_blank(), "can't be blank"

// Some output, all from one section.
pub data Piece { section: Size, bytes: List<u8> }

pub spec fn joined(pieces: [Piece]) -> [u8] { pieces.flat_map(piece => piece.bytes) }

// Whether the pieces' sections never fall, and stay within these limits.
pub spec fn rise_between(pieces: [Piece], low: Int, high: Int) -> Bool {
  every at, piece in pieces {
    low <= piece.section <= high and (at == 0 or pieces[at - 1].section <= piece.section)
  }
}

// The section that each of the pieces' bytes is labeled with.
spec fn labels(pieces: [Piece]) -> [Int] {
  pieces.flat_map(piece => piece.bytes.map(_ => Int(piece.section)))
}

// A milestone that a command passed over, and the later one that it printed in its place. Both are
// positions in the list of milestones.
pub data Skip { due: Size, printed: Size }

// Follows one command's progress.
pub type Tracker {
  pub readonly milestones: List<Milestone>,
  pub readonly reached: Size = 0,
  pub readonly skips: List<Skip> = [],
  // How much it has written, apart from its terminal's echo.
  pub readonly own_bytes: Int = 0,
  parser: escapes.Parser,
  line: Line,
  // If typing has broken into the command's own text, how that would read without the echo.
  unbroken: Line? = none,
  // Whether the line has named a password since the last answer, even if that's now drawn over.
  has_named_password: Bool = false,
  dialogue: Dialogue,
  // How the unasked questions end that the due milestone may spell out.
  cues: List<List<u8>> = [],
  terminal_echo: TerminalEcho,
  command_echo: CommandEcho,
  interruption: Interruption,
  // For each byte so far, how many milestones had been reached before it.
  reached_before: ProofOnly<List<Int>> = proof_only([]),
  // The milestone that each line so far has counted as, if it counted.
  printed: ProofOnly<List<Int>> = proof_only([]),
}
  claim @reached <= @milestones.size
  claim every method { @reached >= old @reached and @milestones == old @milestones }

  // Each milestone that's been reached was printed, or else is recorded as passed over.
  claim every due in 0..@reached { @printed.has(due) or @skips.any(skip => skip.due == due) }
  claim @printed.size + @skips.size == @reached
  claim if @skips.is_empty() { @printed == range_list(0, @reached) }

pub spec fn Tracker.has_printed_all_in_order(self) -> Bool {
  @printed == range_list(0, @milestones.size)
}

pub fn Tracker.new(milestones: [Milestone]) -> Tracker {
  claim result.milestones == milestones and result.reached == 0

  Tracker {
    milestones,
    parser: escapes.Parser.new(),
    line: Line.new(),
    dialogue: Dialogue.new(),
    terminal_echo: TerminalEcho.new(),
    command_echo: CommandEcho.new(),
    interruption: Interruption.new(),
  }
}

pub fn Tracker.has_reached_all(self) -> Bool { @reached == @milestones.size }

// Returns how many milestones it would have reached if its current line ended here.
pub fn Tracker.showing(self) -> Size { @find_milestone().map(found => found + 1) else @reached }

// Reads the command's next output, and returns it cut at the end of each milestone's line.
pub fn Tracker.push(edit self, output: [u8]) -> List<Piece> {
  // Nothing is lost, added or reordered.
  claim joined(result) == output
  claim rise_between(result, old @reached, @reached)

  // Each byte's section is the number of milestones that were reached before it.
  claim @reached_before == old @reached_before + labels(result)

  @look_ahead(output)
  var pieces = List<Piece>(), start = 0
  for at, byte in output {
    invariant start <= at and (start == at or at < output.size)
    invariant joined(pieces) == output[..start]
    invariant @reached_before
      == old @reached_before + labels(pieces) + output[start..at].map(_ => Int(@reached))

    section = @reached
    is_from_terminal = not @terminal_echo.is_idle() and @terminal_echo.read_byte(output[at..])
    @read_byte(byte, is_from_terminal)
    if @dialogue.asked is not none { @look_ahead(output[at + 1..]) }
    if @reached != section or at + 1 == output.size {
      pieces.push(Piece { section, bytes: output[start..at + 1] })
      start = at + 1
    }
  }

  pieces
}

fn Tracker.read_byte(edit self, byte: u8, is_from_terminal: Bool) {
  claim @reached_before == old @reached_before + [Int(old @reached)]

  // Only `look_ahead` ends a section in the middle of a line.
  claim byte == '\n' or @reached == old @reached

  @reached_before = proof_only(@reached_before + [Int(@reached)])
  if not is_from_terminal { @own_bytes += 1 }
  match @parser.push(byte) {
    :text => if is_from_terminal { @add_terminal_echo(byte) } else { @add_text(byte) }
    :sequence(sequence) => {
      @line.follow(sequence)
      if edit @unbroken is some(unbroken) { unbroken.follow(sequence) }
    }
    :hidden => {}
  }
}

// Returns the question that the command is showing, which is the line that it has left unfinished.
pub fn Tracker.question(self) -> Question? {
  @dialogue.question(
    try @line.text,
    @reached,
    text => @milestones.any(milestone => matches(milestone, text)),
  )
}

// Returns how many of a section's questions with these words have been answered, but not yet asked.
pub fn Tracker.count_unasked(self, words: [u8], section: Size) -> Size {
  @dialogue.count_unasked(words, section)
}

// Returns the unfinished line at which a Ctrl-C has stopped the command, if one has.
pub fn Tracker.interrupted_text(self) -> [u8]? { @interruption.interrupted_text(try @line.text) }

pub fn Tracker.mentions_password(self) -> Bool {
  @has_named_password or names_password(@line.text else [])
}

// Notes keys that were sent to the command, and the question that they finish answering, if any.
pub fn Tracker.hear_typing(edit self, keys: [u8], answered: Question? = none) {
  claim @reached == old @reached

  if keys.any(ends_answer) { @has_named_password = false }
  @keep_own_text()
  if answered is some(question) and ends_line(keys) { @notice_shown(question) }
  if answered is some(question) and question.plainly_ends(@unbroken?.text else []) {
    @unbroken = none
  }

  @dialogue.hear_typing(@line.text else [], keys, answered)
  if answered is not none { @update_cues() }
}

// Notes that keys have now gone to the command's terminal, which may be a while after they're
// typed.
pub fn Tracker.await_echo(edit self, keys: [u8], terminal: TerminalModes?) {
  claim @reached == old @reached

  @interruption.hear_keys(@line.text else [], keys, terminal?.has(:icanon) == false)
  if terminal is some(modes) { @terminal_echo.add_keys(keys, modes) }
  if terminal?.has(:echo) == true {
    @command_echo = CommandEcho.new()
  } else {
    @command_echo.add_keys(keys)
  }
}

fn Tracker.keep_own_text(edit self) {
  if @unbroken is not none { return }
  line = @line.text else return
  text = @dialogue.own_text(line).last_items(line.size - (@line.echo?.end else 0))
  if not text.trim().is_empty() { @unbroken = Line.new(text) }
}

// Ends the current line. Call it when the output ends, since the last line may have no line feed.
//
// A later milestone counts for those before it. Otherwise a command that left one out would seem
// to be stuck there, and a switch would repeat every section since.
pub fn Tracker.end_line(edit self) {
  claim match (old self).find_milestone() {
    some(found) => @reached == found + 1 and @printed == old @printed + [Int(found)]
    none => @reached == old @reached and @printed == old @printed
  }

  section = @reached
  if @find_milestone() is some(printed) { @reach(printed) }
  @start_line(was_milestone: @reached > section)
}

fn Tracker.start_line(edit self, was_milestone: Bool) {
  @has_named_password = false
  @unbroken = none
  @dialogue.end_line(@line.end() else [], @reached, was_milestone)
  @interruption.start_line(is_echo_awaited: @terminal_echo.awaited_bytes() > 0)
  @dialogue.start_line(@terminal_echo.awaited_bytes() + @command_echo.awaited_bytes())
  if was_milestone { @update_cues() }
}

// The echo of Enter ends the line on the screen, but the command's own line goes on. So a line that
// the terminal has cut short may be the milestone that's due, but is no reason to pass over that.
fn Tracker.break_line(edit self, is_from_terminal: Bool) {
  claim if is_from_terminal { @skips == old @skips }

  // A line that's only the terminal's echo never counts.
  claim if old @line.text is some(line) and old @line.echo == Span { start: 0, end: line.size } {
    @reached == old @reached
  }

  section = @reached
  unbroken = @unbroken.take()
  if is_from_terminal and @find_milestone() != section {
    @start_line(was_milestone: false)
  } else {
    @end_line()
  }

  if @reached == section { @unbroken = unbroken }
}

// Returns the first milestone still to come that the current line reads as.
fn Tracker.find_milestone(self) -> Size? {
  claim if result is some(found) {
    @reached <= found < @milestones.size and @line.text is not none
  }

  claim if @spells_due_milestone() { result == @reached }
  claim if not @spells_due_milestone()
      and @line.text is some(line)
      and @text_starts(line) returns starts {
    every at in @reached..@milestones.size {
      if at <= (result else at) {
        (result == at)
          == ((@readings().shown is not none
              and starts.any(start => reads_as(@milestones[at], line, start, @line.echo)))
            or (@readings().unbroken is some(own) and matches(@milestones[at], own)))
      }
    }
  }

  // A line that's only the terminal's echo counts for nothing by itself.
  claim if @line.text is some(line) and @line.echo == Span { start: 0, end: line.size } {
    result is none or @unbroken is not none
  }

  line = try @line.text
  if @unbroken is none and @line.echo == Span { start: 0, end: line.size } { return none }
  if @spells_due_milestone() { return @reached }
  readings = @readings()
  starts: List<Int> = if readings.shown is none { [] } else { @text_starts(line) }
  skipped = try @milestones[@reached..].find_where(milestone => {
    starts.any(start => reads_as(milestone, line, start, @line.echo))
      or (readings.unbroken is some(own) and matches(milestone, own))
  })

  @reached + skipped
}

// The two texts that may make the current line a milestone: the line as it's shown, and as it would
// read if no typing had broken into it.
data Readings { shown: [u8]? = none, unbroken: [u8]? = none }

// This is the one place where a Ctrl-C changes how a line is matched. A line that ends in what one
// left only counts as it would read without the typing.
fn Tracker.readings(self) -> Readings {
  claim result.shown
    == if @line.text is some(line) and @interruption.ends(line) { none } else { @line.text }

  line = @line.text else return Readings {}
  if not @interruption.ends(line) { return Readings { shown: line, unbroken: @unbroken?.text } }
  text = @unbroken?.text else return Readings {}

  // A command that redraws its line has drawn the answer that was cut short as if it were its own.
  Readings { unbroken: if @line.echo is none { @interruption.without_answer(text) } else { text } }
}

// Returns each place where the command's own text may start, in a line that has ended.
fn Tracker.text_starts(self, line: [u8]) -> List<Int> {
  claim every start in result { 0 <= start <= line.size }
  claim if @line.echo is none { result == @dialogue.text_starts(line, @reached) }

  var starts = @dialogue.text_starts(line, @reached)
  if @line.echo is some(echo) and echo.end < line.size and not echo.is_mixed {
    if @unbroken is none or echo.start == 0 { starts.push(echo.end) }
  }

  starts
}

// Whether the line is this milestone's from `start` on. The terminal's echo can be part of that
// only as the answer to a question that the milestone spells out, as "Site: *" does.
fn reads_as(milestone: Str, line: [u8], start: Int, echoed: Span?) -> Bool {
  require 0 <= start <= line.size
  claim if echoed is none or result { result == matches(milestone, line[start..]) }

  if not matches(milestone, line[start..]) { return false }
  echo = echoed else return true
  if start >= echo.end { return start < line.size }
  if start >= echo.start or echo.end < line.size { return false }
  spells_out(milestone, line[start..echo.start])
}

fn spells_out(milestone: Str, question: [u8]) -> Bool {
  not question.trim().is_empty()
    and (milestone.trim().bytes.starts_with(question.trim())
      or matches(milestone, concat([question, "*"])))
}

fn Tracker.reach(edit self, printed: Size) {
  require @reached <= printed < @milestones.size

  for due in @reached..printed { @skips.push(Skip { due, printed }) }
  @reached = printed + 1
  @printed = proof_only(@printed + [Int(printed)])
}

fn Tracker.add_terminal_echo(edit self, byte: u8) {
  // Some of the command's own text may have come since the keys were typed.
  if (@line.echo?.end else 0) != @line.text?.size { @keep_own_text() }
  @line.add_echo(byte)
  @interruption.hear_echo(@line.text else [])
  if byte == '\n' { @break_line(is_from_terminal: true) }
}

fn Tracker.add_text(edit self, byte: u8) {
  is_echo = @command_echo.read_byte(byte)
  if byte == '\n' {
    return if is_echo { @break_line(is_from_terminal: false) } else { @end_line() }
  }

  if not is_echo and edit @unbroken is some(unbroken) { unbroken.add_text(byte) }
  @line.add_text(byte)
  if is_echo {
    @interruption.hear_echo(@line.text else [])
  } else if byte > ' ' and (@dialogue.asked is not none or not @cues.is_empty()) {
    @follow_question()
  }

  if byte.is_letter() and ends_in_password_word(@line.text else []) { @has_named_password = true }
}

// Whether the line is this milestone's, apart from the spaces around either.
fn matches(milestone: Str, line: [u8]) -> Bool {
  claim if not milestone.has('*') { result == (line.trim() == milestone.trim()) }

  (head, after_star) = milestone.trim().cut('*')
  var rest = line.trim().strip_prefix(head) else return false
  starred = after_star else return rest.is_empty()
  parts = starred.split('*').list()
  for part in parts[..parts.size - 1] {
    at = rest.find_bytes(part) else return false
    rest = rest[at + part.size..]
  }

  rest.ends_with(parts[parts.size - 1])
}
