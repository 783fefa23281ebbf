// Follows one of the two commands: what it has written, how far that takes it, and how it ended.
import exec { TerminalModes }
import ./dialogue { Question }
import ./handover { Progress, Status }
import ./milestones { Milestone, Piece, Tracker, joined, rise_between }
import ./speaker_log { SpeakerLog }
import ./transcript { Transcript }

pub table Role | label: Str | title: Str {
  live         | "live"     | "the live command"
  stand_in     | "stand-in" | "the stand-in"
}

// What one command has written since the last wait, and where that leaves it. It `has_acted` if
// it ended, or wrote anything but its terminal's echo.
pub data Report { pieces: List<Piece>, progress: Progress, has_acted: Bool }

pub spec fn pieces_in(report: Report?) -> [Piece] {
  if report is some(heard) { heard.pieces } else { [] }
}

// How long a command may take to go on from a late milestone's question, before that line is ended.
const late_line_time = 100ms

pub type Actor {
  role: Role,
  pub readonly tracker: Tracker,
  pub transcript: Transcript,
  // A command that's never started is as good as broken.
  pub readonly status: Status = :broken,
  // None until the command writes or ends, and again once that has been reported.
  pub readonly unreported: List<Piece>? = none,
  has_acted: Bool = false,
  // When to take it that the command has no more to print of a late milestone's line.
  pub readonly late_line_ends_at: Duration? = none,
}
  claim if @status is :completed { @tracker.reached == @tracker.milestones.size }
  claim rise_between(@unreported else [], 0, @tracker.reached)
  claim every method except [hear_output, take_report] {
    (@unreported else []) == (old @unreported else [])
  }

pub fn Actor.new(role: Role, milestones: [Milestone]) -> Actor {
  Actor { role, tracker: Tracker.new(milestones), transcript: Transcript.new() }
}

pub fn Actor.start(edit self) { @status = :running }

pub fn Actor.progress(self) -> Progress { Progress { reached: @tracker.reached, status: @status } }

// Notes keys that are meant for the command, and the question that they finish answering, if any.
pub fn Actor.hear_typing(edit self, typed: [u8], answered: Question?) {
  @tracker.hear_typing(typed, answered)
}

// Notes that keys have now gone to the command's terminal, which is in these modes.
pub fn Actor.await_echo(edit self, typed: [u8], modes: TerminalModes?) {
  @tracker.await_echo(typed, modes)
}

pub fn Actor.hear_output(edit self, bytes: [u8], edit log: SpeakerLog) {
  claim @unreported is some(pieces) and joined(pieces) == joined(old @unreported else []) + bytes

  (before, own_bytes) = (@tracker.reached, @tracker.own_bytes)
  pieces = @tracker.push(bytes)
  for piece in pieces { @transcript.add_output(piece) }
  @unreported = (@unreported.take() else []) + pieces
  if @tracker.own_bytes > own_bytes { @has_acted = true }
  @log_milestones(before, edit log)
}

// Ends the line of a milestone whose question came after its answer, if nothing has followed it.
pub fn Actor.end_late_line(edit self, now: Duration, edit log: SpeakerLog) {
  due = @late_line_ends_at.take() else (now + late_line_time)
  if not @tracker.is_at_late_milestone() { return }
  if now < due {
    @late_line_ends_at = due
    return
  }

  before = @tracker.reached
  @tracker.end_line()
  if @unreported is none { @unreported = some([]) }
  @log_milestones(before, edit log)
}

// Its last line can be a milestone with no line feed, unless it's a question that `is_unanswered`.
pub fn Actor.hear_exit(
  edit self,
  status: exec.ExitStatus,
  is_unanswered: Bool,
  edit log: SpeakerLog,
) {
  claim @status is not :running
  claim (@status is :completed) == (status is :exited(0) and @tracker.has_reached_all())

  before = @tracker.reached
  if not is_unanswered { @tracker.end_line() }
  @has_acted = true
  @status = if status is :exited(0) and @tracker.has_reached_all() { :completed } else { :broken }
  if @unreported is none { @unreported = some([]) }
  @log_milestones(before, edit log)

  due = @tracker.milestones.get(@tracker.reached)
  place = if due is some(line) { " before \"{line}\"" } else { "" }
  log.note("{@role.label} {describe(status)}{place}")
}

pub fn Actor.take_report(edit self) -> Report? {
  claim result?.pieces == old @unreported
  claim if result is some(report) { rise_between(report.pieces, 0, report.progress.reached) }

  pieces = try @unreported.take()
  Report { pieces, progress: @progress(), has_acted: replace(edit @has_acted, false) }
}

fn Actor.log_milestones(self, before: Size, edit log: SpeakerLog) {
  milestones = @tracker.milestones
  for at in before..@tracker.reached {
    verb = if @tracker.skips.any(skip => skip.due == at) { "passed over" } else { "reached" }
    log.note("{@role.label} {verb} {at + 1}/{milestones.size}, \"{milestones[at]}\"")
  }
}

fn describe(status: exec.ExitStatus) -> Text {
  match status {
    :exited(code) => "exited with {code}"
    :killed(signal) => "was killed by signal {signal}"
    :not_runnable => "couldn't start (sh isn't a program)"
    :failed(cause) => "couldn't start ({cause})"
    :canceled | :timed_out | :needs_terminal | :too_large => "was stopped"
  }
}
