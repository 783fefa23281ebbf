// Runs the live command and the stand-in, each on a terminal of its own, and follows their
// progress.
import children { Children }
import exec
import sockets { SignalQueue }
import system
import tasks
import ./demo { Plan }
import ./dialogue { AnswerEcho, Question, is_plain_question }
import ./handover { Progress, Status }
import ./holdback { Holdback, Typing }
import ./keys { Keys }
import ./milestones { Piece, Skip, Tracker, joined, rise_between }
import ./muffler { Muffler, settle_time }
import ./queries { Inbox, Reply }
import ./retries { Retries }
import ./screen
import ./speaker_log { SpeakerLog }
import ./transcript { Prompt, Transcript }

pub table Role | label: Str | title: Str {
  live         | "live"     | "the live command"
  stand_in     | "stand-in" | "the stand-in"
}

// What one command has written since the last wait, and where that leaves it. It `has_acted` if
// it ended, or wrote anything but its terminal's echo.
pub data Report { pieces: List<Piece>, progress: Progress, has_acted: Bool }

pub spec fn pieces_in(report: Report?) -> [Piece] {
  if report is some(heard) { heard.pieces } else { [] }
}

// What happened during a wait. A command that neither wrote nor ended has no report. The
// `typings` are those of the keys that were passed on, which was after that output.
pub data News {
  live: Report?,
  stand_in: Report?,
  keys: Keys,
  typings: List<Typing>,
  is_resized: Bool,
}

// In a show, a pause ends when the live command prints or ends, or the speaker types.
pub spec fn News.ends_pause(self) -> Bool { @live is not none or not @keys.typed.is_empty() }

// In a rehearsal typing doesn't end one, since the speaker may keep still on stage.
pub spec fn News.ends_rehearsed_pause(self) -> Bool {
  // So a show never measures the same pause as longer.
  claim if result { @ends_pause() }

  @live is some(report) and report.has_acted
}

type Actor {
  tracker: Tracker,
  transcript: Transcript,
  // A command that's never started is as good as broken.
  status: Status = :broken,
  // None until the command writes or ends, and again once that has been reported.
  unreported: List<Piece>? = none,
  has_acted: Bool = false,
  // Input that the command has no room for yet.
  unsent: List<u8> = [],
}
  claim if @status is :completed { @tracker.reached == @tracker.milestones.size }
  claim rise_between(@unreported else [], 0, @tracker.reached)

pub type Cast {
  pub log: SpeakerLog,
  children: Children<Role>,
  actors: [Actor; 2],
  started_at: MonotonicTime,
  pub readonly is_input_open: Bool = true,
  is_input_mid_line: Bool = false,
  // Keys that came in along with a Ctrl-T. They wait a turn, so that the switch can come first.
  deferred_keys: List<u8> = [],
  unreported_typings: List<Typing> = [],
  is_live_dismissed: Bool = false,
  // What the live command was asking when it ended or was dismissed, until the next answer.
  abandoned_question: Question? = none,
  // Whether the live command is asking for a password, or went while it was, until that's answered.
  is_password_due: Bool = false,
  // Its prompt at the latest key of a password, or when it went.
  password_prompt: Prompt = Prompt {},
  // Whether the last key ended a password.
  was_password_answered: Bool = false,
  // When to look at its echo again, since it may turn that off just after a prompt.
  look_again_at: Duration? = none,
  // When to take it that the stand-in has no more to print of a late milestone's line.
  late_line_ends_at: Duration? = none,
  inbox: Inbox,
  holdback: Holdback,
  retries: Retries,
  muffler: Muffler,
  // How this program left the stand-in's terminal, if it has turned its echo off.
  muted_modes: exec.TerminalModes? = none,
  // Whether the stand-in has been sent a Ctrl-S, and no Ctrl-Q since.
  is_stand_in_frozen: Bool = false,
  // From a request for a switch, until Ctrl-S is pressed at the stand-in's own screen.
  is_freezing_unwanted: Bool = false,
}
  claim every method except [stop_live] { @is_live_dismissed == old @is_live_dismissed }

  // Output is kept as it is from when it's heard until it's reported.
  claim every method except [wait, hear_output, take_report] {
    every at, actor in @actors {
      (actor.unreported else []) == ((old @actors)[at].unreported else [])
    }
  }

const input_chunk_bytes = 4096
const max_queued_input_bytes = 1 << 20

// How long a command has to clean up, between SIGTERM and SIGKILL.
pub const grace = 2s

// Runs the line in $1. Left to itself, a shell dies of a signal that its program handles, and so
// hangs up on that program or hides its exit code. Only bash gets that right for Ctrl-C.
const launcher = """
  trap 'wait; exit 143' TERM
  test "$BASH_VERSION" || trap 'if test $? != 0; then trap - INT; kill -INT $$; fi' INT
  eval "shift; $1"
  """

// Until its commands are started, it only hears the speaker.
pub fn Cast.new(plan: Plan, take log: SpeakerLog) -> Cast {
  actor = Actor { tracker: Tracker.new(plan.milestones), transcript: Transcript.new() }
  Cast {
    log,
    children: Children<Role>.new(max_queued_input_bytes),
    actors: [actor, actor],
    started_at: Clock.monotonic(),
    inbox: Inbox.new(),
    holdback: Holdback.new(),
    retries: Retries.new(),
    muffler: Muffler.new(),
  }
}

pub fn Cast.start(folder: Path, plan: Plan) -> Cast {
  var cast = Cast.new(plan, SpeakerLog.open(folder))
  cast.launch(:live, plan.live, folder)
  if plan.stand_in is some(line) { cast.launch(:stand_in, line, folder) }
  cast
}

fn Cast.launch(edit self, role: Role, line: Str, folder: Path) {
  (columns, rows) = window_size(role)
  options = exec.Start {
    // On a pipe, most programs would hold their output back, and so seem to have stalled.
    input: :terminal,
    output: :terminal,
    error: :pipe,
    rows,
    columns,
    folder,
    group: :tree(0s),
  }

  started = exec.start(exec.any_program("sh", ["-c", launcher, "sh", line]), options)
  if not @children.add(role, started, stop: exec.StopOptions { grace }) {
    panic("each role is launched once")
  }

  @actors[Int(role)].status = :running
}

// The stand-in's window leaves out the row that its label takes.
fn window_size(role: Role) -> (Int, Int) {
  window = screen.window() else return (80, 24)
  (window.columns, if role is :stand_in { window.rows - 1 } else { window.rows })
}

// Returns the time since the commands were started.
pub fn Cast.now(self) -> Duration { Clock.monotonic() - @started_at }

pub fn Cast.progress(self, role: Role) -> Progress {
  actor = @actors[Int(role)]
  Progress { reached: actor.tracker.reached, status: actor.status }
}

pub fn Cast.first_skip(self, role: Role) -> Skip? { @actors[Int(role)].tracker.skips.first() }

// Whether the command has printed every milestone in order, and then exited with 0.
pub spec fn Cast.kept_to_plan(self, role: Role) -> Bool {
  actor = @actors[Int(role)]
  actor.tracker.has_printed_all_in_order() and actor.status is :completed
}

// Waits until something happens, or `until` comes, and passes the speaker's typing on.
pub fn Cast.wait(edit self, resizes: SignalQueue, until: Duration? = none) -> News {
  // Only a command's own output is reported as that, so its errors never reach the audience.
  claim before Cast.hear_output(_, role, bytes) {
    last Children<Role>.next returned some(:output(writer, output))
      and role == writer
      and bytes == output
  }

  claim never uses Tracker.push except [Cast.hear_output]
  claim after Children<Role>.next returned some(:output(_, _)) { Cast.hear_output called }

  // No key gets around the Muffler, and it hears whenever the stand-in writes.
  claim Cast.feed_stand_in called
  claim never uses Cast.send_to except [
    Cast.send,
    Cast.send_reply,
    Cast.feed_stand_in,
    Cast.unfreeze_stand_in,
  ]
  claim after Children<Role>.next returned some(:output(:stand_in, _) | :error(:stand_in, _)) {
    Muffler.hear_stand_in called
  }

  // Nor does any get around the Holdback, which only a switch opens, or the Retries.
  claim Cast.release_typing called and Cast.sift_typing called
  claim never uses Retries.add except [Cast.release_typing]
  claim never uses Muffler.add except [Cast.sift_typing, Cast.send_reply, Cast.answer_queries]
  claim Holdback.switch never called

  // The news is whole, and up to date.
  claim Cast.take_report(role: Role.live) called and Cast.take_report(role: Role.stand_in) called
  claim every Cast.take_report(_, role) returned report {
    report == if role is :live { result.live } else { result.stand_in }
  }

  claim every actor in @actors { actor.unreported is none }
  claim if result.live is some(report) { report.progress == @progress(:live) }
  claim if result.stand_in is some(report) { report.progress == @progress(:stand_in) }

  release_due = @release_typing()
  @sift_typing()

  // Keys are only written during a wait, so this is the time to look at the echo that they'll meet.
  @feed_stand_in()

  // Ctrl-C unfreezes a terminal, but a frozen stand-in would never get far enough to be sent it.
  if @is_freezing_unwanted or @holdback.held_bytes > 0 { @unfreeze_stand_in() }
  @watch_live_echo()
  deadlines: [Duration?; 6] = [
    until,
    release_due,
    @retries.next_deadline(),
    @muffler.next_deadline(),
    @look_again_at,
    @late_line_ends_at,
  ]
  deadline = deadlines.filter_map(due => due).min() else forever
  deferred = replace(edit @deferred_keys, [])
  time_left = if deferred.is_empty() { deadline - @now() } else { 0s }
  wants_input = deferred.is_empty() and @wants_input()
  (_, input, resize, _) = tasks.race(
    () => @children.wait(),
    () => read_input(wants_input),
    () => resizes.next(),
    () => tasks.sleep(time_left),
  )

  while @children.next() is some(event) {
    if event is :output(:stand_in, _) | :error(:stand_in, _) { @muffler.hear_stand_in(@now()) }
    if event is :output(:live, _) | :error(:live, _) { @look_again_at = @now() + settle_time }
    if event is :output(:stand_in, bytes) { @answer_queries(bytes) }
    match event {
      :output(role, bytes) => @hear_output(role, bytes)
      :error(role, bytes) => {
        @log.add(role.label, bytes)
        @actors[Int(role)].transcript.add_errors(bytes)
      }
      :exited(role, result) => @hear_exit(role, result.status)
      :writable(role) => @send_unsent(role)
    }
  }

  @end_late_line()
  if resize is not none {
    for role in Role.all {
      (columns, rows) = window_size(role)
      _ = @children.resize(role, rows, columns)
    }
  }

  pressed = if deferred.is_empty() { @hear_input(input) } else { @hear_keys(deferred) }
  News {
    live: @take_report(:live),
    stand_in: @take_report(:stand_in),
    keys: pressed,
    typings: replace(edit @unreported_typings, []),
    is_resized: resize is not none,
  }
}

// One command that isn't reading mustn't keep input from the other. But if neither is, a pipe such
// as `yes` has to wait.
fn Cast.wants_input(self) -> Bool {
  has_room = Role.all.any(role => @progress(role).status is :running and not @is_backed_up(role))
  @is_input_open and (has_room or not Role.all.any(role => @is_backed_up(role)))
}

fn Cast.is_backed_up(self, role: Role) -> Bool {
  held_bytes = @holdback.held_bytes + @retries.held_bytes
  is_holding_too_much = role is :stand_in and held_bytes > max_queued_input_bytes
  not @actors[Int(role)].unsent.is_empty() or (is_holding_too_much and not @is_typing_futile())
}

// Whether, short of a switch, no more keys can reach either command.
pub fn Cast.is_typing_futile(self) -> Bool { @holdback.is_stuck(@progress(:live)) }

fn read_input(is_wanted: Bool) -> Stdin.read {
  if is_wanted { return Stdin.read(input_chunk_bytes) }
  _ = tasks.sleep(forever)
  :canceled
}

fn Cast.hear_input(edit self, input: Stdin.read) -> Keys {
  match input {
    :ok(bytes) => {
      (replies, typed) = queries.split_replies(bytes)
      for reply in take replies { @send_reply(reply) }
      (first, rest) = keys.cut_after_switch(typed)
      @deferred_keys = rest
      return @hear_keys(first)
    }
    :timed_out | :canceled => return Keys {}
    :closed => {}
    :failed(cause) => @log.note("input can't be read ({cause})")
    :malformed => @log.note("input can't be read")
  }

  @is_input_open = false
  @send_end_of_input()
  Keys {}
}

fn Cast.hear_keys(edit self, input: [u8]) -> Keys {
  pressed = Keys.of(input)
  if @is_live_dismissed and pressed.typed.has(keys.freeze) { @is_freezing_unwanted = false }
  if pressed.asks_to_switch { @is_freezing_unwanted = true }

  // What comes before a Ctrl-C isn't held back with it.
  cut = pressed.typed.find_or_end(keys.interrupt)
  for typed in [pressed.typed[..cut], pressed.typed[cut..]] {
    if typed.is_empty() or @is_typing_futile() { continue }
    typing = @send(typed, @answered_by(typed))
    @unreported_typings.push(typing)
    @is_input_mid_line = typed.last() is not some('\n' | '\r')
  }

  pressed
}

fn Cast.send_end_of_input(edit self) {
  // In the middle of a line, a terminal takes the first Ctrl-D only as the end of that line.
  if @is_input_mid_line { _ = @send([keys.end_of_input]) }
  _ = @send([keys.end_of_input])
}

fn Cast.shown_role(self) -> Role {
  if @is_live_dismissed { :stand_in } else { :live }
}

// Returns the question on the screen, if these keys finish answering it.
fn Cast.answered_by(edit self, typed: [u8]) -> Question? {
  shown = @shown_role()
  if not keys.ends_line(typed) and not @reads_single_keys(shown) { return none }
  abandoned = @abandoned_question.take()
  question = @actors[Int(shown)].tracker.question() else return abandoned

  // The answer was begun at the live command, so that knows where it starts.
  if abandoned?.words == question.words { abandoned } else { question }
}

fn Cast.reads_single_keys(self, role: Role) -> Bool {
  @modes(role) is some(modes) and not modes.has(:icanon)
}

// The live command's question stays on the screen when it goes, so the speaker may yet answer it.
fn Cast.keep_live_question(edit self) {
  if not @is_live_listening() { return }
  @abandoned_question = @actors[Int(Role.live)].tracker.question()
  earlier = replace(edit @password_prompt, @actors[Int(Role.live)].transcript.prompt())
  asks_again = not earlier.words().is_empty() and earlier.words() == @password_prompt.words()

  // It may have had its password, and just not turned its echo back on.
  if @abandoned_question is none and @was_password_answered and not asks_again {
    @is_password_due = false
  }
}

fn Cast.is_live_listening(self) -> Bool {
  @progress(:live).status is :running and not @is_live_dismissed
}

// A prompt that draws stars sets the same modes as a shell does, so only its words can tell.
fn Cast.is_live_asking_password(self) -> Bool {
  modes = @modes(:live) else return false
  not modes.has(:echo)
    and (modes.has(:icanon) or @actors[Int(Role.live)].tracker.mentions_password())
}

fn Cast.watch_live_echo(edit self) {
  if @is_live_listening() { @is_password_due = @is_live_asking_password() }
  if @look_again_at is some(due) and due <= @now() { @look_again_at = none }
}

fn Cast.modes(self, role: Role) -> exec.TerminalModes? {
  :ok(modes) = Exec.modes(try Exec.stream(try @children.child(role), :input)) else return none
  modes
}

// Gives the stand-in whatever keys it may have by now.
fn Cast.feed_stand_in(edit self) {
  claim after Muffler.next_action returned some(:send(allowed)) {
    Cast.send_to(typed: allowed) called
  }

  claim before Cast.send_to(_, role, typed) {
    role is :stand_in
      and last Muffler.next_action returned some(:send(allowed))
      and typed == allowed
  }

  while not @muffler.is_idle() {
    match @muffler.next_action(@stand_in_modes(), @now()) else return {
      :mute => if not @mute_stand_in() { return }
      :unmute => @unmute_stand_in()
      :send(typed) => {
        @send_to(:stand_in, typed)
        if typed.last_where(key => key == keys.freeze or key == keys.unfreeze) is some(key) {
          @is_stand_in_frozen = key == keys.freeze
        }
      }
    }
  }
}

fn Cast.stand_in_modes(self) -> muffler.Modes {
  muffler.Modes {
    is_echoing: @is_echoing(:stand_in),
    reads_single_keys: @reads_single_keys(:stand_in),
  }
}

fn Cast.unfreeze_stand_in(edit self) {
  // It only sends Ctrl-Q, and only to a terminal that keeps that key from its command.
  claim before Cast.send_to(_, role, typed) {
    role is :stand_in
      and typed == [0x11]
      and last Cast.modes(role: Role.stand_in) returned some(found)
      and found.has(:ixon)
  }

  was_frozen = replace(edit @is_stand_in_frozen, false)
  if was_frozen and @modes(:stand_in) is some(modes) and modes.has(:ixon) {
    @send_to(:stand_in, [keys.unfreeze])
  }
}

fn Cast.is_echoing(self, role: Role) -> Bool { @modes(role) is some(modes) and modes.has(:echo) }

fn Cast.mute_stand_in(edit self) -> Bool {
  var modes = @modes(:stand_in) else return false
  modes.set([:echo], false)
  @muted_modes = modes
  @set_stand_in_modes(modes)
}

// A stand-in that has changed its modes meanwhile may be doing its own echoing.
fn Cast.unmute_stand_in(edit self) {
  var modes = @muted_modes.take() else return
  if @modes(:stand_in) != modes { return }
  modes.set([:echo], true)
  _ = @set_stand_in_modes(modes)
}

fn Cast.set_stand_in_modes(edit self, modes: exec.TerminalModes) -> Bool {
  stand_in = @children.child(:stand_in) else return false
  terminal = Exec.stream(stand_in, :input) else return false
  :failed(cause) = Exec.set_modes(terminal, modes) else return true
  @log.note("the stand-in's echo can't be changed ({cause})")
  false
}

fn Cast.send(edit self, typed: [u8], take answered: Question? = none) -> Typing {
  // Both commands get the same keys, and the stand-in only by way of the Holdback.
  claim Holdback.add.calls.size == 1
  claim before Holdback.add(_, typing, _) {
    typing.keys == typed and typing.live_reached == (old self).progress(:live).reached
  }

  claim Cast.send_to.calls.size == if @is_live_dismissed { 0 } else { 1 }
  claim before Cast.send_to(_, role, sent) { role is :live and sent == typed }

  @watch_live_echo()
  if edit answered is some(question) { question.answer.echo = @answer_echo() }
  if not @is_live_dismissed {
    @actors[Int(Role.live)].tracker.hear_typing(typed, answered)
    @send_to(:live, typed)
  }

  typing = Typing {
    keys: typed,
    answered,
    interrupted: if typed.has(keys.interrupt) {
      @actors[Int(Role.live)].tracker.question()
    } else {
      none
    },
    prompt: @current_prompt(),
    is_password: @is_password_due,
    is_echoed_by_live: not @is_live_dismissed and @is_echoing(:live),
    is_read_singly: @reads_single_keys(:live),
    starts_mid_line: @is_input_mid_line,
    live_reached: @progress(:live).reached,
    live_showing: @actors[Int(Role.live)].tracker.showing(),
  }

  @holdback.add(typing, @now())
  if @is_password_due { @password_prompt = typing.prompt }
  if keys.ends_line(typed) { @actors[Int(Role.live)].transcript.restart() }
  @was_password_answered = @is_password_due and typed.last() is some(key) and keys.ends_answer(key)
  if @was_password_answered { @is_password_due = false }
  typing
}

fn Cast.answer_echo(self) -> AnswerEcho {
  if @is_password_due { :hidden } else if @is_echoing(@shown_role()) { :terminal } else { :own }
}

// A password is typed at the live command's prompt, even if that command has gone. The end of the
// input is typed at none, so it's never dropped as a retry.
fn Cast.current_prompt(self) -> Prompt {
  if not @is_input_open { return Prompt {} }
  if @is_password_due and not @is_live_listening() { return @password_prompt }
  @actors[Int(@shown_role())].transcript.prompt()
}

// Passes on the typing that no Ctrl-C holds back any longer. Returns when to try again.
fn Cast.release_typing(edit self) -> Duration? {
  claim before Holdback.next(_, live, stand_in_reached, _) {
    live == (old self).progress(:live)
      and stand_in_reached == (old self).progress(:stand_in).reached
  }

  claim after Holdback.next returned some(released) { Retries.add(typing: released) called }
  claim before Retries.add(_, typing) {
    last Holdback.next returned some(released)
      and typing == released
      and Retries.add.calls.size + 1 == Holdback.next.calls.size
  }

  now = @now()
  while @holdback.next(@progress(:live), @progress(:stand_in).reached, now) is some(typing) {
    @retries.add(typing)
  }

  @holdback.next_deadline(now)
}

// Passes on the typing that the stand-in may have by now, without the retries that it has no use
// for.
fn Cast.sift_typing(edit self) {
  claim after Retries.next returned some(typing) { Muffler.add(typed: typing.keys) called }
  claim before Muffler.add(_, typed, is_hidden) {
    last Retries.next returned some(typing)
      and typed == typing.keys
      and is_hidden == typing.is_password
      and Muffler.add.calls.size + 1 == Retries.next.calls.size
  }

  now = @now()
  while @retries.next_deadline() is not none {
    modes = if @progress(:stand_in).status is :running { some(@stand_in_modes()) } else { none }
    edit stand_in = @actors[Int(Role.stand_in)]
    typing = @retries.next(stand_in.tracker, edit stand_in.transcript, modes, now) else return
    if typing.answered is not none and typing.is_echoed_by_live and @muffler.end_doubt(now) {
      @unmute_stand_in()
    }

    @actors[Int(Role.stand_in)].tracker.hear_typing(typing.keys, typing.answered)
    @muffler.add(typing.keys, typing.is_password)
  }
}

// The stand-in never saw this typing, so whatever it answered or ended is still open.
fn Cast.undo_typing(edit self, dropped: [Typing]) {
  first = dropped.first() else return
  @is_input_mid_line = first.starts_mid_line
  if dropped.first_where(typing => typing.is_password) is some(typing) {
    @is_password_due = true
    @password_prompt = typing.prompt
  }

  if dropped.filter_map(typing => typing.answered else typing.interrupted).first()
      is some(question) {
    @abandoned_question = question
  }

  if not @is_input_open { @send_end_of_input() }
}

fn Cast.answer_queries(edit self, stand_in_output: [u8]) {
  @muffler.add(@inbox.hear_output(stand_in_output), is_hidden: false)
}

// After a switch, a reply that the stand-in isn't waiting for is to a query that was replayed.
fn Cast.send_reply(edit self, take reply: Reply) {
  claim before Cast.send_to(_, role, _) { role is :live }

  if not @is_live_dismissed { @send_to(:live, reply.bytes) }
  if @inbox.answer(reply) {
    @muffler.add(reply.bytes, is_hidden: false)
  } else if not @is_live_dismissed {
    @inbox.keep(reply)
  }
}

fn Cast.send_to(edit self, role: Role, typed: [u8]) {
  modes = @modes(role)
  @actors[Int(role)].tracker.await_echo(typed, modes)
  @actors[Int(role)].unsent.extend(typed)
  @send_unsent(role)
}

fn Cast.send_unsent(edit self, role: Role) {
  edit unsent = @actors[Int(role)].unsent
  if @children.send(role, unsent) is not :full { unsent.clear() }
}

fn Cast.take_report(edit self, role: Role) -> Report? {
  claim result?.pieces == (old @actors)[Int(role)].unreported
  claim if result is some(report) { rise_between(report.pieces, 0, report.progress.reached) }

  pieces = try @actors[Int(role)].unreported.take()
  has_acted = replace(edit @actors[Int(role)].has_acted, false)
  Report { pieces, progress: @progress(role), has_acted }
}

fn Cast.hear_output(edit self, role: Role, bytes: [u8]) {
  claim @actors[Int(role)].unreported is some(pieces)
    and joined(pieces) == joined((old @actors)[Int(role)].unreported else []) + bytes

  before = @progress(role).reached
  edit actor = @actors[Int(role)]
  own_bytes = actor.tracker.own_bytes
  pieces = actor.tracker.push(bytes)
  for piece in pieces { actor.transcript.add_output(piece) }
  actor.unreported = (actor.unreported.take() else []) + pieces
  if actor.tracker.own_bytes > own_bytes { actor.has_acted = true }
  @log_milestones(role, before)
}

fn Cast.end_late_line(edit self) {
  now = @now()
  due = @late_line_ends_at.take() else (now + settle_time)
  before = @progress(:stand_in).reached
  edit actor = @actors[Int(Role.stand_in)]
  if not actor.tracker.is_at_late_milestone() { return }
  if now < due {
    @late_line_ends_at = due
    return
  }

  actor.tracker.end_line()
  if actor.unreported is none { actor.unreported = some([]) }
  @log_milestones(:stand_in, before)
}

fn Cast.hear_exit(edit self, role: Role, status: exec.ExitStatus) {
  claim @progress(role).status is not :running
  claim (@progress(role).status is :completed)
    == (status is :exited(0) and @actors[Int(role)].tracker.has_reached_all())

  if role is :live { @keep_live_question() }
  before = @progress(role).reached
  is_unanswered = role is :live and status is not :exited(0) and @is_question_interrupted()
  edit actor = @actors[Int(role)]
  if not is_unanswered { actor.tracker.end_line() }
  actor.unsent.clear()
  actor.has_acted = true
  actor.status = if status is :exited(0) and actor.tracker.has_reached_all() {
    :completed
  } else {
    :broken
  }

  if actor.unreported is none { actor.unreported = some([]) }
  @log_milestones(role, before)

  tracker = @actors[Int(role)].tracker
  place = if tracker.milestones.get(tracker.reached) is some(line) {
    " before \"{line}\""
  } else {
    ""
  }

  @log.note("{role.label} {describe(status)}{place}")
}

// A question may read as a milestone by itself. If that counted when a Ctrl-C killed the live
// command, a switch would wait for a stand-in that no answer can reach.
fn Cast.is_question_interrupted(self) -> Bool {
  live = @actors[Int(Role.live)].tracker
  stand_in = @actors[Int(Role.stand_in)].tracker
  text = live.interrupted_text() else return false
  stand_in.reached < live.showing()
    and (is_plain_question(text) or stand_in.showing() == live.showing())
}

fn Cast.log_milestones(edit self, role: Role, before: Size) {
  tracker = @actors[Int(role)].tracker
  for at in before..tracker.reached {
    verb = if tracker.skips.any(skip => skip.due == at) { "passed over" } else { "reached" }
    @log.note(
      "{role.label} {verb} {at + 1}/{tracker.milestones.size}, \"{tracker.milestones[at]}\""
    )
  }
}

fn describe(status: exec.ExitStatus) -> Text {
  match status {
    :exited(code) => "exited with {code}"
    :killed(signal) => "was killed by signal {signal}"
    :not_runnable => "couldn't start (sh isn't a program)"
    :failed(cause) => "couldn't start ({cause})"
    :canceled | :timed_out | :needs_terminal | :too_large => "was stopped"
  }
}

// While this is on, the stand-in's output isn't read, so it waits once its terminal is full.
pub fn Cast.hold_stand_in(edit self, on: Bool) { @children.pause(:stand_in, :output, on) }

// Begins to end the live command and all that it started. It gets no more typing meanwhile.
pub fn Cast.stop_live(edit self) {
  @watch_live_echo()
  @keep_live_question()
  @is_live_dismissed = true
  @children.stop(:live)
  @undo_typing(@holdback.switch(@progress(:live)))
}

// Ends both commands and all that they started, and waits until they're gone.
pub fn Cast.stop_all(edit self) {
  @hold_stand_in(false)
  for role in Role.all { @children.stop(role) }
  as_cleanup(() => @log_last_errors())
  @children.stop_all()
}

fn Cast.log_last_errors(edit self) {
  while not @children.is_empty() and not tasks.is_canceled() {
    @children.wait()
    while @children.next() is some(event) {
      if event is :error(role, bytes) { @log.add(role.label, bytes) }
    }
  }
}
