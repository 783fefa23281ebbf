// Runs the live command and the stand-in, each on a terminal of its own, and follows their
// progress.
import children { Children }
import io
import sockets { SignalQueue }
import tasks
import ./actor { Report, Role }
import ./demo { Plan }
import ./dialogue { AnswerEcho, Question }
import ./handover { Progress }
import ./holdback { Holdback, Typing }
import ./key_route { KeyRoute }
import ./keyboard { Input, Keyboard, Keys }
import ./keys
import ./milestones { Skip, Tracker }
import ./muffler { Muffler }
import ./password_watch { PasswordWatch }
import ./processes { Processes, max_queued_input_bytes }
import ./queries { Reply }
import ./retries { Retries }
import ./speaker_log { SpeakerLog }
import ./stand_in_terminal { StandInTerminal }
import ./transcript { Prompt }

// What happened during a wait. A command that neither wrote nor ended has no report. The
// `typings` are those of the keys that were passed on, which was after that output.
pub data News {
  live: Report?,
  stand_in: Report?,
  keys: Keys,
  typings: List<Typing>,
  is_resized: Bool,
}

// In a show, a pause ends when the live command prints or ends, or the speaker types.
pub spec fn News.ends_pause(self) -> Bool { @live is not none or not @keys.typed.is_empty() }

// In a rehearsal typing doesn't end one, since the speaker may keep still on stage.
pub spec fn News.ends_rehearsed_pause(self) -> Bool {
  // So a show never measures the same pause as longer.
  claim if result { @ends_pause() }

  @live is some(report) and report.has_acted
}

pub type Cast {
  processes: Processes,
  keyboard: Keyboard,
  is_input_mid_line: Bool = false,
  unreported_typings: List<Typing> = [],
  // What the live command was asking when it ended or was dismissed, until the next answer.
  abandoned_question: Question? = none,
  password: PasswordWatch,
  route: KeyRoute,
}
  claim every method except [stop_live] {
    @processes.is_live_dismissed == old @processes.is_live_dismissed
  }

  // Output is kept as it is from when it's heard until it's reported.
  claim every method except [wait] {
    every at, actor in @processes.actors {
      (actor.unreported else []) == ((old @processes.actors)[at].unreported else [])
    }
  }

// Until its commands are started, it only hears the speaker.
pub fn Cast.new(plan: Plan, take log: SpeakerLog) -> Cast {
  Cast {
    processes: Processes.new(plan.milestones, log),
    keyboard: Keyboard.new(),
    password: PasswordWatch.new(),
    route: KeyRoute.new(),
  }
}

pub fn Cast.start(folder: Path, plan: Plan) -> Cast {
  var cast = Cast.new(plan, SpeakerLog.open(folder))
  cast.processes.launch(:live, plan.live, folder)
  if plan.stand_in is some(line) { cast.processes.launch(:stand_in, line, folder) }
  cast
}

// Returns the time since the commands were started.
pub fn Cast.now(self) -> Duration { @processes.now() }

pub fn Cast.progress(self, role: Role) -> Progress { @processes.progress(role) }

pub fn Cast.is_input_open(self) -> Bool { @keyboard.is_open }

pub fn Cast.first_skip(self, role: Role) -> Skip? { @processes.actor(role).tracker.skips.first() }

// Whether the command has printed every milestone in order, and then exited with 0.
pub spec fn Cast.kept_to_plan(self, role: Role) -> Bool {
  actor = @processes.actor(role)
  actor.tracker.has_printed_all_in_order() and actor.status is :completed
}

// Waits until something happens, or `until` comes, and passes the speaker's typing on.
pub fn Cast.wait(edit self, resizes: SignalQueue, until: Duration? = none) -> News {
  // Only a command's own output is reported as that, so its errors never reach the audience.
  claim before Processes.hear_output(_, role, bytes) {
    last Children<Role>.next returned some(:output(writer, output))
      and role == writer
      and bytes == output
  }

  claim never uses Tracker.push except [Processes.hear_output]
  claim after Children<Role>.next returned some(:output(_, _)) { Processes.hear_output called }

  // No key gets around the Muffler, and it hears whenever the stand-in writes.
  claim KeyRoute.muffler_to_terminal called
  claim never uses Processes.send except [
    Cast.send,
    Cast.send_reply,
    KeyRoute.muffler_to_terminal,
    StandInTerminal.unfreeze,
  ]
  claim after Children<Role>.next returned some(:output(:stand_in, _) | :error(:stand_in, _)) {
    Muffler.hear_stand_in called
  }

  // Nor does any get around the Holdback, which only a switch opens, or the Retries.
  claim KeyRoute.holdback_to_retries called and KeyRoute.retries_to_muffler called
  claim never uses Retries.add except [KeyRoute.holdback_to_retries]
  claim never uses Muffler.add except [
    KeyRoute.retries_to_muffler,
    KeyRoute.add_reply,
    KeyRoute.answer_queries,
  ]
  claim Holdback.switch never called

  // The news is whole, and up to date.
  claim Processes.take_report(role: Role.live) called
    and Processes.take_report(role: Role.stand_in) called
  claim every Processes.take_report(_, role) returned report {
    report == if role is :live { result.live } else { result.stand_in }
  }

  claim every actor in @processes.actors { actor.unreported is none }
  claim if result.live is some(report) { report.progress == @progress(:live) }
  claim if result.stand_in is some(report) { report.progress == @progress(:stand_in) }

  route_due = @route.advance(edit @processes)
  @look_for_password()
  deadlines: [Duration?; 4] = [
    until,
    route_due,
    @password.look_again_at,
    @processes.actor(:stand_in).late_line_ends_at,
  ]
  deadline = deadlines.filter_map(due => due).min() else forever
  time_left = if @keyboard.has_deferred_keys() { 0s } else { deadline - @now() }
  wants_input = @wants_input()
  (_, keyboard_read, resize, _) = tasks.race(
    () => @processes.wait(),
    () => @keyboard.read(wants_input),
    () => resizes.next(),
    () => tasks.sleep(time_left),
  )

  while @processes.next_event() is some(event) {
    if event is :output(:stand_in, _) | :error(:stand_in, _) { @route.hear_stand_in_write(@now()) }
    if event is :output(:live, _) | :error(:live, _) { @password.hear_live_write(@now()) }
    if event is :output(:stand_in, bytes) { @route.answer_queries(bytes) }
    if event is :exited(:live, _) { @keep_live_question() }
    @processes.hear(event)
  }

  @processes.end_late_line()
  if resize is not none { @processes.resize() }

  input = @keyboard.hear(keyboard_read, edit @processes.log)
  @pass_on(input)
  News {
    live: @processes.take_report(:live),
    stand_in: @processes.take_report(:stand_in),
    keys: input.keys,
    typings: replace(edit @unreported_typings, []),
    is_resized: resize is not none,
  }
}

// One command that isn't reading mustn't keep input from the other. But if neither is, a pipe such
// as `yes` has to wait.
fn Cast.wants_input(self) -> Bool {
  has_room = Role.all.any(role => @progress(role).status is :running and not @is_backed_up(role))
  has_room or not Role.all.any(role => @is_backed_up(role))
}

fn Cast.is_backed_up(self, role: Role) -> Bool {
  is_holding_too_much = role is :stand_in and @route.held_bytes() > max_queued_input_bytes
  @processes.has_unsent(role) or (is_holding_too_much and not @is_typing_futile())
}

// Whether, short of a switch, no more keys can reach either command.
pub fn Cast.is_typing_futile(self) -> Bool { @route.is_stuck(@progress(:live)) }

fn Cast.pass_on(edit self, input: Input) {
  for reply in input.replies { @send_reply(reply) }
  @send_keys(input.keys)
  if input.has_ended { @send_end_of_input() }
}

fn Cast.send_keys(edit self, pressed: Keys) {
  @route.hear_keys(pressed, has_switched: @processes.is_live_dismissed)

  // What comes before a Ctrl-C isn't held back with it.
  cut = pressed.typed.find_or_end(keys.interrupt)
  for typed in [pressed.typed[..cut], pressed.typed[cut..]] {
    if typed.is_empty() or @is_typing_futile() { continue }
    typing = @send(typed, @answered_by(typed))
    @unreported_typings.push(typing)
    @is_input_mid_line = typed.last() is not some('\n' | '\r')
  }
}

fn Cast.send_end_of_input(edit self) {
  // In the middle of a line, a terminal takes the first Ctrl-D only as the end of that line.
  if @is_input_mid_line { _ = @send([keys.end_of_input]) }
  _ = @send([keys.end_of_input])
}

// Returns the question on the screen, if these keys finish answering it.
fn Cast.answered_by(edit self, typed: [u8]) -> Question? {
  shown = @processes.shown_role()
  if not keys.ends_line(typed) and not @processes.reads_single_keys(shown) { return none }
  abandoned = @abandoned_question.take()
  question = @processes.actor(shown).tracker.question() else return abandoned

  // The answer was begun at the live command, so that knows where it starts.
  if abandoned?.words == question.words { abandoned } else { question }
}

// The live command's question stays on the screen when it goes, so the speaker may yet answer it.
fn Cast.keep_live_question(edit self) {
  if not @processes.is_live_listening() { return }
  @abandoned_question = @processes.actor(:live).tracker.question()
  prompt = @processes.actor(:live).transcript.prompt()
  @password.hear_live_go(prompt, shows_question: @abandoned_question is not none)
}

fn Cast.look_for_password(edit self) {
  is_asking: Bool? = if @processes.is_live_listening() {
    password_watch.is_asking(@processes.actor(:live).tracker, @processes.modes(:live))
  } else {
    none
  }

  @password.look(is_asking, @now())
}

fn Cast.send(edit self, typed: [u8], take answered: Question? = none) -> Typing {
  // Both commands get the same keys, and the stand-in only by way of the Holdback.
  claim Holdback.add.calls.size == 1
  claim before Holdback.add(_, typing, _) {
    typing.keys == typed and typing.live_reached == (old self).progress(:live).reached
  }

  claim Processes.send.calls.size == if @processes.is_live_dismissed { 0 } else { 1 }
  claim before Processes.send(_, role, sent) { role is :live and sent == typed }

  @look_for_password()
  if edit answered is some(question) { question.answer.echo = @answer_echo() }
  if not @processes.is_live_dismissed {
    @processes.actor(:live).hear_typing(typed, answered)
    @processes.send(:live, typed)
  }

  typing = Typing {
    keys: typed,
    answered,
    interrupted: if typed.has(keys.interrupt) {
      @processes.actor(:live).tracker.question()
    } else {
      none
    },
    prompt: @current_prompt(),
    is_password: @password.is_due,
    is_echoed_by_live: not @processes.is_live_dismissed and @processes.is_echoing(:live),
    is_read_singly: @processes.reads_single_keys(:live),
    starts_mid_line: @is_input_mid_line,
    live_reached: @progress(:live).reached,
    live_showing: @processes.actor(:live).tracker.showing(),
  }

  @route.add(typing, @now())
  @password.hear_keys(typed, typing.prompt)
  if keys.ends_line(typed) { @processes.actor(:live).transcript.restart() }
  typing
}

fn Cast.answer_echo(self) -> AnswerEcho {
  if @password.is_due {
    :hidden
  } else if @processes.is_echoing(@processes.shown_role()) {
    :terminal
  } else {
    :own
  }
}

// A password is typed at the live command's prompt, even if that command has gone. The end of the
// input is typed at none, so it's never dropped as a retry.
fn Cast.current_prompt(self) -> Prompt {
  if not @keyboard.is_open { return Prompt {} }
  if @password.is_due and not @processes.is_live_listening() { return @password.prompt }
  @processes.actor(@processes.shown_role()).transcript.prompt()
}

// The stand-in never saw this typing, so whatever it answered or ended is still open.
fn Cast.undo_typing(edit self, dropped: [Typing]) {
  first = dropped.first() else return
  @is_input_mid_line = first.starts_mid_line
  if dropped.first_where(typing => typing.is_password) is some(typing) {
    @password.reopen(typing.prompt)
  }

  if dropped.filter_map(typing => typing.answered else typing.interrupted).first()
      is some(question) {
    @abandoned_question = question
  }

  if not @keyboard.is_open { @send_end_of_input() }
}

fn Cast.send_reply(edit self, take reply: Reply) {
  claim before Processes.send(_, role, _) { role is :live }

  if not @processes.is_live_dismissed { @processes.send(:live, reply.bytes) }
  @route.add_reply(reply, has_switched: @processes.is_live_dismissed)
}

// While this is on, the stand-in's output isn't read, so it waits once its terminal is full.
pub fn Cast.hold_stand_in(edit self, on: Bool) { @processes.hold_stand_in(on) }

// Begins to end the live command and all that it started. It gets no more typing meanwhile.
pub fn Cast.stop_live(edit self) {
  @look_for_password()
  @keep_live_question()
  @processes.dismiss_live()
  @undo_typing(@route.switch(@progress(:live)))
}

// Ends both commands and all that they started, and waits until they're gone.
pub fn Cast.stop_all(edit self) { @processes.stop_all() }

// Adds a message to the speaker's log.
pub fn Cast.note(edit self, message: Str) { @processes.log.note(message) }

pub fn Cast.log_failure(self) -> io.Error? { @processes.log.failure }
