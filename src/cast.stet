// The speaker and the two commands, as a show or a rehearsal sees them. Each wait brings News.
//
// Processes runs the commands, and an Actor follows each one's progress. The Keyboard reads the
// speaker's keys. The Typist gives them to the live command and notes what they answer, and the
// KeyRoute takes them on to the stand-in.
import children { Children, Event }
import io
import sockets { SignalQueue }
import tasks
import ./actor { Report, Role }
import ./demo { Plan }
import ./handover { Progress }
import ./holdback { Holdback }
import ./key_route { KeyRoute }
import ./keyboard { Input, Keyboard, Keys }
import ./keys
import ./milestones { Skip, Tracker }
import ./muffler { Muffler }
import ./processes { Processes, max_queued_input_bytes }
import ./queries { Reply }
import ./retries { Retries }
import ./speaker_log { SpeakerLog }
import ./stand_in_terminal { StandInTerminal }
import ./typist { Typing, Typist }

// What happened during a wait. A command that neither wrote nor ended has no report. The
// `typings` are those of the keys that were passed on, which was after that output.
pub data News {
  live: Report?,
  stand_in: Report?,
  keys: Keys,
  typings: List<Typing>,
  is_resized: Bool,
}

// In a show, a pause ends when the live command prints or ends, or the speaker types.
pub spec fn News.ends_pause(self) -> Bool { @live is not none or not @keys.typed.is_empty() }

// In a rehearsal typing doesn't end one, since the speaker may keep still on stage.
pub spec fn News.ends_rehearsed_pause(self) -> Bool {
  // So a show never measures the same pause as longer.
  claim if result { @ends_pause() }

  @live is some(report) and report.has_acted
}

pub type Cast {
  processes: Processes,
  keyboard: Keyboard,
  typist: Typist,
  route: KeyRoute,
  unreported_typings: List<Typing> = [],
}
  claim every method except [stop_live] {
    @processes.is_live_dismissed == old @processes.is_live_dismissed
  }

  // Output is kept as it is from when it's heard until it's reported.
  claim every method except [wait, hear] { @processes.has_output_of(old @processes) }

// Until its commands are started, it only hears the speaker.
pub fn Cast.new(plan: Plan, take log: SpeakerLog) -> Cast {
  Cast {
    processes: Processes.new(plan.milestones, log),
    keyboard: Keyboard.new(),
    typist: Typist.new(),
    route: KeyRoute.new(),
  }
}

pub fn Cast.start(folder: Path, plan: Plan) -> Cast {
  var cast = Cast.new(plan, SpeakerLog.open(folder))
  cast.processes.launch(:live, plan.live, folder)
  if plan.stand_in is some(line) { cast.processes.launch(:stand_in, line, folder) }
  cast
}

// Returns the time since the commands were started.
pub fn Cast.now(self) -> Duration { @processes.now() }

pub fn Cast.progress(self, role: Role) -> Progress { @processes.progress(role) }

pub fn Cast.is_input_open(self) -> Bool { @keyboard.is_open }

pub fn Cast.first_skip(self, role: Role) -> Skip? { @processes.actor(role).tracker.skips.first() }

// Whether the command has printed every milestone in order, and then exited with 0.
pub spec fn Cast.kept_to_plan(self, role: Role) -> Bool {
  actor = @processes.actor(role)
  actor.tracker.has_printed_all_in_order() and actor.status is :completed
}

// Waits until something happens, or `until` comes, and passes the speaker's typing on.
pub fn Cast.wait(edit self, resizes: SignalQueue, until: Duration? = none) -> News {
  // Only a command's own output is reported as that, so its errors never reach the audience.
  claim before Processes.hear_output(_, role, bytes) {
    last Children<Role>.next returned some(:output(writer, output))
      and role == writer
      and bytes == output
  }

  claim never uses Tracker.push except [Processes.hear_output]
  claim after Children<Role>.next returned some(:output(_, _)) { Processes.hear_output called }

  // No key gets around the Muffler, and it hears whenever the stand-in writes.
  claim KeyRoute.muffler_to_terminal called
  claim never uses Processes.send except [
    Cast.send,
    Cast.send_reply,
    KeyRoute.muffler_to_terminal,
    StandInTerminal.unfreeze,
  ]
  claim after Children<Role>.next returned some(:output(:stand_in, _) | :error(:stand_in, _)) {
    Muffler.hear_stand_in called
  }

  // Nor does any get around the Holdback, which only a switch opens, or the Retries.
  claim KeyRoute.holdback_to_retries called and KeyRoute.retries_to_muffler called
  claim never uses Retries.add except [KeyRoute.holdback_to_retries]
  claim never uses Muffler.add except [
    KeyRoute.retries_to_muffler,
    KeyRoute.add_reply,
    KeyRoute.answer_queries,
  ]
  claim Holdback.switch never called

  // The news is whole, and up to date.
  claim Processes.take_report(role: Role.live) called
    and Processes.take_report(role: Role.stand_in) called
  claim every Processes.take_report(_, role) returned report {
    report == if role is :live { result.live } else { result.stand_in }
  }

  claim every actor in @processes.actors { actor.unreported is none }
  claim if result.live is some(report) { report.progress == @progress(:live) }
  claim if result.stand_in is some(report) { report.progress == @progress(:stand_in) }

  route_due = @route.advance(edit @processes)
  @typist.look_for_password(@processes)
  time_left = @time_left(until, route_due)
  wants_input = @wants_input()
  (_, keyboard_read, resize, _) = tasks.race(
    () => @processes.wait(),
    () => @keyboard.read(wants_input),
    () => resizes.next(),
    () => tasks.sleep(time_left),
  )

  while @processes.next_event() is some(event) { @hear(event) }

  @processes.end_late_line()
  if resize is not none { @processes.resize() }

  input = @keyboard.hear(keyboard_read, edit @processes.log)
  @pass_on(input)
  News {
    live: @processes.take_report(:live),
    stand_in: @processes.take_report(:stand_in),
    keys: input.keys,
    typings: replace(edit @unreported_typings, []),
    is_resized: resize is not none,
  }
}

fn Cast.time_left(self, until: Duration?, route_due: Duration?) -> Duration {
  if @keyboard.has_deferred_keys() { return 0s }
  late_line_due = @processes.actor(:stand_in).late_line_ends_at
  deadlines: [Duration?; 4] = [until, route_due, @typist.next_deadline(), late_line_due]
  (deadlines.filter_map(due => due).min() else forever) - @now()
}

fn Cast.hear(edit self, event: Event<Role>) {
  claim if event is not :output(_, _) { @processes.has_output_of(old @processes) }

  if event is :output(:stand_in, _) | :error(:stand_in, _) { @route.hear_stand_in_write(@now()) }
  if event is :output(:stand_in, bytes) { @route.answer_queries(bytes) }
  if event is :output(:live, _) | :error(:live, _) { @typist.hear_live_write(@now()) }
  if event is :exited(:live, _) { @typist.hear_live_go(@processes) }
  @processes.hear(event)
}

// One command that isn't reading mustn't keep input from the other. But if neither is, a pipe such
// as `yes` has to wait.
fn Cast.wants_input(self) -> Bool {
  has_room = Role.all.any(role => @progress(role).status is :running and not @is_backed_up(role))
  has_room or not Role.all.any(role => @is_backed_up(role))
}

fn Cast.is_backed_up(self, role: Role) -> Bool {
  is_holding_too_much = role is :stand_in and @route.held_bytes() > max_queued_input_bytes
  @processes.has_unsent(role) or (is_holding_too_much and not @is_typing_futile())
}

// Whether, short of a switch, no more keys can reach either command.
pub fn Cast.is_typing_futile(self) -> Bool { @route.is_stuck(@progress(:live)) }

fn Cast.pass_on(edit self, input: Input) {
  for reply in input.replies { @send_reply(reply) }
  @send_keys(input.keys)
  if input.has_ended { @send_end_of_input() }
}

fn Cast.send_keys(edit self, pressed: Keys) {
  @route.hear_keys(pressed, has_switched: @processes.is_live_dismissed)

  // What comes before a Ctrl-C isn't held back with it.
  cut = pressed.typed.find_or_end(keys.interrupt)
  for typed in [pressed.typed[..cut], pressed.typed[cut..]] {
    if typed.is_empty() or @is_typing_futile() { continue }
    typing = @send(typed, is_end_of_input: false)
    @unreported_typings.push(typing)
  }
}

fn Cast.send_end_of_input(edit self) {
  // In the middle of a line, a terminal takes the first Ctrl-D only as the end of that line.
  if @typist.is_mid_line { _ = @send([keys.end_of_input], is_end_of_input: true) }
  _ = @send([keys.end_of_input], is_end_of_input: true)
}

fn Cast.send(edit self, typed: [u8], is_end_of_input: Bool) -> Typing {
  // Both commands get the same keys, and the stand-in only by way of the Holdback.
  claim Holdback.add.calls.size == 1
  claim before Holdback.add(_, typing, _) {
    typing.keys == typed and typing.live_reached == (old self).progress(:live).reached
  }

  claim Processes.send.calls.size == if @processes.is_live_dismissed { 0 } else { 1 }
  claim before Processes.send(_, role, sent) { role is :live and sent == typed }

  typing = @typist.press(typed, is_end_of_input, edit @processes)
  @route.add(typing, @now())
  typing
}

fn Cast.send_reply(edit self, take reply: Reply) {
  claim before Processes.send(_, role, _) { role is :live }

  if not @processes.is_live_dismissed { @processes.send(:live, reply.bytes) }
  @route.add_reply(reply, has_switched: @processes.is_live_dismissed)
}

// While this is on, the stand-in's output isn't read, so it waits once its terminal is full.
pub fn Cast.hold_stand_in(edit self, on: Bool) { @processes.hold_stand_in(on) }

// Begins to end the live command and all that it started. It gets no more typing meanwhile.
pub fn Cast.stop_live(edit self) {
  @typist.look_for_password(@processes)
  @typist.hear_live_go(@processes)
  @processes.dismiss_live()
  dropped = @route.switch(@progress(:live))
  @typist.undo(dropped)

  // If the input has ended, that was the last thing to be dropped.
  if not dropped.is_empty() and not @keyboard.is_open { @send_end_of_input() }
}

// Ends both commands and all that they started, and waits until they're gone.
pub fn Cast.stop_all(edit self) { @processes.stop_all() }

// Adds a message to the speaker's log.
pub fn Cast.note(edit self, message: Str) { @processes.log.note(message) }

pub fn Cast.log_failure(self) -> io.Error? { @processes.log.failure }
