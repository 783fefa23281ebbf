// Runs the live command and the stand-in, each on a terminal of its own. It writes to those
// terminals, and passes what comes back to each command's Actor or to the log.
import children { Children, Event }
import exec { TerminalModes }
import tasks
import ./actor { Actor, Report, Role }
import ./handover { Progress }
import ./milestones { Milestone, joined, rise_between }
import ./screen
import ./speaker_log { SpeakerLog }
import ./wording { is_plain_question }

pub const max_queued_input_bytes = 1 << 20

// How long a command has to clean up, between SIGTERM and SIGKILL.
pub const grace = 2s

// Runs the line in $1. Left to itself, a shell dies of a signal that its program handles, and so
// hangs up on that program or hides its exit code. Only bash gets that right for Ctrl-C.
const launcher = """
  trap 'wait; exit 143' TERM
  test "$BASH_VERSION" || trap 'if test $? != 0; then trap - INT; kill -INT $$; fi' INT
  eval "shift; $1"
  """

pub type Processes {
  pub log: SpeakerLog,
  children: Children<Role>,
  pub actors: [Actor; 2],
  // Input that each command has no room for yet.
  unsent: [List<u8>; 2] = [[], []],
  started_at: MonotonicTime,
  // Whether the stand-in has taken over. The live command may take a while longer to end.
  pub readonly is_live_dismissed: Bool = false,
}

// Whether each command has the same output waiting to be reported.
pub spec fn Processes.has_output_of(self, earlier: Processes) -> Bool {
  every at, actor in @actors {
    (actor.unreported else []) == (earlier.actors[at].unreported else [])
  }
}

pub fn Processes.new(milestones: [Milestone], take log: SpeakerLog) -> Processes {
  Processes {
    log,
    children: Children<Role>.new(max_queued_input_bytes),
    actors: [Actor.new(:live, milestones), Actor.new(:stand_in, milestones)],
    started_at: Clock.monotonic(),
  }
}

pub fn Processes.launch(edit self, role: Role, line: Str, folder: Path) {
  (columns, rows) = window_size(role)
  options = exec.Start {
    // On a pipe, most programs would hold their output back, and so seem to have stalled.
    input: :terminal,
    output: :terminal,
    error: :pipe,
    rows,
    columns,
    folder,
    group: :tree(0s),
  }

  started = exec.start(exec.any_program("sh", ["-c", launcher, "sh", line]), options)
  if not @children.add(role, started, stop: exec.StopOptions { grace }) {
    panic("each role is launched once")
  }

  @actor(role).start()
}

// The stand-in's window leaves out the row that its label takes.
fn window_size(role: Role) -> (Int, Int) {
  window = screen.window() else return (80, 24)
  (window.columns, if role is :stand_in { window.rows - 1 } else { window.rows })
}

pub fn Processes.resize(self) {
  for role in Role.all {
    (columns, rows) = window_size(role)
    _ = @children.resize(role, rows, columns)
  }
}

// Returns the time since the commands were started.
pub fn Processes.now(self) -> Duration { Clock.monotonic() - @started_at }

pub fn Processes.actor(self, role: Role) -> edit Actor { @actors[Int(role)] }

pub fn Processes.progress(self, role: Role) -> Progress { @actor(role).progress() }

pub fn Processes.shown_role(self) -> Role {
  if @is_live_dismissed { :stand_in } else { :live }
}

pub fn Processes.is_live_listening(self) -> Bool {
  @progress(:live).status is :running and not @is_live_dismissed
}

// Returns how the command's terminal is set, or none if the command has gone.
pub fn Processes.modes(self, role: Role) -> TerminalModes? {
  :ok(modes) = Exec.modes(try Exec.stream(try @children.child(role), :input)) else return none
  modes
}

pub fn Processes.is_echoing(self, role: Role) -> Bool {
  @modes(role) is some(modes) and modes.has(:echo)
}

pub fn Processes.reads_single_keys(self, role: Role) -> Bool {
  @modes(role) is some(modes) and not modes.has(:icanon)
}

// Returns whether they could be set.
pub fn Processes.set_stand_in_modes(edit self, modes: TerminalModes) -> Bool {
  stand_in = @children.child(:stand_in) else return false
  terminal = Exec.stream(stand_in, :input) else return false
  :failed(cause) = Exec.set_modes(terminal, modes) else return true
  @log.note("the stand-in's echo can't be changed ({cause})")
  false
}

// Queues keys for the command's terminal. They're only written during a wait.
pub fn Processes.send(edit self, role: Role, typed: [u8]) {
  modes = @modes(role)
  @actor(role).await_echo(typed, modes)
  @unsent[Int(role)].extend(typed)
  @send_unsent(role)
}

fn Processes.send_unsent(edit self, role: Role) {
  edit unsent = @unsent[Int(role)]
  if @children.send(role, unsent) is not :full { unsent.clear() }
}

pub fn Processes.has_unsent(self, role: Role) -> Bool { not @unsent[Int(role)].is_empty() }

// While this is on, the stand-in's output isn't read, so it waits once its terminal is full.
pub fn Processes.hold_stand_in(edit self, on: Bool) { @children.pause(:stand_in, :output, on) }

// Waits until there's an event. Take each with `next_event`, and pass it to `hear`.
pub fn Processes.wait(edit self) { @children.wait() }

pub fn Processes.next_event(edit self) -> Event<Role>? { @children.next() }

pub fn Processes.hear(edit self, event: Event<Role>) {
  match event {
    :output(role, bytes) => @hear_output(role, bytes)
    :error(role, bytes) => {
      @log.add(role.label, bytes)
      @actor(role).transcript.add_errors(bytes)
    }
    :exited(role, result) => @hear_exit(role, result.status)
    :writable(role) => @send_unsent(role)
  }
}

fn Processes.hear_output(edit self, role: Role, bytes: [u8]) {
  claim @actors[Int(role)].unreported is some(pieces)
    and joined(pieces) == joined((old @actors)[Int(role)].unreported else []) + bytes

  @actors[Int(role)].hear_output(bytes, edit @log)
}

fn Processes.hear_exit(edit self, role: Role, status: exec.ExitStatus) {
  claim @progress(role).status is not :running
  claim (@progress(role).status is :completed)
    == (status is :exited(0) and @actor(role).tracker.has_reached_all())

  is_unanswered = role is :live and status is not :exited(0) and @is_question_interrupted()
  @unsent[Int(role)].clear()
  @actors[Int(role)].hear_exit(status, is_unanswered, edit @log)
}

// A question may read as a milestone by itself. If that counted when a Ctrl-C killed the live
// command, a switch would wait for a stand-in that no answer can reach.
fn Processes.is_question_interrupted(self) -> Bool {
  live = @actor(:live).tracker
  stand_in = @actor(:stand_in).tracker
  text = live.interrupted_text() else return false
  stand_in.reached < live.showing()
    and (is_plain_question(text) or stand_in.showing() == live.showing())
}

pub fn Processes.end_late_line(edit self) {
  claim @has_output_of(old self)

  now = @now()
  @actors[Int(Role.stand_in)].end_late_line(now, edit @log)
}

pub fn Processes.take_report(edit self, role: Role) -> Report? {
  claim result?.pieces == (old @actors)[Int(role)].unreported
  claim if result is some(report) { rise_between(report.pieces, 0, report.progress.reached) }

  @actor(role).take_report()
}

// Begins to end the live command and all that it started.
pub fn Processes.dismiss_live(edit self) {
  @is_live_dismissed = true
  @children.stop(:live)
}

// Ends both commands and all that they started, and waits until they're gone.
pub fn Processes.stop_all(edit self) {
  @hold_stand_in(false)
  for role in Role.all { @children.stop(role) }
  as_cleanup(() => @log_last_errors())
  @children.stop_all()
}

fn Processes.log_last_errors(edit self) {
  while not @children.is_empty() and not tasks.is_canceled() {
    @children.wait()
    while @children.next() is some(event) {
      if event is :error(role, bytes) { @log.add(role.label, bytes) }
    }
  }
}
