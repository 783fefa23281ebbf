// Types the speaker's keys at the live command, and notes what they answer.
//
// The stand-in may get the same keys much later, when the screen has moved on. So all that it will
// need to know about them goes along with them, in a Typing.
import ./dialogue { AnswerEcho, Question }
import ./keys { ends_line, interrupt }
import ./password_watch { PasswordWatch }
import ./processes { Processes }
import ./transcript { Prompt }

// Some keys, and how things stood when they were typed.
pub data Typing {
  keys: List<u8>,
  // The question that they finish answering.
  answered: Question? = none,
  // The one that the live command was asking, if they start with a Ctrl-C.
  interrupted: Question? = none,
  // What the command that they were typed at had written since the last answer.
  prompt: Prompt = Prompt {},
  is_password: Bool = false,
  is_echoed_by_live: Bool = false,
  // Whether the live command was reading single keys.
  is_read_singly: Bool = false,
  starts_mid_line: Bool = false,
  // How many milestones the live command had reached, and would have if its line had ended there.
  live_reached: Size = 0,
  live_showing: Size = 0,
}

pub type Typist {
  // Whether keys have been typed since the last Enter.
  pub readonly is_mid_line: Bool = false,
  // What the live command was asking when it ended or was dismissed, until the next answer.
  abandoned_question: Question? = none,
  password: PasswordWatch,
}

pub fn Typist.new() -> Typist { Typist { password: PasswordWatch.new() } }

// Sends keys to the live command, unless it has been dismissed. The Ctrl-D that stands for the end
// of the input answers nothing, and is typed at no prompt, so it's never dropped as a retry.
pub fn Typist.press(
  edit self,
  typed: [u8],
  is_end_of_input: Bool,
  edit processes: Processes,
) -> Typing {
  @look_for_password(processes)
  var answered = if is_end_of_input { none } else { @answered_by(typed, processes) }
  if edit answered is some(question) { question.answer.echo = @answer_echo(processes) }
  if not processes.is_live_dismissed {
    processes.actor(:live).hear_typing(typed, answered)
    processes.send(:live, typed)
  }

  live = processes.actor(:live).tracker
  typing = Typing {
    keys: typed,
    answered,
    interrupted: if typed.has(interrupt) { live.question() } else { none },
    prompt: if is_end_of_input { Prompt {} } else { @current_prompt(processes) },
    is_password: @password.is_due,
    is_echoed_by_live: not processes.is_live_dismissed and processes.is_echoing(:live),
    is_read_singly: processes.reads_single_keys(:live),
    starts_mid_line: @is_mid_line,
    live_reached: live.reached,
    live_showing: live.showing(),
  }

  @password.hear_keys(typed, typing.prompt)
  if ends_line(typed) { processes.actor(:live).transcript.restart() }
  if not is_end_of_input { @is_mid_line = typed.last() is not some('\n' | '\r') }
  typing
}

// Returns the question on the screen, if these keys finish answering it.
fn Typist.answered_by(edit self, typed: [u8], processes: Processes) -> Question? {
  shown = processes.shown_role()
  if not ends_line(typed) and not processes.reads_single_keys(shown) { return none }
  abandoned = @abandoned_question.take()
  question = processes.actor(shown).tracker.question() else return abandoned

  // The answer was begun at the live command, so that knows where it starts.
  if abandoned?.words == question.words { abandoned } else { question }
}

fn Typist.answer_echo(self, processes: Processes) -> AnswerEcho {
  if @password.is_due { return :hidden }
  if processes.is_echoing(processes.shown_role()) { :terminal } else { :own }
}

// A password is typed at the live command's prompt, even if that command has gone.
fn Typist.current_prompt(self, processes: Processes) -> Prompt {
  if @password.is_due and not processes.is_live_listening() { return @password.prompt }
  processes.actor(processes.shown_role()).transcript.prompt()
}

pub fn Typist.look_for_password(edit self, processes: Processes) {
  is_asking: Bool? = if processes.is_live_listening() {
    password_watch.is_asking(processes.actor(:live).tracker, processes.modes(:live))
  } else {
    none
  }

  @password.look(is_asking, processes.now())
}

// Returns when to call `look_for_password` again, even if nothing else happens.
pub fn Typist.next_deadline(self) -> Duration? { @password.look_again_at }

pub fn Typist.hear_live_write(edit self, now: Duration) { @password.hear_live_write(now) }

// Call this just before the live command is marked as ended or dismissed. Its question stays on the
// screen, so the speaker may yet answer it.
pub fn Typist.hear_live_go(edit self, processes: Processes) {
  if not processes.is_live_listening() { return }
  live = processes.actor(:live)
  @abandoned_question = live.tracker.question()
  @password.hear_live_go(live.transcript.prompt(), shows_question: @abandoned_question is not none)
}

// The stand-in never saw this typing, so whatever it answered or ended is still open.
pub fn Typist.undo(edit self, dropped: [Typing]) {
  first = dropped.first() else return
  @is_mid_line = first.starts_mid_line
  if dropped.first_where(typing => typing.is_password) is some(typing) {
    @password.reopen(typing.prompt)
  }

  questions = dropped.filter_map(typing => typing.answered else typing.interrupted)
  if questions.first() is some(question) { @abandoned_question = question }
}
