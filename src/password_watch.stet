// Decides whether the speaker's next keys are a password.
//
// One is due while the live command asks for it. It stays due if that command then ends or is
// switched from, since its prompt is still on the screen, and until the speaker has answered.
import exec { TerminalModes }
import ./keys { ends_answer }
import ./milestones { Tracker }
import ./transcript { Prompt }

// A command may turn its echo off just after its prompt, and nothing announces that.
const second_look_delay = 100ms

pub type PasswordWatch {
  pub readonly is_due: Bool = false,
  // The live command's prompt at the latest key of a password, or when that command went.
  pub readonly prompt: Prompt = Prompt {},
  // Whether the last key ended a password.
  was_answered: Bool = false,
  // When to look at the live command again, even if nothing else happens.
  pub readonly look_again_at: Duration? = none,
}

pub fn PasswordWatch.new() -> PasswordWatch { PasswordWatch {} }

// A prompt that draws stars sets the same modes as a shell does, so only its words can tell.
pub fn is_asking(live: Tracker, terminal: TerminalModes?) -> Bool {
  modes = terminal else return false
  not modes.has(:echo) and (modes.has(:icanon) or live.mentions_password())
}

// Notes whether the live command `is_asking` now. That's none once it has gone.
pub fn PasswordWatch.look(edit self, is_live_asking: Bool?, now: Duration) {
  @is_due = is_live_asking else @is_due
  if @look_again_at is some(due) and due <= now { @look_again_at = none }
}

pub fn PasswordWatch.hear_live_write(edit self, now: Duration) {
  @look_again_at = now + second_look_delay
}

// Notes that the live command has ended or been switched from, at this prompt. It `shows_question`
// if it has left a line unfinished.
pub fn PasswordWatch.hear_live_go(edit self, take prompt: Prompt, shows_question: Bool) {
  asks_again = not @prompt.words().is_empty() and @prompt.words() == prompt.words()
  @prompt = prompt

  // It may have had its password, and just not turned its echo back on.
  if @was_answered and not shows_question and not asks_again { @is_due = false }
}

pub fn PasswordWatch.hear_keys(edit self, typed: [u8], prompt: Prompt) {
  if @is_due { @prompt = prompt }
  @was_answered = @is_due and typed.last() is some(key) and ends_answer(key)
  if @was_answered { @is_due = false }
}

// Notes that a switch has dropped what was typed at this password prompt.
pub fn PasswordWatch.reopen(edit self, take prompt: Prompt) {
  @is_due = true
  @prompt = prompt
}
