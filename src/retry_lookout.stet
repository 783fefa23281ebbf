// Watches what the stand-in writes after a password, to tell whether it's asking for that again or
// has gone on to another question.
import ./milestones { Tracker }
import ./muffler { Modes }
import ./retry_spotter { Entry }
import ./transcript { Prompt, Transcript }
import ./typist { Typing }
import ./wording { is_plain_question, last_question, names_password }

// Reading the transcript at every write would be slow, so it's only read this often.
const look_interval = 100ms

// How long a line has to stay as it is, for the stand-in to have stopped at it.
const stop_time = 100ms

// What the stand-in has written to one stream, and since when that has read the same.
data Sight { prompt: Prompt = Prompt {}, since: Duration = 0s }

pub type RetryLookout {
  // How often a late stand-in has yet to ask in the password's words, before it asks for that.
  earlier_prompts: Int = 0,
  output: Sight = Sight {},
  errors: Sight = Sight {},
  looked_at: Duration = 0s,
  pub readonly next_look_at: Duration = 0s,
}

pub fn RetryLookout.new() -> RetryLookout { RetryLookout {} }

// Starts again as the stand-in is given a password, which it may not have asked for yet.
pub fn RetryLookout.start(
  edit self,
  password: Entry,
  stand_in: Tracker,
  edit transcript: Transcript,
  now: Duration,
) {
  words = password.typing.prompt.words()
  transcript.keep_last_questions(known: words)

  // It only gets a retry once it has asked for that, so then it has no earlier prompts to go.
  unasked = stand_in.count_unasked(words, password.typing.live_reached)
  @earlier_prompts = if password.is_retry { 0 } else { unasked }
  @output = Sight { since: now }
  @errors = Sight { since: now }
}

// Reads the transcript again, if that's due.
pub fn RetryLookout.look(edit self, transcript: Transcript, modes: Modes?, now: Duration) {
  if now < @next_look_at { return }
  @looked_at = now
  @next_look_at = now + look_interval

  // A prompt that reads a hidden line isn't drawn again for each key, but only to ask again.
  keeps_redraws = modes == Modes { is_echoing: false, reads_single_keys: false }
  @output.update(transcript.read_output(keeps_redraws), now)
  @errors.update(transcript.read_errors(), now)

  // It hasn't stopped at a line of its errors while its output is going on.
  @errors.since = max(@errors.since, @output.since)
}

fn Sight.update(edit self, take prompt: Prompt, now: Duration) {
  if prompt != @prompt { self = Sight { prompt, since: now } }
}

// This stops at the last look, since the stand-in may have written more since then.
fn RetryLookout.quiet_time(self, sight: Sight) -> Duration { @looked_at - sight.since }

// Whether the stand-in has stopped at a password prompt that it has printed more often than it has
// been answered. Its words may be its own.
pub fn RetryLookout.asks_again(self, retry: Typing, modes: Modes) -> Bool {
  @asks_again_in(@output, retry, modes) or @asks_again_in(@errors, retry, modes)
}

fn RetryLookout.asks_again_in(self, sight: Sight, retry: Typing, modes: Modes) -> Bool {
  (text, live_words) = (sight.prompt.text[..], retry.prompt.words())
  words = last_question(sight.prompt.words(), known: live_words)
  if words.is_empty() { return false }

  // With the echo on, a whole line such as "Wrong password" is likelier to be a message.
  is_named = words == live_words or names_password(words)
  is_password = if modes.is_echoing {
    is_named and sight.prompt.is_unfinished()
  } else {
    is_named or is_plain_question(words)
  }

  // If it has asked in the live command's words, then others are another question.
  is_repeated = if words.contains(live_words) {
    text.count(words) > @earlier_prompts + 1
  } else {
    not text.contains(live_words) and text.count(words) > 1
  }

  is_password and is_repeated and @quiet_time(sight) >= stop_time
}

// Nothing says whether a command is waiting for keys or only busy, as at "Checking... ". So the
// fewer signs there are of another question, the longer it has to be quiet.
table patience(signs: Int) -> Duration {
  0    => forever
  1    => 10s
  2    => 2s
  else => stop_time
}

// Whether it seems to have stopped at another question. The `waiting` keys include the retry's.
pub fn RetryLookout.has_gone_on(
  self,
  retry: Typing,
  waiting: Deque<Entry>,
  stand_in: Tracker,
) -> Bool {
  @has_gone_on_in(@output, retry, waiting, stand_in)
    or @has_gone_on_in(@errors, retry, waiting, stand_in)
}

fn RetryLookout.has_gone_on_in(
  self,
  sight: Sight,
  retry: Typing,
  waiting: Deque<Entry>,
  stand_in: Tracker,
) -> Bool {
  (line, live_words) = (sight.prompt.words(), retry.prompt.words())
  words = last_question(line, known: live_words)
  written = @output.prompt.text + @errors.prompt.text
  has_asked = stand_in.reached == retry.live_reached
    and (written.contains(live_words) or names_password(written))

  // It may be at a question from before the password, or refusing that as the live command did.
  if not has_asked and stand_in.count_unasked(words, stand_in.reached) > 0 { return false }
  is_new = not retry.prompt.text.contains(words)
  is_answered = waiting.any(entry => {
    later = entry.typing.prompt.words()
    not entry.is_retry and not later.is_empty() and line.ends_with(later)
  })

  signs = [has_asked, is_new and is_plain_question(line), is_new and is_answered]
  @quiet_time(sight) >= patience(signs.count(sign => sign))
}
