// Keeps a retyped password from the stand-in, unless that asks for it again too. Until it has
// either done so or gone on, the later keys wait as well.
import ./keys { ends_answer, interrupt }
import ./milestones { Tracker }
import ./muffler { Modes, settle_time }
import ./transcript { Prompt, Transcript }
import ./typist { Typing }
import ./wording { asks_for_password, is_plain_question, last_question, names_password }

// The question that a password was typed at.
data Asked { words: Text, section: Size }

// The keys since the last Enter. They're no answer to anything while `asked` is none.
data Answer { asked: Asked? = none, is_retry: Bool = false }

data Entry { typing: Typing, is_retry: Bool, starts_password: Bool }

// What the stand-in has written to one stream, and since when that has read the same.
data Sight { prompt: Prompt = Prompt {}, since: Duration = 0s }

type Verdict = asks_again | gone_on | unknown

pub type Retries {
  // The latest finished answer, if it was a password.
  password: Asked? = none,
  answer: Answer = Answer {},
  queue: Deque<Entry> = Deque(),
  pub readonly held_bytes: Int = 0,
  // Whether the stand-in has had the start of the retry that's being typed.
  is_granted: Bool = false,
  // How often a late stand-in has yet to ask in the password's words, before it asks for that.
  earlier_prompts: Int = 0,
  output: Sight = Sight {},
  errors: Sight = Sight {},
  look_at: Duration = 0s,
}
  claim every entry in @queue { entry.typing.is_password or not entry.is_retry }

spec fn keys_of(queue: [Entry]) -> [u8] { queue.flat_map(entry => entry.typing.keys) }

pub fn Retries.new() -> Retries { Retries {} }

pub fn Retries.add(edit self, take typing: Typing) {
  claim keys_of(@queue.items()) == keys_of((old @queue).items()) + (old typing).keys
  claim (old @queue).items().is_prefix_of(@queue.items())
  claim every at in old @queue.size..@queue.size {
    @queue[at].typing.is_password == (old typing).is_password
      and @queue[at].typing.live_reached == (old typing).live_reached
  }

  @held_bytes += typing.keys.size
  var entry = @classify(typing)

  // A paste may go on past the retry, and a Ctrl-C is no part of one.
  typed = entry.typing.keys
  end = typed.find_where(ends_answer) else typed.size
  size = if typed.get(end) is some(key) and key != interrupt { end + 1 } else { end }
  if not entry.is_retry or size == typed.size { return @queue.push_back(entry) }
  later_keys = entry.typing.keys.split_off(size)
  rest = Typing { ..entry.typing, keys: later_keys, answered: none }
  if size > 0 { @queue.push_back(entry) }
  @queue.push_back(Entry { typing: rest, is_retry: false, starts_password: false })
}

fn Retries.classify(edit self, take typing: Typing) -> Entry {
  claim result.typing == old typing and @queue == old @queue

  // A prompt that reads single keys may draw stars, so its words are those at the first key.
  is_first = @answer.asked is none
  if is_answer(typing) and (is_first or not typing.is_read_singly) {
    asked = Asked { words: typing.prompt.words(), section: typing.live_reached }
    if @password is some(earlier) and asked.repeats(earlier) { @answer.is_retry = true }
    @answer.asked = asked
  }

  is_retry = typing.is_password and @answer.is_retry
  starts_password = typing.is_password and is_first and @answer.asked is not none
  if typing.keys.any(ends_answer) or (typing.is_read_singly and not typing.is_password) {
    finished = replace(edit @answer, Answer {})
    if finished.asked is not none and typing.keys.first() != interrupt {
      @password = if typing.is_password { finished.asked } else { none }
    }
  }

  Entry { typing, is_retry, starts_password }
}

// An impatient Enter, while a password is being checked, answers nothing.
fn is_answer(typing: Typing) -> Bool {
  words = typing.prompt.words()
  is_plain_question(words)
    or (typing.prompt.is_unfinished() and asks_for_password(words))
    or (not words.is_empty() and typing.keys.any(key => key > ' '))
}

fn Asked.repeats(self, earlier: Asked) -> Bool {
  @section == earlier.section
    and (last_question(@words, earlier.words) == earlier.words
      or last_question(earlier.words, @words) == @words)
}

// Gives out the next typing that the stand-in may have. It has no `modes` once it has ended.
pub fn Retries.next(
  edit self,
  stand_in: Tracker,
  edit transcript: Transcript,
  modes: Modes?,
  now: Duration,
) -> Typing? {
  // It's given out once, in order, and only a retry is ever dropped or holds anything up.
  spec waiting = (old @queue).items()
  claim {
    taken = waiting.size - @queue.size
    dropped = if result is none { taken } else { taken - 1 }
    dropped >= 0
      and @queue.items() == waiting[taken..]
      and (result is none or result == waiting[dropped].typing)
      and every at in 0..dropped { waiting[at].is_retry }
  }

  claim if result is none { @queue.is_empty() or @queue[0].is_retry }

  // A stand-in that has got to a later milestone is never started on a retry.
  claim if result is some(typing)
      and stand_in.reached > typing.live_reached
      and not old @is_granted {
    waiting.get(waiting.size - @queue.size - 1)?.is_retry == false
  }

  while @queue.first()?.is_retry == true and not @is_granted {
    invariant @queue.size <= waiting.size
      and @queue.items() == waiting[waiting.size - @queue.size..]
    invariant every at in 0..waiting.size - @queue.size { waiting[at].is_retry }
    invariant if @is_granted and not old @is_granted {
      @queue.first() is some(first) and stand_in.reached <= first.typing.live_reached
    }

    if now >= @look_at { @look(transcript, modes, now) }
    match @judge(@queue[0].typing, stand_in, modes) {
      :asks_again => @is_granted = true
      :gone_on => _ = @pop()
      :unknown => return none
    }
  }

  entry = try @pop()
  if not entry.is_retry or entry.typing.keys.any(ends_answer) { @is_granted = false }
  if entry.starts_password { @watch(entry, stand_in, edit transcript, now) }

  entry.typing
}

fn Retries.pop(edit self) -> Entry? {
  entry = try @queue.pop_front()
  @held_bytes -= entry.typing.keys.size
  entry
}

// Returns when `next` may have more to give, even if nothing else happens.
pub fn Retries.next_deadline(self) -> Duration? {
  if @queue.is_empty() { none } else { @look_at }
}

// Starts watching what the stand-in makes of a password, which it may not have asked for yet.
fn Retries.watch(
  edit self,
  entry: Entry,
  stand_in: Tracker,
  edit transcript: Transcript,
  now: Duration,
) {
  words = entry.typing.prompt.words()
  transcript.keep_last_questions(known: words)
  unasked = stand_in.count_unasked(words, entry.typing.live_reached)
  @earlier_prompts = if entry.is_retry { 0 } else { unasked }
  @output = Sight { since: now }
  @errors = Sight { since: now }
}

fn Retries.look(edit self, transcript: Transcript, modes: Modes?, now: Duration) {
  // A prompt that reads a hidden line isn't drawn again for each key, but only to ask again.
  keeps_redraws = modes == Modes { is_echoing: false, reads_single_keys: false }
  @output.update(transcript.read_output(keeps_redraws), now)
  @errors.update(transcript.read_errors(), now)
  @errors.since = max(@errors.since, @output.since)
  @look_at = now + settle_time
}

fn Sight.update(edit self, take prompt: Prompt, now: Duration) {
  if prompt != @prompt { self = Sight { prompt, since: now } }
}

fn Retries.quiet_time(self, sight: Sight) -> Duration { @look_at - settle_time - sight.since }

fn Retries.judge(self, retry: Typing, stand_in: Tracker, modes: Modes?) -> Verdict {
  terminal = modes else return :gone_on
  if stand_in.reached > retry.live_reached { return :gone_on }

  // A terminal throws away the keys before a Ctrl-C, so it needn't wait for them.
  if @queue.any(entry => entry.typing.keys.has(interrupt)) { return :gone_on }
  if @asks_again(@output, retry, terminal) or @asks_again(@errors, retry, terminal) {
    return :asks_again
  }

  // There's no need to guess until other keys are waiting.
  if @queue.all(entry => entry.is_retry) { return :unknown }
  if @has_gone_on(@output, retry, stand_in) or @has_gone_on(@errors, retry, stand_in) {
    :gone_on
  } else {
    :unknown
  }
}

// Whether the stand-in has stopped at a password prompt that it has printed more often than it has
// been answered. Its words may be its own.
fn Retries.asks_again(self, sight: Sight, retry: Typing, modes: Modes) -> Bool {
  (text, live_words) = (sight.prompt.text[..], retry.prompt.words())
  words = last_question(sight.prompt.words(), live_words)
  if words.is_empty() { return false }
  is_named = words == live_words or names_password(words)
  is_password = if modes.is_echoing {
    is_named and sight.prompt.is_unfinished()
  } else {
    is_named or is_plain_question(words)
  }

  is_repeated = if words.contains(live_words) {
    text.count(words) > @earlier_prompts + 1
  } else {
    not text.contains(live_words) and text.count(words) > 1
  }

  is_password and is_repeated and @quiet_time(sight) >= settle_time
}

// Nothing says whether a command is waiting for keys or only busy, as at "Checking... ". So the
// fewer signs there are of another question, the longer it has to be quiet.
table patience(signs: Int) -> Duration {
  0    => forever
  1    => 10s
  2    => 2s
  else => settle_time
}

fn Retries.has_gone_on(self, sight: Sight, retry: Typing, stand_in: Tracker) -> Bool {
  (line, live_words) = (sight.prompt.words(), retry.prompt.words())
  words = last_question(line, live_words)
  written = @output.prompt.text + @errors.prompt.text
  has_asked = stand_in.reached == retry.live_reached
    and (written.contains(live_words) or names_password(written))

  // It may be at a question from before the password, or refusing that as the live command did.
  if not has_asked and stand_in.count_unasked(words, stand_in.reached) > 0 { return false }
  is_new = not retry.prompt.text.contains(words)
  is_answered = @queue.any(entry => {
    later = entry.typing.prompt.words()
    not entry.is_retry and not later.is_empty() and line.ends_with(later)
  })

  signs = [has_asked, is_new and is_plain_question(line), is_new and is_answered]
  @quiet_time(sight) >= patience(signs.count(sign => sign))
}
