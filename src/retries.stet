// Keeps a retyped password from the stand-in, unless that asks for it again too. Until it has
// either done so or gone on, the later keys wait as well.
//
// This is the queue. The RetrySpotter says which keys are a retry, and the RetryLookout says what
// the stand-in has done.
import ./keys { ends_answer, interrupt }
import ./milestones { Tracker }
import ./muffler { Modes }
import ./retry_lookout { RetryLookout }
import ./retry_spotter { Entry, RetrySpotter }
import ./transcript { Transcript }
import ./typist { Typing }

type Verdict = asks_again | gone_on | unknown

pub type Retries {
  spotter: RetrySpotter,
  lookout: RetryLookout,
  queue: Deque<Entry> = Deque(),
  pub readonly held_bytes: Int = 0,
  // Whether the stand-in has had the start of the retry that's being typed.
  is_granted: Bool = false,
}
  claim every entry in @queue { entry.typing.is_password or not entry.is_retry }

spec fn keys_of(queue: [Entry]) -> [u8] { queue.flat_map(entry => entry.typing.keys) }

pub fn Retries.new() -> Retries {
  Retries { spotter: RetrySpotter.new(), lookout: RetryLookout.new() }
}

pub fn Retries.add(edit self, take typing: Typing) {
  claim keys_of(@queue.items()) == keys_of((old @queue).items()) + (old typing).keys
  claim (old @queue).items().is_prefix_of(@queue.items())
  claim every at in old @queue.size..@queue.size {
    @queue[at].typing.is_password == (old typing).is_password
      and @queue[at].typing.live_reached == (old typing).live_reached
  }

  @held_bytes += typing.keys.size
  var entry = @spotter.classify(typing)

  // A paste may go on past the retry, and a Ctrl-C is no part of one.
  typed = entry.typing.keys
  end = typed.find_where(ends_answer) else typed.size
  size = if typed.get(end) is some(key) and key != interrupt { end + 1 } else { end }
  if not entry.is_retry or size == typed.size { return @queue.push_back(entry) }
  later_keys = entry.typing.keys.split_off(size)
  rest = Typing { ..entry.typing, keys: later_keys, answered: none }
  if size > 0 { @queue.push_back(entry) }
  @queue.push_back(Entry { typing: rest, is_retry: false, starts_password: false })
}

// Gives out the next typing that the stand-in may have. It has no `modes` once it has ended.
pub fn Retries.next(
  edit self,
  stand_in: Tracker,
  edit transcript: Transcript,
  modes: Modes?,
  now: Duration,
) -> Typing? {
  // It's given out once, in order, and only a retry is ever dropped or holds anything up.
  spec waiting = (old @queue).items()
  claim {
    taken = waiting.size - @queue.size
    dropped = if result is none { taken } else { taken - 1 }
    dropped >= 0
      and @queue.items() == waiting[taken..]
      and (result is none or result == waiting[dropped].typing)
      and every at in 0..dropped { waiting[at].is_retry }
  }

  claim if result is none { @queue.is_empty() or @queue[0].is_retry }

  // A stand-in that has got to a later milestone is never started on a retry.
  claim if result is some(typing)
      and stand_in.reached > typing.live_reached
      and not old @is_granted {
    waiting.get(waiting.size - @queue.size - 1)?.is_retry == false
  }

  while @queue.first()?.is_retry == true and not @is_granted {
    invariant @queue.size <= waiting.size
      and @queue.items() == waiting[waiting.size - @queue.size..]
    invariant every at in 0..waiting.size - @queue.size { waiting[at].is_retry }
    invariant if @is_granted and not old @is_granted {
      @queue.first() is some(first) and stand_in.reached <= first.typing.live_reached
    }

    @lookout.look(transcript, modes, now)
    match @judge(@queue[0].typing, stand_in, modes) {
      :asks_again => @is_granted = true
      :gone_on => _ = @pop()
      :unknown => return none
    }
  }

  entry = try @pop()
  if not entry.is_retry or entry.typing.keys.any(ends_answer) { @is_granted = false }
  if entry.starts_password { @lookout.start(entry, stand_in, edit transcript, now) }

  entry.typing
}

fn Retries.pop(edit self) -> Entry? {
  entry = try @queue.pop_front()
  @held_bytes -= entry.typing.keys.size
  entry
}

// Returns when `next` may have more to give, even if nothing else happens.
pub fn Retries.next_deadline(self) -> Duration? {
  if @queue.is_empty() { none } else { @lookout.next_look_at }
}

fn Retries.judge(self, retry: Typing, stand_in: Tracker, modes: Modes?) -> Verdict {
  terminal = modes else return :gone_on
  if stand_in.reached > retry.live_reached { return :gone_on }

  // A terminal throws away the keys before a Ctrl-C, so it needn't wait for them.
  if @queue.any(entry => entry.typing.keys.has(interrupt)) { return :gone_on }
  if @lookout.asks_again(retry, terminal) { return :asks_again }

  // There's no need to guess until other keys are waiting.
  if @queue.all(entry => entry.is_retry) { return :unknown }
  if @lookout.has_gone_on(retry, @queue, stand_in) { :gone_on } else { :unknown }
}
