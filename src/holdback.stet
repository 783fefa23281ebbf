// Keeps a Ctrl-C from the stand-in, with all that's typed after it, until it's known to be part of
// the demo. It may be only a reflex at a live command that has hung.
import ./handover { Progress }
import ./keys { interrupt }
import ./typist { Typing }

// A command's last line ends when it does, but one that Ctrl-C kills is no further on for that.
fn is_doubtful(typing: Typing, live: Progress) -> Bool {
  typing.keys.has(interrupt) and match live.status {
    :running => live.reached <= typing.live_reached
    :broken => live.reached <= max(typing.live_reached, typing.live_showing)
    :completed => false
  }
}

fn interrupts_milestone(typing: Typing) -> Bool {
  typing.keys.has(interrupt) and typing.live_showing > typing.live_reached
}

// Typing, and how long to leave the stand-in alone before it.
data Held { typing: Typing, gap: Duration }

// Sent in a rush, two Ctrl-Cs would make one signal, and the keys beside one would be lost. So the
// gaps on either side of a Ctrl-C are kept, up to this long.
const max_gap = 250ms

pub type Holdback {
  queue: Deque<Held> = Deque(),
  pub readonly held_bytes: Int = 0,
  has_switched: Bool = false,
  // When keys were last typed, and whether they had a Ctrl-C.
  typed_at: Duration = 0s,
  was_interrupt: Bool = false,
  live_reached: Size = 0,
  // The stand-in's progress, and when it last reached a milestone or was given keys.
  stand_in_reached: Size = 0,
  stirred_at: Duration = 0s,
}
  claim every held in @queue { held.gap <= max_gap }
  claim every method except [switch] { @has_switched == old @has_switched }

spec fn typing_of(queue: [Held]) -> [Typing] { queue.map(held => held.typing) }

spec fn has_got_past(live: Progress, typing: Typing) -> Bool {
  live.reached > typing.live_reached or live.status is :completed
}

spec fn may_be_reflex(typing: Typing, live: Progress) -> Bool {
  died_on_its_line = live.status is :broken and live.reached <= typing.live_showing
  typing.keys.has(3) and (died_on_its_line or not has_got_past(live, typing))
}

pub fn Holdback.new() -> Holdback { Holdback {} }

pub fn Holdback.add(edit self, take typing: Typing, now: Duration) {
  claim typing_of(@queue.items()) == typing_of((old @queue).items()) + [old typing]

  is_interrupt = typing.keys.has(interrupt)
  var gap = if is_interrupt or @was_interrupt { min(now - @typed_at, max_gap) } else { 0s }
  if interrupts_milestone(typing) { gap = max_gap }
  @typed_at = now
  @was_interrupt = is_interrupt
  @held_bytes += typing.keys.size
  @queue.push_back(Held { typing, gap })
}

// Gives out the next typing that the stand-in may have.
pub fn Holdback.next(edit self, live: Progress, stand_in_reached: Size, now: Duration) -> Typing? {
  // It's given out once, in order.
  claim if result is some(typing) {
    [typing] + typing_of(@queue.items()) == typing_of((old @queue).items())
  } else {
    @queue == old @queue
  }

  // Until a switch, a Ctrl-C waits for the live command to get past it, and the stand-in up to it.
  claim if result is some(typing) and typing.keys.has(3) and not @has_switched {
    has_got_past(live, typing) and stand_in_reached >= typing.live_reached
  }

  // Nothing else holds keys up, but for a quarter of a second.
  claim if result is none and @queue.first() is some(held) {
    not @has_switched
      and (now < @stirred_at + 250ms
        or may_be_reflex(held.typing, live)
        or (held.typing.keys.has(3) and stand_in_reached < held.typing.live_reached))
  }

  if replace(edit @stand_in_reached, stand_in_reached) != stand_in_reached { @stirred_at = now }
  has_live_moved = replace(edit @live_reached, live.reached) != live.reached
  held = try @queue.first()

  // The live command may only have ended its line as it dies, so it's given a moment to do that.
  if has_live_moved
      and interrupts_milestone(held.typing)
      and live.reached == held.typing.live_showing {
    @stirred_at = now
  }

  if not @has_switched {
    is_early = held.typing.keys.has(interrupt) and stand_in_reached < held.typing.live_reached
    if is_early or is_doubtful(held.typing, live) or now < @stirred_at + held.gap { return none }
  }

  @stirred_at = now
  @held_bytes -= held.typing.keys.size
  @queue.pop_front()?.typing
}

// Returns when `next` may have more to give, even if nothing else happens.
pub fn Holdback.next_deadline(self, now: Duration) -> Duration? {
  due = @stirred_at + (try @queue.first()).gap
  if due > now { due } else { none }
}

// Whether the live command has broken without getting past a Ctrl-C, so that only a switch can get
// any more keys to the stand-in.
pub fn Holdback.is_stuck(self, live: Progress) -> Bool {
  not @has_switched
    and live.status is :broken
    and @queue.any(held => is_doubtful(held.typing, live))
}

// Notes that the stand-in has taken over. Drops the typing from the first Ctrl-C that the live
// command hasn't got past, and returns it.
pub fn Holdback.switch(edit self, live: Progress) -> List<Typing> {
  claim @has_switched
  claim typing_of(@queue.items()) + result == typing_of((old @queue).items())
  claim if result.first() is some(first) { may_be_reflex(first, live) }
  claim every held in @queue {
    if held.typing.keys.has(3) { has_got_past(live, held.typing) }
  }

  @has_switched = true
  var kept = replace(edit @queue, Deque()).into_list()
  dropped = kept.split_off(kept.find_where(held => is_doubtful(held.typing, live)) else kept.size)
  @held_bytes = kept.sum(held => held.typing.keys.size)
  @queue = Deque.of(kept)
  dropped.map(held => held.typing)
}
