// Decides when to offer a switch, when to make one, and which of the stand-in's output the audience
// sees. Every time here is measured from the start of the show.
import ./milestones { Piece }
import ./timings { Timings }

// A command has `completed` if it reached every milestone and exited with 0. If it ended in any
// other way, it's `broken`.
pub type Status = running | completed | broken
pub data Progress { reached: Size = 0, status: Status = :running }

pub type Phase = live | requested | taken_over
pub type Trouble = silent | stopped

// What the audience gets next, from the switch on.
pub type Cue = notice | output(Piece)

// A piece of the stand-in's output, and how long after the previous piece to show it.
data Held { piece: Piece, gap: Duration }

// Output that was held plays at its own pace, but without its long waits.
const max_gap = 1s

// A stand-in that's this far ahead is made to wait. Each piece counts for its overhead too.
const max_held_bytes = 16 << 20
const overhead_bytes = 64

pub type Handover {
  pub readonly phase: Phase = :live,
  pub readonly live: Progress = Progress {},
  pub readonly stand_in: Progress = Progress {},
  // When the live command last wrote, or the speaker last typed.
  pub readonly quiet_since: Duration = 0s,
  backlog: Deque<Held> = Deque(),
  held_bytes: Int = 0,
  last_held_at: Duration = 0s,
  // When the last piece was due, or none if output is shown as soon as it comes.
  last_due_at: Duration? = none,
  // All that the stand-in has written, and all of it that has been given out.
  pub readonly heard: ProofOnly<List<Piece>> = proof_only([]),
  pub readonly given: ProofOnly<List<Piece>> = proof_only([]),
}
  // From the matching place on, each piece has been given out or is waiting, once and in order.
  claim @given + pieces_of(@backlog.items()) == from_section(@heard, @live.reached)
  claim @given.is_empty() or @phase is :taken_over

  claim @held_bytes == @backlog.items().sum(held => weight(held.piece))
  claim every held in @backlog { held.gap <= max_gap }

  // Nothing that's waiting to be shown is from a section that the live command completed.
  claim every held in @backlog { held.piece.section >= @live.reached }

  // The stand-in is never in charge while it's behind.
  claim if @phase is :taken_over { @stand_in.reached >= @live.reached }

  // Only the speaker's request leads to a switch, and only `next_cue` makes one, with its notice.
  claim every method except [request] {
    if old @phase is :live { @phase is :live }
  }
  claim every method except [next_cue] { (@phase is :taken_over) == (old @phase is :taken_over) }

  // A request is never forgotten.
  claim every method {
    if old @phase is not :live { @phase is not :live }
  }

  // The progress and the silence that these rules go by are the ones that were reported.
  claim every method except [hear_live] { @live == old @live }
  claim every method except [hear_stand_in] { @stand_in == old @stand_in and @heard == old @heard }
  claim every method except [next_cue] { @given == old @given }
  claim every method except [hear_live, hear_typing] { @quiet_since == old @quiet_since }

  // A completed section stays completed.
  claim every method { @live.reached >= old @live.reached }

spec fn pieces_of(backlog: [Held]) -> [Piece] { backlog.map(held => held.piece) }

pub spec fn from_section(pieces: [Piece], first: Int) -> [Piece] {
  pieces.filter(piece => piece.section >= first)
}

pub fn Handover.new() -> Handover {
  claim result.phase is :live and result.quiet_since == 0s and result.heard.is_empty()

  Handover {}
}

// Notes that the live command has written or ended. Returns whether the audience still sees it.
pub fn Handover.hear_live(edit self, progress: Progress, now: Duration) -> Bool {
  require progress.reached >= @live.reached
  claim result == (@phase is not :taken_over)
  claim if result { @live == progress and @quiet_since == now }

  if @phase is :taken_over { return false }
  if progress.reached > @live.reached {
    proof later_place(@backlog.items(), @heard, @live.reached, progress.reached)
    @backlog.retain(held => held.piece.section >= progress.reached)
    @held_bytes = 0
    for held in @backlog { @held_bytes += weight(held.piece) }
  }

  @live = progress
  @quiet_since = now
  true
}

proof fn later_place(backlog: [Held], heard: [Piece], was: Int, place: Int) {
  require was <= place
  claim pieces_of(backlog.filter(held => held.piece.section >= place))
    == from_section(pieces_of(backlog), place)
  claim from_section(from_section(heard, was), place) == from_section(heard, place)
}

// Notes that the stand-in has written or ended, and holds what the audience may yet need.
pub fn Handover.hear_stand_in(
  edit self,
  take pieces: List<Piece>,
  progress: Progress,
  now: Duration,
) {
  require progress.reached >= @stand_in.reached
  claim @stand_in == progress and @heard == old @heard + pieces

  @heard = proof_only(@heard + pieces)
  for at, piece in take pieces {
    invariant pieces_of(@backlog.items())
      == pieces_of((old @backlog).items()) + from_section((old pieces)[..at], @live.reached)

    if piece.section < @live.reached { continue }
    @held_bytes += weight(piece)
    @backlog.push_back(Held { piece, gap: min(now - @last_held_at, max_gap) })
    @last_held_at = now
  }

  @stand_in = progress
}

fn weight(piece: Piece) -> Int { piece.bytes.size + overhead_bytes }

// Typing after a switch skips to the stand-in's latest output, so the speaker doesn't type blind.
pub fn Handover.hear_typing(edit self, now: Duration) {
  claim @quiet_since == now

  @quiet_since = now
  @last_due_at = none
}

pub fn Handover.is_backlog_full(self) -> Bool {
  // A stand-in that's still writing sections that won't be shown is never kept from catching up.
  claim if @heard.all(piece => piece.section < @live.reached) { not result }

  // Nor is one whose output has all been given out.
  claim if @is_all_given() { not result }

  @held_bytes > max_held_bytes
}

pub spec fn Handover.is_all_given(self) -> Bool { @given == from_section(@heard, @live.reached) }

// Whether the stand-in has broken with nothing to show beyond where the live command is.
pub fn Handover.is_stand_in_lost(self) -> Bool {
  @stand_in.status is :broken and @stand_in.reached <= @live.reached
}

// Returns the reason to offer a switch now, if there is one.
pub fn Handover.offer(self, timings: Timings, offer_after: Duration?, now: Duration) -> Trouble? {
  // While the live command runs, no pause that a rehearsal has matched prompts a switch.
  claim every rehearsal in timings.rehearsals {
    every pause in rehearsal.longest_pauses {
      if @live.status is :running and now - @quiet_since <= pause { result is none }
    }
  }

  // Until the speaker asks, a crash or a long silence prompts one, if the stand-in could help.
  claim if @phase is :live
      and (@stand_in.status is not :broken or @stand_in.reached > @live.reached) {
    match @live.status {
      :broken => result == :stopped
      :running => (result == :silent) == timings.calls_for_offer(offer_after, now - @quiet_since)
      :completed => result is none
    }
  }

  if @phase is not :live or @is_stand_in_lost() { return none }
  match @live.status {
    :running => if timings.is_unusual(offer_after, now - @quiet_since) { :silent } else { none }
    :broken => :stopped
    :completed => none
  }
}

// The speaker asks for the switch. Asking again changes nothing, since nervous hands press twice.
pub fn Handover.request(edit self) {
  claim @phase is not :live

  if @phase is :live { @phase = :requested }
}

// Makes the switch once it can be made, and then gives out the stand-in's output as it falls due.
pub fn Handover.next_cue(edit self, now: Duration) -> Cue? {
  // There's a notice exactly when the stand-in takes over, and its output only comes after that.
  claim (result is some(:notice)) == (old @phase is not :taken_over and @phase is :taken_over)
  claim if old @phase is :taken_over { @phase is :taken_over }
  claim if result is some(:output(piece)) {
    old @phase is :taken_over and piece.section >= @live.reached
  }

  // A requested switch is made as soon as a working stand-in has caught up.
  claim if old @phase is :requested and @live.status is not :completed {
    if @stand_in.status is not :broken and @stand_in.reached >= @live.reached {
      result is some(:notice)
    }
  }

  claim @given == if result is some(:output(piece)) { old @given + [piece] } else { old @given }

  // After the switch, a piece is only kept back until it's due, at most a second after the last.
  claim if result is none and @phase is :taken_over and not @is_all_given() {
    @next_due_at() is some(due) and @last_due_at is some(last) and now < due <= last + 1s
  }

  claim if @last_due_at is some(last) { last <= now or @last_due_at == old @last_due_at }

  if @phase is :requested and @can_take_over() {
    @phase = :taken_over
    @last_due_at = now
    return :notice
  }

  if @phase is not :taken_over { return none }
  if @next_due_at() is some(due) and due > now { return none }
  held = try @backlog.pop_front()
  @held_bytes -= weight(held.piece)
  @last_due_at = @last_due_at.map(last => last + held.gap)
  @given = proof_only(@given + [held.piece])
  :output(held.piece)
}

fn Handover.can_take_over(self) -> Bool {
  @stand_in.reached >= @live.reached and @live.status is not :completed and not @is_stand_in_lost()
}

fn Handover.next_due_at(self) -> Duration? { (try @last_due_at) + (try @backlog.first()).gap }

// Returns when `offer` or `next_cue` may have news even though nothing else has happened.
pub fn Handover.next_deadline(
  self,
  timings: Timings,
  offer_after: Duration?,
  now: Duration,
) -> Duration? {
  claim if @phase is :taken_over { result == @next_due_at() }

  // The show is woken within a millisecond of a silence becoming too long.
  claim every later: Duration {
    if @phase is :live and 0s <= @quiet_since <= now <= later {
      if timings.is_unusual(offer_after, later - @quiet_since)
          and not timings.is_unusual(offer_after, now - @quiet_since) {
        result is some(deadline) and deadline <= later + 1ms
      }
    }
  }

  match @phase {
    :live => {
      deadline = @quiet_since + (try timings.patience(offer_after)) + 1ms
      if deadline > now { deadline } else { none }
    }
    :requested => none
    :taken_over => @next_due_at()
  }
}

// Returns :running for as long as the audience may have more to see.
pub fn Handover.outcome(self) -> Status {
  claim if @phase is :taken_over {
    result == if @is_all_given() { @stand_in.status } else { :running }
  }

  claim if @phase is not :taken_over { (result is :completed) == (@live.status is :completed) }

  // The show doesn't end while either command could carry it on.
  claim if @phase is not :taken_over and result is :broken {
    @live.status is :broken and @stand_in.status is :broken
  }

  if @phase is :taken_over {
    return if @backlog.is_empty() { @stand_in.status } else { :running }
  }

  if @live.status is :broken and not @is_stand_in_lost() { :running } else { @live.status }
}
