// A key's way to the stand-in. The live command gets each key at once, but the stand-in's copy goes
// through three queues, in this order, and may wait in each.
//
// 1. The Holdback keeps a Ctrl-C, and all that follows it, until the live command gets past it. A
//    switch drops what it hasn't got past.
// 2. Retries keeps a retyped password, and all that follows it, until the stand-in either asks
//    again or goes on. If it goes on, the retry is dropped.
// 3. The Muffler keeps a password's keys until the stand-in's terminal won't echo them.
//
// The real terminal's replies to the stand-in's queries aren't typing, so they join at the third.
import ./handover { Progress }
import ./holdback { Holdback }
import ./keyboard { Keys }
import ./muffler { Muffler }
import ./processes { Processes }
import ./queries { Inbox, Reply }
import ./retries { Retries }
import ./stand_in_terminal { StandInTerminal, current_modes }
import ./typist { Typing }

pub type KeyRoute {
  holdback: Holdback,
  retries: Retries,
  muffler: Muffler,
  terminal: StandInTerminal,
  inbox: Inbox,
}

pub fn KeyRoute.new() -> KeyRoute {
  KeyRoute {
    holdback: Holdback.new(),
    retries: Retries.new(),
    muffler: Muffler.new(),
    terminal: StandInTerminal.new(),
    inbox: Inbox.new(),
  }
}

pub fn KeyRoute.add(edit self, take typing: Typing, now: Duration) { @holdback.add(typing, now) }

// Moves each key as far along as it may go. Returns when to try again, if nothing else happens.
//
// Keys are only written during a wait, so call this just before one. The echo that it sees is then
// the one that they'll meet.
pub fn KeyRoute.advance(edit self, edit processes: Processes) -> Duration? {
  claim processes.has_output_of(old processes)

  holdback_due = @holdback_to_retries(processes)
  @retries_to_muffler(edit processes)
  @muffler_to_terminal(edit processes)

  // Ctrl-C unfreezes a terminal, but a frozen stand-in would never get far enough to be sent it.
  if @terminal.is_freezing_unwanted or @holdback.held_bytes > 0 {
    @terminal.unfreeze(edit processes)
  }

  deadlines: [Duration?; 3] = [holdback_due, @retries.next_deadline(), @muffler.next_deadline()]
  deadlines.filter_map(due => due).min()
}

// Passes on the typing that no Ctrl-C holds back any longer. Returns when to try again.
fn KeyRoute.holdback_to_retries(edit self, processes: Processes) -> Duration? {
  claim before Holdback.next(_, live, stand_in_reached, _) {
    live == processes.progress(:live) and stand_in_reached == processes.progress(:stand_in).reached
  }

  claim after Holdback.next returned some(released) { Retries.add(typing: released) called }
  claim before Retries.add(_, typing) {
    last Holdback.next returned some(released)
      and typing == released
      and Retries.add.calls.size + 1 == Holdback.next.calls.size
  }

  now = processes.now()
  (live, stand_in) = (processes.progress(:live), processes.progress(:stand_in))
  while @holdback.next(live, stand_in.reached, now) is some(typing) { @retries.add(typing) }

  @holdback.next_deadline(now)
}

// Passes on the typing that the stand-in may have by now, without the retries that it has no use
// for.
fn KeyRoute.retries_to_muffler(edit self, edit processes: Processes) {
  claim after Retries.next returned some(typing) { Muffler.add(typed: typing.keys) called }
  claim before Muffler.add(_, typed, is_hidden) {
    last Retries.next returned some(typing)
      and typed == typing.keys
      and is_hidden == typing.is_password
      and Muffler.add.calls.size + 1 == Retries.next.calls.size
  }

  now = processes.now()
  while @retries.next_deadline() is not none {
    is_running = processes.progress(:stand_in).status is :running
    modes = if is_running { some(current_modes(processes)) } else { none }
    edit stand_in = processes.actor(:stand_in)
    typing = @retries.next(stand_in.tracker, edit stand_in.transcript, modes, now) else return
    if typing.answered is not none and typing.is_echoed_by_live and @muffler.end_doubt(now) {
      @terminal.unmute(edit processes)
    }

    processes.actor(:stand_in).hear_typing(typing.keys, typing.answered)
    @muffler.add(typing.keys, typing.is_password)
  }
}

// Sends the stand-in the keys that it may have by now, with its echo turned off for a password.
fn KeyRoute.muffler_to_terminal(edit self, edit processes: Processes) {
  claim after Muffler.next_action returned some(:send(allowed)) {
    Processes.send(typed: allowed) called
  }

  claim before Processes.send(_, role, typed) {
    role is :stand_in
      and last Muffler.next_action returned some(:send(allowed))
      and typed == allowed
  }

  while not @muffler.is_idle() {
    match @muffler.next_action(current_modes(processes), processes.now()) else return {
      :mute => if not @terminal.mute(edit processes) { return }
      :unmute => @terminal.unmute(edit processes)
      :send(typed) => @terminal.send(typed, edit processes)
    }
  }
}

// Notes that the stand-in has taken over, and returns the typing that's dropped for that.
pub fn KeyRoute.switch(edit self, live: Progress) -> List<Typing> { @holdback.switch(live) }

// Whether only a switch can get any more keys to the stand-in.
pub fn KeyRoute.is_stuck(self, live: Progress) -> Bool { @holdback.is_stuck(live) }

// Returns how much is waiting behind a Ctrl-C or a retry, which may be for good.
pub fn KeyRoute.held_bytes(self) -> Int { @holdback.held_bytes + @retries.held_bytes }

// Notes a request for a switch or a Ctrl-S, which decide whether the stand-in may stay frozen.
pub fn KeyRoute.hear_keys(edit self, pressed: Keys, has_switched: Bool) {
  @terminal.hear_keys(pressed, is_on_screen: has_switched)
}

pub fn KeyRoute.hear_stand_in_write(edit self, now: Duration) { @muffler.hear_stand_in(now) }

// Queues any replies that have come already, for the queries in this output.
pub fn KeyRoute.answer_queries(edit self, stand_in_output: [u8]) {
  @muffler.add(@inbox.hear_output(stand_in_output), is_hidden: false)
}

// After a switch, a reply that the stand-in isn't waiting for is to a query that was replayed.
pub fn KeyRoute.add_reply(edit self, take reply: Reply, has_switched: Bool) {
  if @inbox.answer(reply) {
    @muffler.add(reply.bytes, is_hidden: false)
  } else if not has_switched {
    @inbox.keep(reply)
  }
}
