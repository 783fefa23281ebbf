// The show itself: it carries out what the Handover decides, and keeps the speaker informed.
import io
import sockets { SignalQueue }
import tasks
import ./actor { pieces_in }
import ./cast { Cast, News }
import ./demo { Demo }
import ./handover { Handover, Phase, Progress, Trouble }
import ./milestones { joined }
import ./playback { Opening }
import ./screen { Screen }
import ./speaker_log { SpeakerLog }
import ./tally { Tally }

// What the speaker needs to know about the switch.
type Advice = all_well | offer(Trouble) | waiting | no_stand_in | switched

// A speaker may have no second screen for the log, so this much is shown beside the cursor too.
table hint(advice: Advice, phase: Phase) -> Literal {
  :offer(_)    | _          => "Ctrl-T to switch"
  :waiting     | _          => "switching soon"
  :no_stand_in | :requested => "no stand-in"
  _            | _          => ""
}

type Show { handover: Handover, screen: Screen, advice: Advice = :all_well }
  // The notice comes with the switch, and what follows it is just what the Handover has given out.
  claim @screen.has_notice == (@handover.phase is :taken_over)
  claim @screen.after_notice == joined(@handover.given)

pub type Ending = completed | ended_early | switched_to_recording(Opening)

// Runs until the audience has seen all that there is, the speaker quits or a recording takes over.
pub fn run(talk: Demo, edit cast: Cast, resizes: SignalQueue) -> Ending {
  // A recording takes over only after a notice.
  claim if succeeds and result is :switched_to_recording(opening) { opening.screen.has_notice }

  // Each wait's news is heard once, at the time that it came.
  claim before Show.hear(_, news, now) {
    last Cast.wait returned latest
      and latest == news
      and last Cast.now returned time
      and time == now
  }

  claim before Cast.wait { Show.hear.calls.size == Cast.wait.calls.size }

  // Only the speaker's key asks for a switch, and only a switch stops the live command.
  claim before Handover.request { last Cast.wait returned news and news.keys.asks_to_switch }
  claim before Cast.stop_live { last Handover.next_cue returned some(:notice) }

  // Before it waits again, it has played the cues, advised the speaker and written the screen.
  claim before Cast.wait {
    rounds = Cast.wait.calls.size
    Show.play_cues.calls.size == rounds
      and Show.advise.calls.size == rounds
      and io.write_stdout.calls.size == rounds
  }

  // It goes by that same time throughout, and wakes when the Handover says.
  claim before Cast.wait(_, _, until) { last Handover.next_deadline returned due and due == until }
  claim before Show.play_cues(now: now) {
    last Show.hear(now: heard_at) returned _ and heard_at == now
  }

  claim before Show.advise(now: now) {
    last Show.hear(now: heard_at) returned _ and heard_at == now
  }

  claim before Handover.next_deadline(_, timings, offer_after, now) {
    timings == talk.timings
      and offer_after == talk.plan.offer_after
      and (now == 0s or last Show.advise(now: advised_at) returned _ and advised_at == now)
  }

  // The silence that the log names is the one that it goes by.
  claim before demo.seconds(named) { talk.patience() == named }

  // The audience gets all that the Screen gives out, and nothing else.
  claim never uses Stdout except [io.write_stdout]
  claim never uses Log
  claim before io.write_stdout(bytes) { last Screen.flush returned flushed and flushed == bytes }
  claim before Screen.flush { Screen.flush.calls.size == io.write_stdout.calls.size }

  // The stand-in is only made to wait for a full backlog, and the show never ends without cause.
  claim before Cast.hold_stand_in(_, on) {
    last Handover.is_backlog_full returned full and on == full
  }

  claim before Screen.close {
    last Handover.outcome returned :completed | :broken
      or Show.is_stranded returned true
      or is_quit returned true
  }

  cast.note(
    if talk.patience() is some(patience) {
      "show started. A switch is offered after a silence of more than {demo.seconds(patience)}"
    } else {
      "show started. There's no rehearsal, so no silence will prompt an offer. Ctrl-T still switches"
    }
  )

  var show = Show { handover: Handover.new(), screen: Screen.new(screen.window()) }, now = 0s
  var tally = Tally.new()

  // A recording is a stand-in that has already finished, so it's never behind.
  if talk.is_recorded() {
    finished = Progress { reached: talk.plan.milestones.size, status: :completed }
    show.handover.hear_stand_in([], finished, now)
  }

  while show.handover.outcome() is :running and not show.is_stranded(cast) {
    news = cast.wait(
      resizes,
      until: show.handover.next_deadline(talk.timings, talk.plan.offer_after, now),
    )
    if is_quit(news) { break }
    now = cast.now()
    show.hear(news, now)
    if talk.is_recorded() { tally.hear(news) }
    show.play_cues(talk, edit cast, now)
    show.advise(talk, edit cast, now)
    cast.hold_stand_in(show.handover.is_backlog_full())
    io.write_stdout(show.screen.flush())
  }

  if talk.is_recorded() and show.handover.phase is :taken_over {
    return :switched_to_recording(show.opening(tally.answers))
  }

  show.screen.close()
  as_cleanup(() => io.write_stdout(show.screen.flush()))
  is_complete = show.handover.outcome() is :completed
  cast.note(if is_complete { "show completed" } else { "show ended early" })
  if is_complete { :completed } else { :ended_early }
}

fn Show.opening(self, answers: Int) -> Opening {
  // The recording starts at the first section that the live command didn't complete.
  claim result.section == @handover.live.reached and identical(result.screen, @screen)

  Opening { screen: @screen, section: @handover.live.reached, answers }
}

// Whether the live command has broken, and nobody is left to ask for the switch.
fn Show.is_stranded(self, cast: Cast) -> Bool {
  @handover.phase is :live and @handover.live.status is :broken and not cast.is_input_open()
}

fn is_quit(news: News) -> Bool { news.keys.asks_to_quit or tasks.is_canceled() }

fn Show.hear(edit self, news: News, now: Duration) {
  // Until the switch, the audience gets all of the live command's output, and nothing else.
  claim @screen.before_notice
    == old @screen.before_notice
      + if @screen.has_notice { [] } else { joined(pieces_in(news.live)) }
  claim @handover.heard == old @handover.heard + pieces_in(news.stand_in)

  // The Handover goes by each command's own progress.
  claim @handover.stand_in == (news.stand_in?.progress else old @handover.stand_in)
  claim if not @screen.has_notice {
    @handover.live == (news.live?.progress else old @handover.live)
  }

  claim (@handover.phase is :live)
    == (old @handover.phase is :live and not news.keys.asks_to_switch)

  // A silence is measured just as a rehearsal measures a pause.
  claim if not @screen.has_notice {
    @handover.quiet_since == if news.ends_pause() { now } else { old @handover.quiet_since }
  }

  if news.is_resized { @screen.resize(screen.window()) }
  if news.live is some(live) and @handover.hear_live(live.progress, now) {
    for piece in live.pieces { @screen.add_output(piece.bytes) }
  }

  if news.stand_in is some(stand_in) {
    @handover.hear_stand_in(stand_in.pieces, stand_in.progress, now)
  }

  if not news.keys.typed.is_empty() { @handover.hear_typing(now) }
  if news.keys.asks_to_switch { @handover.request() }
}

fn Show.play_cues(edit self, talk: Demo, edit cast: Cast, now: Duration) {
  claim last Handover.next_cue(now: asked_at) returned none and asked_at == now
  claim @screen.before_notice == old @screen.before_notice
  claim @handover.quiet_since == old @handover.quiet_since

  while @handover.next_cue(now) is some(cue) {
    match cue {
      :notice => {
        place = talk.plan.milestones.get(@handover.live.reached - 1)
        @screen.announce_takeover(place, talk.is_recorded())

        // Left running, it might wake up and act on typing that's meant for the stand-in.
        cast.stop_live()
      }
      :output(piece) => @screen.add_output(piece.bytes)
    }
  }
}

fn Show.advise(edit self, talk: Demo, edit cast: Cast, now: Duration) {
  // The speaker is offered a switch exactly when the Handover says so.
  claim (@screen.hint == "Ctrl-T to switch")
    == (@handover.offer(talk.timings, talk.plan.offer_after, now) is not none)
  claim (@advice is :offer(_))
    == (@handover.offer(talk.timings, talk.plan.offer_after, now) is not none)
  claim identical(@handover, old @handover)
  claim if @advice != old @advice { SpeakerLog.note called }

  advice = @current_advice(talk, now)
  @screen.set_hint(hint(advice, @handover.phase))
  if advice == @advice { return }
  @advice = advice
  cast.note(match advice {
    :all_well => "the live command is going on, so there's no need to switch"
    :offer(:silent) => "OFFER: the live command is unusually silent. Press Ctrl-T to switch"
    :offer(:stopped) => "OFFER: the live command has stopped short. Press Ctrl-T to switch"
    :waiting => "the switch is waiting for the stand-in to catch up"
    :no_stand_in => "the stand-in has stopped short, so it can't take over"
    :switched => "the stand-in has taken over"
  })
}

fn Show.current_advice(self, talk: Demo, now: Duration) -> Advice {
  if @handover.phase is :taken_over { return :switched }
  if @handover.is_stand_in_lost() { return :no_stand_in }
  if @handover.offer(talk.timings, talk.plan.offer_after, now) is some(trouble) {
    return :offer(trouble)
  }

  if @handover.phase is :requested and @handover.live.status is not :completed {
    :waiting
  } else {
    :all_well
  }
}
