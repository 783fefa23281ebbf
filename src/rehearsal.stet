// A rehearsal shows the live command, measures its pauses, and checks that the stand-in keeps up.
import io
import sockets { SignalQueue }
import system
import tasks
import ./actor { Role }
import ./cast { Cast, News }
import ./demo { Demo }
import ./milestones { joined }
import ./recorder { Recorder }
import ./recording { output_of }
import ./screen { Screen }
import ./timings { Rehearsal }

type Stopwatch { rehearsal: Rehearsal, quiet_since: Duration = 0s }

// Runs until both commands have ended. The timings are saved as soon as the live one succeeds. If
// it fails, the stand-in is only waited for if that has passed over a milestone, and can get keys.
pub fn run(edit demo: Demo, edit cast: Cast, resizes: SignalQueue, makes_recording: Bool) {
  claim before Demo.add_rehearsal(_, saved) {
    last measure returned some(pauses) and saved == pauses
  }

  claim before Demo.add_recording(_, saved, frames) {
    last measure returned some(pauses)
      and saved == pauses
      and last Screen.flush(display) returned _
      and output_of(frames) == display.before_notice
  }

  // Only a take that was asked for, and went to plan, replaces the recording.
  claim before Demo.add_recording {
    makes_recording
      and last Cast.progress(role: Role.live) returned live
      and live.status is :completed
      and last Cast.first_skip(role: Role.live) returned none
  }

  cast.note("rehearsal started")
  var recorder: Recorder? = if makes_recording { Recorder.new() } else { none }
  var display = Screen.new(screen.window())
  measured = measure(demo, edit cast, resizes, edit display, edit recorder)
  display.close()
  as_cleanup(() => io.write_stdout(display.flush()))
  rehearsal = measured else return
  if cast.progress(:live).status is :completed and cast.first_skip(:live) is none {
    match take recorder {
      some(finished) => demo.add_recording(rehearsal, finished.frames)
      none => demo.add_rehearsal(rehearsal)
    }
  } else if cast.first_skip(:stand_in) is none {
    return
  }

  if cast.progress(:stand_in).status is :running {
    io.write_stdout("\r\nWaiting for the stand-in to finish.\r\n")
  }

  while cast.progress(:stand_in).status is :running and not cast.is_typing_futile() {
    if cast.wait(resizes).keys.asks_to_quit or tasks.is_canceled() { return }
  }
}

// Shows the live command until it ends. Returns its pauses, or none if the speaker gave up.
fn measure(
  demo: Demo,
  edit cast: Cast,
  resizes: SignalQueue,
  edit display: Screen,
  edit recorder: Recorder?,
) -> Rehearsal? {
  // As in a show, each wait's news is heard once, at the time that it came.
  claim before Stopwatch.hear(_, _, news, now) {
    last Cast.wait returned latest
      and latest == news
      and last Cast.now returned time
      and time == now
  }

  claim if succeeds and result is not none { Stopwatch.hear.calls.size == Cast.wait.calls.size }

  // No pause is left out of the result.
  claim if succeeds and result is some(rehearsal) {
    every Rehearsal.add_pause(_, section, pause) returned _ { rehearsal.covers(section, pause) }
  }

  // A recording holds just the bytes of output that the screen has been given.
  claim (recorder is none) == (old recorder is none)
  claim if succeeds and holds_shown(old recorder, old display) { holds_shown(recorder, display) }

  var stopwatch = Stopwatch { rehearsal: Rehearsal.new(demo.plan.milestones.size) }
  while cast.progress(:live).status is :running {
    invariant (recorder is none) == (old recorder is none)

    section = cast.progress(:live).reached
    news = cast.wait(resizes)

    // Once nothing is running it's too late to quit, since the rehearsal may be reported as passed.
    is_running = Role.all.any(role => cast.progress(role).status is :running)
    if (news.keys.asks_to_quit and is_running) or tasks.is_canceled() { return none }
    now = cast.now()
    stopwatch.hear(section, news, now)
    show_and_record(news, now, edit display, edit recorder)
  }

  stopwatch.rehearsal
}

fn show_and_record(news: News, now: Duration, edit display: Screen, edit recorder: Recorder?) {
  claim (recorder is none) == (old recorder is none)
  claim if succeeds and holds_shown(old recorder, old display) { holds_shown(recorder, display) }

  if edit recorder is some(recording) { recording.hear(news, now) }
  live = news.live else return
  for at, piece in live.pieces {
    invariant if not display.has_notice {
      display.before_notice == old display.before_notice + joined(live.pieces[..at])
    }

    display.add_output(piece.bytes)
  }

  io.write_stdout(display.flush())
}

spec fn holds_shown(recorder: Recorder?, display: Screen) -> Bool {
  not display.has_notice
    and recorder is some(recording)
    and output_of(recording.frames) == display.before_notice
}

fn Stopwatch.hear(edit self, section: Size, news: News, now: Duration) {
  claim @quiet_since == if news.ends_rehearsed_pause() { now } else { old @quiet_since }
  claim Rehearsal.add_pause.calls.size == if news.ends_rehearsed_pause() { 1 } else { 0 }
  claim before Rehearsal.add_pause(_, _, pause) { pause == now - old @quiet_since }

  if news.live?.has_acted != true { return }
  @rehearsal.add_pause(section, now - @quiet_since)
  @quiet_since = now
}

// Tells the speaker how it went, and returns the exit code. A show can't tell a stray line from a
// skipped step, so a rehearsal has to refuse both.
pub fn report(demo: Demo, cast: Cast) -> u8 {
  spec stand_in_passed = demo.plan.stand_in is none or cast.kept_to_plan(:stand_in)
  claim result == if cast.kept_to_plan(:live) and stand_in_passed { 0 } else { 1 }

  for role in Role.all {
    skip = cast.first_skip(role) else continue
    due = demo.plan.milestones[skip.due]
    printed = demo.plan.milestones[skip.printed]
    complaint = "{role.title} passed over \"{due}\", and printed \"{printed}\" in its place"
    Log.line("spare: {system.unquoted_line(complaint)}")
  }

  if cast.first_skip(:live) is not none { return io.report(1, "spare: nothing was saved") }
  if cast.progress(:live).status is not :completed {
    return io.report(
      1,
      "spare: the live command didn't complete, so nothing was saved. See speaker.log",
    )
  }

  Console.print(demo.timings_report())
  if demo.plan.stand_in is none { return 0 }
  if cast.first_skip(:stand_in) is not none { return 1 }
  if cast.progress(:stand_in).status is not :completed {
    return io.report(1, "spare: the stand-in didn't complete. See speaker.log")
  }

  0
}
