// A rehearsal shows the live command, measures its pauses, and checks that the stand-in keeps up.
import io
import sockets { SignalQueue }
import tasks
import ./cast { Cast }
import ./demo { Demo }
import ./screen { Screen }
import ./timings { Rehearsal }

// Runs until both commands have ended. The timings are saved as soon as the live one completes.
pub fn run(edit demo: Demo, edit cast: Cast, resizes: SignalQueue) {
  cast.log.note("rehearsal started")
  var display = Screen.new(screen.window())
  measured = measure(demo, edit cast, resizes, edit display)
  display.close()
  as_cleanup(() => io.write_stdout(display.flush()))
  demo.add_rehearsal(measured else return)
  if cast.progress(:stand_in).status is :running {
    io.write_stdout("\r\nWaiting for the stand-in to finish.\r\n")
  }

  while cast.progress(:stand_in).status is :running {
    if cast.wait(resizes).keys.asks_to_quit or tasks.is_canceled() { return }
  }
}

// Shows the live command until it ends. Returns its pauses, or none unless it completed.
fn measure(demo: Demo, edit cast: Cast, resizes: SignalQueue, edit display: Screen) -> Rehearsal? {
  var rehearsal = Rehearsal.new(demo.plan.milestones.size), quiet_since = 0s
  while cast.progress(:live).status is :running {
    section = cast.progress(:live).reached
    news = cast.wait(resizes)
    if news.keys.asks_to_quit or tasks.is_canceled() { return none }
    if news.live is none and news.keys.typed.is_empty() { continue }
    now = cast.now()
    rehearsal.add_pause(section, now - quiet_since)
    quiet_since = now
    if news.live is some(live) {
      for piece in live.pieces { display.add_output(piece.bytes) }
      io.write_stdout(display.flush())
    }
  }

  if cast.progress(:live).status is :completed { rehearsal } else { none }
}

// Tells the speaker how it went, and returns the exit code.
pub fn report(demo: Demo, cast: Cast) -> u8 {
  if cast.progress(:live).status is not :completed {
    return io.report(
      1,
      "spare: the live command didn't complete, so nothing was saved. See speaker.log",
    )
  }

  Console.print(demo.timings_report())
  if cast.progress(:stand_in).status is not :completed {
    return io.report(1, "spare: the stand-in didn't complete. See speaker.log")
  }

  0
}
