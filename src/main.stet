// spare: runs a speaker's live command beside an offline stand-in that can take over from it.
import cli
import exec
import io
import sockets { SignalQueue }
import tasks
import ./cast { Cast }
import ./demo { Demo }
import ./keyboard
import ./playback { Opening }
import ./processes
import ./recording { Frame }
import ./rehearsal
import ./show
import ./speaker_log { SpeakerLog }

// Runs a live demo beside a stand-in that can take over from it. FOLDER has the demo's demo.json.
type Command =
  | rehearse(folder: cli.File)  // run the demo, and measure its pauses
  | record(folder: cli.File)    // rehearse a demo that has no stand_in, and keep a recording of it
  | show(folder: cli.File)      // present it: Ctrl-T switches, and Ctrl-\ quits
  | play(folder: cli.File)      // play its recording, and start no command
  | timings(folder: cli.File)   // list the pauses that rehearsals have seen

Command is cli.Cli

// Runs `act`, and stops whatever is left of the commands, however `act` ends.
fn perform<E>(take running: Cast, act: fn(edit Cast, SignalQueue) fails E) -> Cast {
  sockets.receive_signals([:winch], resizes => {
    keyboard.with_raw_input(() => act(edit running, resizes))
  }) catch e {
    running.stop_all()

    // A signal also makes writes fail, which isn't worth reporting.
    if not tasks.is_canceled() { fail e }
  }

  running.stop_all()
  if running.log_failure() is some(e) { Log.line("spare: the log is incomplete: {e}") }
  running
}

fn rehearse(folder: Path, makes_recording: Bool) -> u8 {
  var talk = demo.load(folder)
  if makes_recording and talk.plan.stand_in is not none { fail demo.Refusal.has_stand_in }
  ended = perform(Cast.start(folder, talk.plan), (edit running, resizes) => {
    rehearsal.run(edit talk, edit running, resizes, makes_recording)
  })

  rehearsal.report(talk, ended)
}

fn present(folder: Path) -> u8 {
  talk = demo.load(folder)
  frames: List<Frame> = if talk.is_recorded() { talk.load_recording().frames } else { [] }

  // The speaker may be counting on an offer, so they hear of this while there's time to rehearse.
  if talk.patience() is none {
    Log.line("spare: not rehearsed, so no silence will prompt an offer. Ctrl-T still switches")
  }

  var is_complete = false
  _ = perform(Cast.start(folder, talk.plan), (edit running, resizes) => {
    is_complete = match show.run(talk, edit running, resizes) {
      :completed => true
      :ended_early => false
      :switched_to_recording(opening) => playback.run(frames, opening, edit running, resizes)
    }
  })

  if is_complete { 0 } else { 1 }
}

fn play_recording(folder: Path) -> u8 {
  claim exec.start never called

  talk = demo.load(folder)
  recorded = talk.load_recording()
  var is_complete = false
  _ = perform(Cast.new(talk.plan, SpeakerLog.open(folder)), (edit idle, resizes) => {
    is_complete = playback.run(recorded.frames, Opening.from_the_start(), edit idle, resizes)
  })

  if is_complete { 0 } else { 1 }
}

fn run(command: Command) -> u8 {
  claim if succeeds and command is :rehearse(_) | :record(_) {
    last rehearsal.report returned code and code == result
  }

  claim before rehearse(_, makes_recording) { makes_recording == (command is :record(_)) }

  match command {
    :rehearse(folder) => rehearse(folder.path(), makes_recording: false)
    :record(folder) => rehearse(folder.path(), makes_recording: true)
    :show(folder) => present(folder.path())
    :play(folder) => play_recording(folder.path())
    :timings(folder) => {
      Console.print(demo.load(folder.path()).timings_report())
      0
    }
  }
}

fn main() -> u8 {
  claim every run(_) returned code { result == code }
  claim if run failed _ { result == 2 }

  command = cli.read<Command>("spare") catch e { return cli.report(e) }
  (exit_code, received) = sockets.until_signal(
    [:int, :term, :hup, :quit],
    processes.grace * 3,
    () => {
      run(command) catch e { io.report(2, "spare: {e}") }
    },
  )

  if received is some(signal) { Signals.exit_with_signal(signal) }
  exit_code
}
