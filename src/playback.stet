// Plays a recording to the audience.
import io
import sockets { SignalQueue }
import tasks
import ./cast { Cast }
import ./player { Player }
import ./presses
import ./recording { Frame, output_of }
import ./screen { Screen }

// A screen that has had its notice, the section that the recording takes over at, and how many
// answers the speaker has already given there.
pub data Opening { screen: Screen, section: Size = 0, answers: Int = 0 }

pub fn Opening.from_the_start() -> Opening {
  claim result.screen.has_notice and result.screen.after_notice.is_empty() and result.section == 0

  var display = Screen.new(screen.window())
  display.announce_takeover(none, plays_recording: true)
  Opening { screen: display }
}

// Runs to the recording's end, or until the speaker quits. Returns whether it got to the end.
pub fn run(frames: [Frame], opening: Opening, edit cast: Cast, resizes: SignalQueue) -> Bool {
  proved require opening.screen.has_notice

  // Whatever is typed, what follows the notice is the recording's output from that section on.
  spec whole = opening.screen.after_notice
    + output_of(frames.filter(frame => frame.section >= opening.section))
  claim before Screen.flush(display) { display.after_notice.is_prefix_of(whole) }
  claim if succeeds and result {
    last Screen.flush(display) returned _ and display.after_notice == whole
  }

  // The audience gets all that the Screen gives out, and nothing else.
  claim never uses Stdout except [io.write_stdout]
  claim never uses Log
  claim before io.write_stdout(bytes) { last Screen.flush returned flushed and flushed == bytes }
  claim before Screen.flush { Screen.flush.calls.size == io.write_stdout.calls.size }

  var display = copy opening.screen
  var now = cast.now()
  var player = Player.new(frames, opening.section, opening.answers, now)
  loop {
    invariant display.has_notice and display.after_notice + player.unshown() == whole

    if not cast.is_input_open() { player.end_input() }
    while player.next(now) is some(output) { display.add_output(output) }

    io.write_stdout(display.flush())
    if player.is_finished() { break }
    news = cast.wait(resizes, until: player.next_deadline())
    if news.keys.asks_to_quit or tasks.is_canceled() { break }
    now = cast.now()
    if news.is_resized { display.resize(screen.window()) }
    for key in presses.split(news.keys.typed) { player.press(key[0]) }
  }

  display.close()
  as_cleanup(() => io.write_stdout(display.flush()))
  cast.note(if player.is_finished() { "recording completed" } else { "recording ended early" })
  player.is_finished()
}
