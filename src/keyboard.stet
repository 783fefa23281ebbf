// Reads the speaker's keyboard. It picks out the terminal's replies, and the two keys that this
// program keeps for itself. Every other key belongs to the demo.
import tasks
import ./keys { interrupt }
import ./queries { Reply }
import ./speaker_log { SpeakerLog }

const switch_key: u8 = 0x14  // Ctrl-T
const quit_key: u8 = 0x1c    // Ctrl-\

const chunk_bytes = 4096

pub data Keys { typed: List<u8> = [], asks_to_switch: Bool = false, asks_to_quit: Bool = false }

pub fn Keys.of(input: [u8]) -> Keys {
  claim result.asks_to_switch == input.has(0x14)
  claim result.typed == input.filter(key => key is not 0x14 | 0x1c)

  Keys {
    typed: input.filter(key => key != switch_key and key != quit_key),
    asks_to_switch: input.has(switch_key),
    asks_to_quit: input.has(quit_key),
  }
}

expect Keys.of("a\u{14}\u{3}") == Keys { typed: ['a', interrupt], asks_to_switch: true }
expect Keys.of("\u{1c}") == Keys { asks_to_quit: true }

// What one read brought. It `has_ended` just once, when the input closes.
pub data Input { replies: List<Reply> = [], keys: Keys = Keys {}, has_ended: Bool = false }

pub type Keyboard {
  pub readonly is_open: Bool = true,
  // Keys that came in along with a Ctrl-T. They wait a turn, so that the switch can come first.
  deferred: List<u8> = [],
}

pub fn Keyboard.new() -> Keyboard { Keyboard {} }

pub fn Keyboard.has_deferred_keys(self) -> Bool { not @deferred.is_empty() }

// Waits for input, to pass to `hear`. While none is wanted, it waits until it's canceled.
pub fn Keyboard.read(self, is_wanted: Bool) -> Stdin.read {
  if is_wanted and @is_open and not @has_deferred_keys() { return Stdin.read(chunk_bytes) }
  _ = tasks.sleep(forever)
  :canceled
}

pub fn Keyboard.hear(edit self, outcome: Stdin.read, edit log: SpeakerLog) -> Input {
  if @has_deferred_keys() { return Input { keys: Keys.of(replace(edit @deferred, [])) } }
  match outcome {
    :ok(bytes) => {
      (replies, typed) = queries.split_replies(bytes)
      (first, rest) = cut_after_switch(typed)
      @deferred = rest
      return Input { replies, keys: Keys.of(first) }
    }
    :timed_out | :canceled => return Input {}
    :closed => {}
    :failed(cause) => log.note("input can't be read ({cause})")
    :malformed => log.note("input can't be read")
  }

  @is_open = false
  Input { has_ended: true }
}

// Returns the input up to and including its first Ctrl-T, and the rest.
fn cut_after_switch(input: [u8]) -> ([u8], [u8]) {
  end = input.find(switch_key).map(at => at + 1) else input.size
  (input[..end], input[end..])
}

// Runs `f` with each key arriving as it's typed. The commands' own terminals do the echoing and
// the line editing, and turn Ctrl-C into a signal.
pub fn with_raw_input<E>(f: fn() fails E) {
  if not Terminal.is_terminal(:input) { return f() }
  :done(previous) = Terminal.set_input_mode(:raw) else fail NoKeyboard {}
  f() catch e {
    _ = Terminal.set_input_mode(previous)
    fail e
  }

  _ = Terminal.set_input_mode(previous)
}

pub data NoKeyboard {}

pub NoKeyboard is Shown {
  fn text(self) -> LogLine { "can't read keys from the terminal" }
}
