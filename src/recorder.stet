// Makes a recording from what happens in a rehearsal.
//
// A key gets a frame just before the output that it showed. Keys with no output between them share
// one, so nothing says how many showed nothing, or when they were pressed.
import ./actor { pieces_in }
import ./cast { News }
import ./characters { rubout }
import ./keys { ends_answer }
import ./milestones { Piece, joined }
import ./presses
import ./recording { Frame, output_of }
import ./typed_line { add_echo }
import ./typist { Typing }

// What a password prompt may draw for a key.
const masks: List<Text> = ["*", "•", "●", rubout]

// A key that has no frame yet, and what its echo would be.
data Press {
  echo: List<u8>,
  ends_answer: Bool,
  is_password: Bool,
  is_read_singly: Bool,
  section: Size,
  at: Duration,
}

pub type Recorder {
  pub readonly frames: List<Frame> = [],
  // When the last frame happened.
  latest_at: Duration = 0s,
  pending: Deque<Press> = Deque(),
  // The latest key of an answer that hasn't ended.
  open_key: OpenKey? = none,
}
  // What's typed adds no bytes to it.
  claim every method except [hear, hear_output, add_output] {
    output_of(@frames) == output_of(old @frames)
  }

data OpenKey { frame: Size, is_read_singly: Bool }

pub fn Recorder.new() -> Recorder {
  claim result.frames.is_empty()

  Recorder {}
}

pub fn Recorder.hear(edit self, news: News, now: Duration) {
  // It holds all of the live command's output, and no other bytes.
  claim output_of(@frames) == output_of(old @frames) + joined(pieces_in(news.live))

  if news.live is some(live) {
    for piece in live.pieces { @hear_output(piece, now) }
    if live.progress.status is not :running { return @finish() }
  }

  for typing in news.typings { @hear_typing(typing, now) }
}

fn Recorder.hear_typing(edit self, typing: Typing, now: Duration) {
  for key in presses.split(typing.keys) {
    var echo = List<u8>()
    for byte in key { add_echo(edit echo, byte) }
    @pending.push_back(Press {
      echo,
      ends_answer: ends_answer(key[0]),
      is_password: typing.is_password,
      is_read_singly: typing.is_read_singly,
      section: typing.live_reached,
      at: now,
    })
  }
}

fn Recorder.hear_output(edit self, piece: Piece, now: Duration) {
  claim output_of(@frames) == output_of(old @frames) + piece.bytes

  // Keys that came in together, or ahead of their echo, each get their own part of it.
  var rest = piece.bytes[..]
  for _ in 0..min(@count_echoed(piece.bytes), @pending.size - 1) {
    press = @pending.pop_front() else panic("these keys are pending")
    @add_key(press, piece.section)
    @add_output(piece.section, rest[..press.echo.size], now)
    rest = rest[press.echo.size..]
  }

  if rest.is_empty() { return }
  @add_pending(piece.section, rest)
  @add_output(piece.section, rest, now)
}

// Returns how many of the pending keys the output starts with the echo of. Other text may start as
// a secret does, so the two have to agree to the end of an answer, or as far as either goes.
fn Recorder.count_echoed(self, output: [u8]) -> Int {
  var rest = output, certain = 0
  for at, press in @pending {
    if rest.is_empty() { return at }
    if press.is_password { return certain }
    rest = rest.strip_prefix(press.echo) else return certain
    if press.ends_answer { certain = at + 1 }
  }

  @pending.size
}

fn Recorder.finish(edit self) { @add_pending(@pending.last()?.section else return, []) }

// Adds frames for the pending keys that end an answer, and for the last if it showed this output.
// An answer's first key gets one anyway, so that the recording waits there.
fn Recorder.add_pending(edit self, section: Size, output: [u8]) {
  while @pending.pop_front() is some(press) {
    is_marked = @pending.is_empty() and (@open_key is none or press.may_have_shown(output))
    if press.ends_answer or is_marked { @add_key(press, section) }
  }
}

// A spinner beside a password prompt would otherwise count its keys.
fn Press.may_have_shown(self, output: [u8]) -> Bool {
  not @is_password
    or (@is_read_singly and (output.starts_with(@echo) or masks.any(mask => output.contains(mask))))
}

fn Recorder.add_key(edit self, press: Press, section: Size) {
  key = OpenKey { frame: @frames.size, is_read_singly: press.is_read_singly }
  @open_key = if press.ends_answer { none } else { key }
  @frames.push(Frame { section, cue: if press.ends_answer { :enter } else { :key } })
  @latest_at = max(@latest_at, press.at)
}

fn Recorder.add_output(edit self, section: Size, output: [u8], now: Duration) {
  claim output_of(@frames) == output_of(old @frames) + output

  if @open_key is some(key) and key.is_read_singly and output.has('\n') {
    @frames[key.frame].cue = :final_key
    @open_key = none
  }

  @frames.push(Frame { section, cue: :pause(now - @latest_at), output })
  @latest_at = now
}
