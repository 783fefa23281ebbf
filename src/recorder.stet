// Makes a recording from what happens in a rehearsal.
import ./cast { News, pieces_in }
import ./milestones { Piece, joined }
import ./recording { Frame, output_of }

pub type Recorder {
  pub readonly frames: List<Frame> = [],
  // When the last frame happened.
  latest_at: Duration = 0s,
}

pub fn Recorder.new() -> Recorder {
  claim result.frames.is_empty()

  Recorder {}
}

pub fn Recorder.hear(edit self, news: News, now: Duration) {
  // It holds all of the live command's output, and no other bytes.
  claim output_of(@frames) == output_of(old @frames) + joined(pieces_in(news.live))

  if news.live is some(live) {
    for piece in live.pieces { @hear_output(piece, now) }
  }
}

fn Recorder.hear_output(edit self, piece: Piece, now: Duration) {
  claim output_of(@frames) == output_of(old @frames) + piece.bytes

  @add_output(piece.section, piece.bytes, now)
}

fn Recorder.add_output(edit self, section: Size, output: [u8], now: Duration) {
  claim output_of(@frames) == output_of(old @frames) + output

  @frames.push(Frame { section, cue: :pause(now - @latest_at), output })
  @latest_at = now
}
