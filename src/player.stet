// Decides when each frame of a recording is shown.
import ./recording { Frame, output_of }

const max_pause = 1s

pub type Player {
  frames: List<Frame>,
  // How many frames have been shown, and when the last of them was due.
  shown: Size = 0,
  shown_at: Duration,
}
  claim @shown <= @frames.size

  // Nothing is skipped or shown again. Only `next` moves on, and it gives out what it passes.
  claim every method { @frames == old @frames }

pub spec fn Player.unshown(self) -> [u8] { output_of(@frames[@shown..]) }

// Starts at the beginning of this section.
pub fn Player.new(frames: [Frame], section: Size, now: Duration) -> Player {
  claim result.unshown() == output_of(frames.filter(frame => frame.section >= section))

  Player { frames: frames.filter(frame => frame.section >= section), shown_at: now }
}

pub fn Player.is_finished(self) -> Bool {
  claim if result { @unshown().is_empty() }

  @shown == @frames.size
}

// Gives out the next frame's output, if it's due.
pub fn Player.next(edit self, now: Duration) -> List<u8>? {
  claim (result else []) + @unshown() == (old self).unshown()

  // A frame is only kept back until it's due, at most a second after the last.
  claim if result is none and not @is_finished() {
    @next_deadline() is some(due) and now < due <= @shown_at + 1s
  }

  due = try @next_deadline()
  if due > now { return none }
  @shown_at = due
  @shown += 1
  @frames[@shown - 1].output
}

// Returns when the next frame is due.
pub fn Player.next_deadline(self) -> Duration? {
  :pause(pause) = (try @frames.get(@shown)).cue else return @shown_at
  @shown_at + min(pause, max_pause)
}
