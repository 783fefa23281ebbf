// Decides when each frame of a recording is shown. The speaker's keys only ever change that.
import ./keys { ends_answer }
import ./recording { Frame, output_of }

const max_pause = 1s

pub type Player {
  frames: List<Frame>,
  // How many frames have been shown, and when the last of them was due.
  shown: Size = 0,
  shown_at: Duration,
  // How many frames the speaker's keys have called for. Those are shown at once.
  released: Size = 0,
  // Whether the speaker has begun on an answer, and not finished it.
  is_answering: Bool = false,
  is_input_open: Bool = true,
  // The first section, and how many more of its answers the speaker gave to the live command.
  section: Size,
  answers_given: Int,
}
  claim @shown <= @frames.size

  // Nothing is skipped or shown again. Only `next` moves on, and it gives out what it passes.
  claim every method { @frames == old @frames }
  claim every method except [next] { @shown == old @shown }

  claim every method { @section == old @section }
  claim every method except [end_input] { @is_input_open == old @is_input_open }

pub spec fn Player.unshown(self) -> [u8] { output_of(@frames[@shown..]) }

// Starts at the beginning of this section.
pub fn Player.new(frames: [Frame], section: Size, answers_given: Int, now: Duration) -> Player {
  claim result.unshown() == output_of(frames.filter(frame => frame.section >= section))
  claim result.section == section

  kept = frames.filter(frame => frame.section >= section)
  Player { frames: kept, shown_at: now, section, answers_given }
}

pub fn Player.is_finished(self) -> Bool {
  claim if result { @unshown().is_empty() }

  @shown == @frames.size
}

// Gives out the next frame's output, if it's due.
pub fn Player.next(edit self, now: Duration) -> List<u8>? {
  claim (result else []) + @unshown() == (old self).unshown()
  claim if (old self).is_waiting() { result is none }

  // Unless it waits for a key, a frame is due at most a second after the last.
  claim if result is none and not @is_finished() and not @is_waiting() {
    @next_deadline() is some(due) and now < due <= @shown_at + 1s
  }

  if @is_finished() or @is_waiting() { return none }
  due = @next_deadline() else now
  if due > now { return none }
  if @answers_given > 0 and @frames[@shown].ends_answer() { @answers_given -= 1 }
  @shown_at = due
  @shown += 1
  @frames[@shown - 1].output
}

// Returns when the next frame is due, if it waits for a time.
pub fn Player.next_deadline(self) -> Duration? {
  if @shown < @released { return none }
  :pause(pause) = (try @frames.get(@shown)).cue else return none
  @shown_at + min(pause, max_pause)
}

fn Player.is_waiting(self) -> Bool {
  claim if result { @is_input_open }

  // An answer that was given to the live command never carries into a later section.
  claim if @frames.get(@shown) is some(frame) and frame.section > @section and @is_input_open {
    result == (frame.cue is not :pause(_) and @shown >= @released)
  }

  frame = @frames.get(@shown) else return false
  is_given = @answers_given > 0 and frame.section == @section
  frame.is_key() and @shown >= @released and @is_input_open and not is_given
}

pub fn Player.end_input(edit self) {
  claim not @is_input_open

  @is_input_open = false
}

// Notes that the speaker has pressed a key that starts with this byte.
pub fn Player.press(edit self, key: u8) {
  // A key that's pressed between answers, while it isn't waiting, does nothing.
  claim if not (old self).is_waiting() and not old @is_answering { identical(self, old self) }

  // Only Enter, Ctrl-C or Ctrl-D gets past one of those.
  claim if key is not '\r' | '\n' | 3 | 4 {
    every at in max(@shown, old @released)..@released { @frames[at].cue is not :enter }
  }

  first = @awaited_key() else return
  last = if ends_answer(key) { @end_of_answer(first) } else { first }
  if @frames[last].cue is :enter and not ends_answer(key) { return }
  @released = last + 1
  @is_answering = @frames[last].cue is :key and not ends_answer(key)
}

// Returns the recorded key that a press would stand for. The speaker may type faster than an answer
// is shown, but mustn't skip a slow step just because something was typed ahead of it.
fn Player.awaited_key(self) -> Size? {
  if not @is_answering {
    return if @is_waiting() { @shown } else { none }
  }

  var time = 0s, has_new_line = false
  for at in max(@shown, @released)..@frames.size {
    :pause(pause) = @frames[at].cue else return at
    time += pause
    if @frames[at].output.has('\n') { has_new_line = true }
    if has_new_line and time >= max_pause { break }
  }

  none
}

// The recording's last answer may never have been finished.
fn Player.end_of_answer(self, first: Size) -> Size {
  var last = first
  for at in first..@frames.size {
    if @frames[at].is_key() { last = at }
    if @frames[at].ends_answer() { break }
  }

  last
}
