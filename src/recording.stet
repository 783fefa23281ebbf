// A recording of a rehearsal, and the form in which it's saved.
import bytes { Bytes }
import crc
import ./milestones { Milestone }

pub data Recording { milestones: List<Milestone>, frames: List<Frame> }

// One step of a recording, and how many milestones had been reached before it.
pub data Frame { section: Size, cue: Cue, output: List<u8> = [] }

// What a frame waits for. One that waits for a key has no output, and doesn't say which key it was.
pub type Cue =
  | pause(Pause)
  | key
  | final_key  // It ended an answer to a command that reads single keys.
  | enter      // Or Ctrl-C, or Ctrl-D.

type Pause = Duration where it >= 0s

pub Recording is Bytes { is_saved = true }

pub fn Frame.is_key(self) -> Bool { @cue is not :pause(_) }

pub fn Frame.ends_answer(self) -> Bool { @cue is :final_key | :enter }

pub spec fn output_of(frames: [Frame]) -> [u8] { frames.flat_map(frame => frame.output) }

const checksum_bytes = 4

pub fn Recording.encode(self) -> List<u8> {
  var saved = bytes.encode(self)
  saved.put_be32(crc.crc32(0, saved))
  saved
}

// Returns none if it's damaged.
pub fn Recording.decode(saved: [u8]) -> Recording? {
  end = saved.size - checksum_bytes
  if try saved.be32(end) != crc.crc32(0, saved[..end]) { return none }
  bytes.try_decode<Recording>(saved[..end])
}

test "a recording reads back whole, or not at all" (recording: Recording, place: Size, flip: u8) {
  var saved = recording.encode()
  at = place % saved.size
  expect Recording.decode(saved) == recording
  expect Recording.decode(saved[..at]) is none
  saved[at] ^= flip
  expect (Recording.decode(saved) is none) == (flip != 0)
}
