// What rehearsals have measured, and what counts as an unusual silence.
import json { Json }
import time

pub type Pause = time.Milliseconds where it >= 0s

pub data Timings { rehearsals: List<Rehearsal> = [] }

// The live command's longest pause in each section of one rehearsal.
pub data Rehearsal { longest_pauses: List<Pause> }

pub Timings is Json { is_saved = true }
pub Rehearsal is Json { longest_pauses as "longest_pauses_ms" }

pub fn Rehearsal.new(milestone_count: Size) -> Rehearsal {
  Rehearsal { longest_pauses: List.filled(milestone_count + 1, 0s) }
}

pub spec fn Rehearsal.covers(self, section: Int, pause: Duration) -> Bool {
  @longest_pauses.get(section) is some(longest) and pause <= longest
}

pub fn Rehearsal.add_pause(edit self, section: Size, pause: Pause) {
  require section < @longest_pauses.size
  claim @longest_pauses.size == old @longest_pauses.size

  // The pause is covered, and so is each earlier one.
  claim @longest_pauses[section] >= pause
  claim every at, earlier in old @longest_pauses { @longest_pauses[at] >= earlier }

  @longest_pauses[section] = max(@longest_pauses[section], pause)
}

pub fn Timings.longest_pause(self) -> Pause? {
  claim every rehearsal in @rehearsals {
    every pause in rehearsal.longest_pauses { result is some(longest) and pause <= longest }
  }

  claim if result is some(longest) {
    @rehearsals.any(rehearsal => rehearsal.longest_pauses.has(longest))
  }

  @rehearsals.filter_map(rehearsal => rehearsal.longest_pauses.max()).max()
}

// Returns how long a silence may last and still be usual, or none if there's nothing to go by.
pub fn Timings.patience(self, offer_after: Duration?) -> Duration? {
  longest = @longest_pause() else return offer_after
  match offer_after {
    // A rehearsed pause never prompts an offer, whatever the speaker has chosen.
    some(chosen) => max(chosen, longest)
    // A stage is slower than a desk.
    none => longest + longest / 2 + 1s
  }
}

// Whether the silence is over what the speaker chose and each pause, or else far over each pause.
pub spec fn Timings.calls_for_offer(self, offer_after: Duration?, silence: Duration) -> Bool {
  match offer_after {
    some(chosen) => silence > chosen and @is_exceeded_by(silence)
    none => @is_far_exceeded_by(silence)
  }
}

pub spec fn Timings.is_exceeded_by(self, silence: Duration) -> Bool {
  every rehearsal in @rehearsals {
    every pause in rehearsal.longest_pauses { silence > pause }
  }
}

// Whether something was rehearsed, and the silence is over 1.5 times each pause, plus a second.
pub spec fn Timings.is_far_exceeded_by(self, silence: Duration) -> Bool {
  @rehearsals.any(rehearsal => not rehearsal.longest_pauses.is_empty())
    and every rehearsal in @rehearsals {
      every pause in rehearsal.longest_pauses { silence > pause + pause / 2 + 1s }
    }
}

pub fn Timings.is_unusual(self, offer_after: Duration?, silence: Duration) -> Bool {
  claim result == @calls_for_offer(offer_after, silence)

  // A pause that's no longer than one seen in rehearsal is never unusual.
  claim every rehearsal in @rehearsals {
    every pause in rehearsal.longest_pauses {
      if silence <= pause { not result }
    }
  }

  @patience(offer_after) is some(patience) and silence > patience
}
