import ./timings { Rehearsal }

const rehearsed = Timings { rehearsals: [Rehearsal { longest_pauses: [2s] }] }

fn Handover.stand_in_writes(edit self, section: Size, text: Str, now: Duration = 0s) {
  @hear_stand_in([Piece { section, bytes: text.bytes }], Progress { reached: section }, now)
}

fn Handover.cues(edit self, now: Duration = 1h) -> Text {
  var seen = ""
  while @next_cue(now) is some(cue) {
    seen += match cue {
      :notice => "!"
      :output(piece) => piece.bytes.utf8_lossy()
    }
  }

  seen
}

test "a switch waits for the stand-in, even if the live command moves on meanwhile" {
  var handover = Handover.new()
  _ = handover.hear_live(Progress { reached: 1 }, 0s)
  handover.request()
  handover.stand_in_writes(0, "a")
  expect handover.cues() == ""
  _ = handover.hear_live(Progress { reached: 2 }, 0s)
  handover.stand_in_writes(1, "b")
  expect handover.cues() == ""
  handover.stand_in_writes(2, "c")
  expect handover.cues() == "!c"
  expect not handover.hear_live(Progress { reached: 3 }, 0s)
}

test "held output keeps its pace, without its long waits, until the speaker types" {
  var handover = Handover.new()
  for (text, at) in [("a", 0s), ("b", 300ms), ("c", 20s), ("d", 21s)] {
    handover.stand_in_writes(0, text, at)
  }

  handover.request()
  expect handover.cues(60s) == "!a" and handover.next_deadline(rehearsed, none, 60s) == 60.3s
  expect handover.cues(60.3s) == "b" and handover.cues(61.2s) == "" and handover.cues(61.3s) == "c"
  handover.hear_typing(61.4s)
  expect handover.cues(61.4s) == "d"
}

test "an unusual silence prompts an offer, which output or typing takes back" {
  var handover = Handover.new()
  expect handover.offer(rehearsed, none, 4s) is none
  expect handover.next_deadline(rehearsed, none, 4s) == 4001ms
  expect handover.offer(rehearsed, none, 4001ms) == :silent
  if each(true, false) { handover.hear_typing(5s) } else { _ = handover.hear_live(Progress {}, 5s) }
  expect handover.offer(rehearsed, none, 9s) is none
}

test "a live command that breaks prompts an offer at once, unless the stand-in is lost" {
  var handover = Handover.new()
  _ = handover.hear_live(Progress { reached: 1, status: :broken }, 0s)
  expect handover.offer(rehearsed, none, 0s) == :stopped and handover.outcome() == :running
  handover.hear_stand_in([], Progress { reached: 1, status: :broken }, 0s)
  expect handover.offer(rehearsed, none, 0s) is none and handover.outcome() == :broken
  handover.request()
  expect handover.cues() == ""
}

test "nothing takes over from a live command that has completed" {
  var handover = Handover.new()
  handover.stand_in_writes(1, "a")
  handover.request()
  _ = handover.hear_live(Progress { reached: 1, status: :completed }, 0s)
  expect handover.cues() == "" and handover.outcome() == :completed
}

test "a full backlog has room again once it's passed or shown" {
  var handover = Handover.new()
  handover.stand_in_writes(0, "x".repeat(max_held_bytes))
  expect handover.is_backlog_full()
  if each(true, false) {
    _ = handover.hear_live(Progress { reached: 1 }, 0s)
  } else {
    handover.request()
  }

  _ = handover.cues()
  expect not handover.is_backlog_full()
}

type Step = live_milestone | stand_in_text | stand_in_milestone | request

test "the audience gets all of the stand-in from the matching place, in order" (steps: List<Step>) {
  var handover = Handover.new(), seen = "", written = List<(Size, Text)>()
  var live: Size = 0, stand_in: Size = 0, is_requested = false, place: Size? = none
  for at, step in steps {
    match step {
      :live_milestone => {
        live += 1
        _ = handover.hear_live(Progress { reached: live }, 0s)
      }
      :stand_in_text | :stand_in_milestone => {
        if step is :stand_in_milestone { stand_in += 1 }
        written.push((stand_in, "{at} "))
        handover.stand_in_writes(stand_in, "{at} ")
      }
      :request => {
        is_requested = true
        handover.request()
      }
    }

    if place is none and is_requested and stand_in >= live { place = live }
    seen += handover.cues()
  }

  expect seen
    == if place is some(first) {
      "!" + written.filter(piece => piece.0 >= first).map(piece => piece.1).join("")
    } else {
      ""
    }
}
