// A demo's folder. It has demo.json, which the speaker writes, and the files that are kept for
// them.
import io
import json { Json }
import time
import ./milestones { Milestone }
import ./recording { Frame, Recording }
import ./timings { Rehearsal, Timings }

// With no `stand_in`, a recording of the live command takes its place.
pub data Plan is Json {
  live: ShellLine,
  stand_in: ShellLine?,
  milestones: Milestones,
  offer_after: OfferAfter?,
}

type ShellLine = Text where not it.is_blank(), "can't be blank"
type Milestones = List<Milestone> where not it.is_empty(), "can't be empty"
type OfferAfter = time.Seconds where 0.1s <= it <= 3600s, "must be from 0.1 to 3600 seconds"

pub data Demo { folder: Path, plan: Plan, timings: Timings }

// One of the folder's files doesn't hold what it should.
pub data BadFile { name: Literal, problem: json.Error }

pub BadFile is Shown {
  fn text(self) -> LogLine { "{@name}: {@problem}" }
}

pub table Refusal | message: LogLine {
  has_stand_in    | "this demo has a stand_in, so it can't have a recording"
  not_recorded    | "there's no recording. Make one with spare record"
  damaged         | "the recording is damaged. Make another with spare record"
  outdated        | "the recording was made for other milestones. Make another with spare record"
}

pub Refusal is Shown {
  fn text(self) -> LogLine { @message }
}

pub fn load(folder: Path) -> Demo {
  plan = json.decode_strict<Plan>(io.read("{folder}/demo.json")) catch json.Error(problem) {
    fail BadFile { name: "demo.json", problem }
  }

  saved = io.read(timings_file(folder)) catch io.Error { reason: :missing, .. } {
    return Demo { folder, plan, timings: Timings {} }
  }

  Demo { folder, plan, timings: decode_timings(saved) }
}

// Saves one more rehearsal, along with any that another run has saved meanwhile.
pub fn Demo.add_rehearsal(edit self, rehearsal: Rehearsal) {
  var timings = Timings {}
  io.update(timings_file(@folder), contents => {
    timings = if contents is some(saved) { decode_timings(saved) } else { Timings {} }
    timings.rehearsals.push(rehearsal)
    "{json.pretty(json.encode(timings))}\n".into_bytes()
  })

  @timings = timings
}

// Replaces the recording, and saves its rehearsal. The new recording only takes the old one's place
// once both are written, so a failure of either leaves the old one.
pub fn Demo.add_recording(edit self, rehearsal: Rehearsal, take frames: List<Frame>) {
  saved = Recording { milestones: @plan.milestones, frames }.encode()
  io.save_with(recording_file(@folder), add => {
    add(saved)
    @add_rehearsal(rehearsal)
  })
}

pub fn Demo.is_recorded(self) -> Bool { @plan.stand_in is none }

// Returns the longest silence that prompts no offer, or none if there's no limit.
pub fn Demo.patience(self) -> Duration? {
  claim every silence: Duration {
    (result is some(patience) and silence > patience)
      == @timings.calls_for_offer(@plan.offer_after, silence)
  }

  @timings.patience(@plan.offer_after)
}

pub fn Demo.load_recording(self) -> Recording {
  claim if succeeds {
    @plan.stand_in is none and result.milestones == @plan.milestones
  }

  if @plan.stand_in is not none { fail Refusal.has_stand_in }
  saved = io.read(recording_file(@folder)) catch io.Error { reason: :missing, .. } {
    fail Refusal.not_recorded
  }

  recording = Recording.decode(saved) else fail Refusal.damaged
  if recording.milestones != @plan.milestones { fail Refusal.outdated }
  recording
}

fn recording_file(folder: Path) -> Path { "{folder}/recording.bin" }

fn timings_file(folder: Path) -> Path { "{folder}/rehearsals.json" }

fn decode_timings(saved: [u8]) -> Timings {
  json.decode_saved<Timings>(saved) catch problem {
    fail BadFile { name: "rehearsals.json", problem }
  }
}

// Describes the longest pause in each section, and the silence that would prompt a switch.
pub fn Demo.timings_report(self) -> Text {
  claim if @patience() is some(patience) {
    last seconds(named) returned words and named == patience and result.ends_with(words + ".")
  }

  pauses = @pauses_report()
  patience = @patience() else return pauses
  "{pauses}\nA switch is offered after a silence of more than {seconds(patience)}."
}

fn Demo.pauses_report(self) -> Text {
  if @timings.longest_pause() is none { return "This demo hasn't been rehearsed." }
  var report = "Longest pauses in {@timings.rehearsals.size.with_noun("rehearsal", "rehearsals")}:"
  for section in 0..=@plan.milestones.size {
    pauses = @timings.rehearsals.filter_map(rehearsal => rehearsal.longest_pauses.get(section))
    longest = pauses.max() else continue
    end = if @plan.milestones.get(section) is some(line) { "\"{line}\"" } else { "the end" }
    report += "\n{seconds(longest).pad_start(8)}  before {end}"
  }

  report
}

pub fn seconds(time: Duration) -> Text { "{time.float_seconds().to_fixed(1)}s" }
