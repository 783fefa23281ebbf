// What the tests in scenes/ share. They run the real main on a simulated machine, with scripted
// commands and simulated time.
import exec { Script, ScriptStep }
import json
import tasks
import server/scenarios { HostProcess, read_file, run_command, start_command, write_file }

with scenarios

// What a demo's folder starts with. Its commands only name scripts, which each test supplies.
pub data Talk {
  live: Text = "live",
  stand_in: Text? = "offline",
  milestones: List<Text> = ["A", "B"],
  // This goes in demo.json as it is, so that it can be any JSON.
  offer_after: Text? = none,
  // The longest pause in each section, if it has been rehearsed.
  pauses_ms: List<Int>? = none,
}

pub const unrehearsed = Talk {}

// After this rehearsal, a silence of more than 4s is unusual.
pub const rehearsed = Talk { pauses_ms: [500, 2000, 0] }

fn Talk.files(self) -> List<(Text, Text)> {
  var plan = "\"live\": {json.encode(@live)}, \"milestones\": {json.encode(@milestones)}"
  if @stand_in is some(line) { plan += ", \"stand_in\": {json.encode(line)}" }
  if @offer_after is some(value) { plan += ", \"offer_after\": {value}" }
  var files: List<(Text, Text)> = [("talk/demo.json", "\{{plan}}")]
  if @pauses_ms is some(pauses) {
    timings = `{"rehearsals": [{"longest_pauses_ms": ` + json.encode(pauses) + "}]}"
    files.push(("talk/rehearsals.json", timings))
  }

  files
}

pub fn with_demo(talk: Talk, scene: fn()) {
  files = talk.files()
  borrowed = files.map(((path, contents)) => (path[..], contents.bytes))
  scenarios.run(main, autostart: false, files: borrowed, scene)
}

// Changes the demo in the middle of a scene. Files that it has no part in stay as they are.
pub fn change_demo(talk: Talk) {
  for (path, contents) in talk.files() { write_file(path, contents) }
}

pub fn script(command: Str, steps: [ScriptStep], code: Int = 0) {
  Exec.register("sh", Script { steps, code }, [command])
}

pub fn speaker_log() -> Text { read_file("talk/speaker.log") else "" }

pub const switch_key = "\u{14}"
pub const quit_key = "\u{1c}"
pub const ctrl_c = "\u{3}"
pub const closing = "\r\n=== That was the offline stand-in ===\r\n"

pub fn notice(place: Str) -> Text {
  "\r\n=== The offline stand-in has taken over, {place} ===\r\n"
}

pub fn pass(time: Duration) { _ = tasks.sleep(time) }

pub fn start_show(
  live: [ScriptStep],
  offline: [ScriptStep] = [],
  live_code: Int = 0,
  has_terminal: Bool = false,
) -> HostProcess {
  script("live", live, live_code)
  script("offline", offline)
  start_command("show talk", has_terminal: has_terminal)
}

// Types each of these in one go, a second after the last.
pub fn type_in_turn(spare: HostProcess, inputs: [Text]) {
  for input in inputs {
    pass(1s)
    spare.type_text(input)
  }
}

pub const canned: List<ScriptStep> = [:stdout("canned 0\nA\ncanned 1\nB\ncanned 2\n")]

// Writes three sections, with a pause of up to 6s before each section's text and its last line.
pub fn timed_sections(name: Str, pauses: [u8; 6]) -> List<ScriptStep> {
  lines = ["{name} 0", "A", "{name} 1", "B", "{name} 2", "end"]
  var steps = List<ScriptStep>()
  for at, line in lines {
    steps.push(:sleep(Int(pauses[at] % 7) * 1s))
    steps.push(:stdout("{line}\n"))
  }

  steps
}

pub const lone = Talk { stand_in: none, milestones: ["Connected", "Uploaded", "Deployed"] }
pub const straight_through = "Connected\nUploaded\nDeployed\n"

pub const recording_file = "talk/recording.bin"

pub fn record(steps: [ScriptStep], code: Int = 0) -> Int {
  script("live", steps, code)
  run_command("record talk").exit_code
}

pub fn press_each(spare: HostProcess, keys: Str) {
  for key in keys.char_list() {
    pass(200ms)
    spare.type_text("{key}")
  }

  pass(200ms)
}
