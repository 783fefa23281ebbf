// These tests run the real main on a simulated machine, with scripted commands and simulated time.
import exec { Script, ScriptStep }
import json
import sim
import tasks
import ./recording { Recording }
import server/scenarios {
  CommandResult, HostProcess, check_all_or_nothing, read_file, read_file_bytes, run_command,
  start_command, write_file,
}

with scenarios

// What a demo's folder starts with. Its commands only name scripts, which each test supplies.
data Talk {
  live: Text = "live",
  stand_in: Text? = "offline",
  milestones: List<Text> = ["A", "B"],
  // This goes in demo.json as it is, so that it can be any JSON.
  offer_after: Text? = none,
  // The longest pause in each section, if it has been rehearsed.
  pauses_ms: List<Int>? = none,
}

const unrehearsed = Talk {}

// After this rehearsal, a silence of more than 4s is unusual.
const rehearsed = Talk { pauses_ms: [500, 2000, 0] }

fn Talk.files(self) -> List<(Text, Text)> {
  var plan = "\"live\": {json.encode(@live)}, \"milestones\": {json.encode(@milestones)}"
  if @stand_in is some(line) { plan += ", \"stand_in\": {json.encode(line)}" }
  if @offer_after is some(value) { plan += ", \"offer_after\": {value}" }
  var files: List<(Text, Text)> = [("talk/demo.json", "\{{plan}}")]
  if @pauses_ms is some(pauses) {
    timings = `{"rehearsals": [{"longest_pauses_ms": ` + json.encode(pauses) + "}]}"
    files.push(("talk/rehearsals.json", timings))
  }

  files
}

fn with_demo(talk: Talk, scene: fn()) {
  files = talk.files()
  borrowed = files.map(((path, contents)) => (path[..], contents.bytes))
  scenarios.run(main, autostart: false, files: borrowed, scene)
}

// Changes the demo in the middle of a scene. Files that it has no part in stay as they are.
fn change_demo(talk: Talk) {
  for (path, contents) in talk.files() { write_file(path, contents) }
}

fn script(command: Str, steps: [ScriptStep], code: Int = 0) {
  Exec.register("sh", Script { steps, code }, [command])
}

fn speaker_log() -> Text { read_file("talk/speaker.log") else "" }

test "timings lists each section's longest pause" {
  with_demo(unrehearsed, () => {
    expect run_command("timings talk").stdout == "This demo hasn't been rehearsed.\n"
    change_demo(rehearsed)
    expect run_command("timings talk").stdout == """
      Longest pauses in 1 rehearsal:
          0.5s  before "A"
          2.0s  before "B"
          0.0s  before the end
      A switch is offered after a silence of more than 4.0s.

      """
  })
}

table Mistake | file: Str         | contents: Str                                        | message: Str {
  misspelled  | "demo.json"       | `{"live":"a","standin":"b","milestones":["A"]}`      | "standin"
  blank_line  | "demo.json"       | `{"live":"a","stand_in":"b","milestones":["A"," "]}` | "can't be blank"
  no_lines    | "demo.json"       | `{"live":"a","stand_in":"b","milestones":[]}`        | "can't be empty"
  damaged     | "rehearsals.json" | `{"rehearsals":[`                                    | "rehearsals.json"
}

test "a mistake in the folder's files is reported" {
  mistake = each(Mistake.all)
  with_demo(unrehearsed, () => {
    write_file("talk/{mistake.file}", mistake.contents)
    result = run_command("timings talk")
    expect result.exit_code == 2 and result.stderr.contains(mistake.message)
  })
}

test "a wrong command line is refused" {
  with_demo(unrehearsed, () => {
    result = run_command(each("", "show", "show talk talk", "dance", "dance talk"))
    expect result.exit_code == 2 and result.stdout == "" and not result.stderr.is_blank()
    expect Exec.calls.is_empty()
  })
}

test "a missing folder is reported" {
  with_demo(unrehearsed, () => {
    stderr = "spare: \"other/demo.json\": no such file or folder\n"
    expect run_command("timings other") == CommandResult { exit_code: 2, stderr }
  })
}

test "a rehearsal shows the live command, and adds its pauses to the timings" {
  with_demo(rehearsed, () => {
    script("live", [:sleep(3s), :stdout("A\n"), :stderr("oops\n"), :sleep(1s), :stdout("B\n")])
    script("offline", [:stdout("canned\nA\nB\n"), :stderr("half a line")])
    stdout = """
      A
      B
      Longest pauses in 2 rehearsals:
          3.0s  before "A"
          2.0s  before "B"
          0.0s  before the end
      A switch is offered after a silence of more than 5.5s.

      """
    expect run_command("rehearse talk") == CommandResult { stdout }
    expect run_command("timings talk").stdout.contains("2 rehearsals")
    expect speaker_log().contains(" live: oops\n")
    expect speaker_log().contains(" stand-in: half a line\n")
  })
}

test "a rehearsal isn't saved if the live command fails or misses a milestone" {
  (output, code) = each(("A\nB\n", 3), ("A\n", 0))
  with_demo(unrehearsed, () => {
    script("live", [:stdout(output)], code)
    script("offline", [:stdout("A\nB\n")])
    expect run_command("rehearse talk").exit_code == 1
    expect read_file("talk/rehearsals.json") is none
  })
}

test "a rehearsal waits for the stand-in, and says if it falls short" {
  with_demo(unrehearsed, () => {
    script("live", [:stdout("A\nB\n")])
    script("offline", [:sleep(1m), :stdout("A\n")])
    result = run_command("rehearse talk")
    expect result.exit_code == 1 and result.stderr.contains("the stand-in didn't complete")
    expect speaker_log().contains("stand-in exited with 0 before \"B\"")
    expect run_command("timings talk").stdout.contains("1 rehearsal")
  })
}

fn rehearse_lines(live: Str, offline: Str) -> CommandResult {
  for (command, output, pause) in [("live", live, 1s), ("offline", offline, 900ms)] {
    script(
      command,
      output.lines().flat_map(line => [ScriptStep.stdout("{line}\n"), :sleep(pause)].list()),
    )
  }

  run_command("rehearse talk")
}

fn complaint(command: Str, due: Str, printed: Str) -> Text {
  "spare: the {command} passed over \"{due}\", and printed \"{printed}\" in its place\n"
}

const early_done = "Done\nBuilt\nUploaded\nDone\n"

test "a rehearsal is refused if a later milestone's line also comes early" {
  with_demo(Talk { milestones: ["Built", "Uploaded", "Done"] }, () => {
    result = rehearse_lines(early_done, early_done)
    expect result.exit_code == 1 and result.stdout == early_done
    expect result.stderr.contains(complaint("live command", "Built", "Done"))
    expect run_command("timings talk").stdout == "This demo hasn't been rehearsed.\n"
  })
}

test "a rehearsal passes if the early line is a milestone too" {
  with_demo(Talk { milestones: ["Done", "Built", "Uploaded", "Done"] }, () => {
    expect rehearse_lines(early_done, early_done).exit_code == 0
    expect run_command("timings talk").stdout.contains("1 rehearsal")
  })
}

test "a rehearsal is refused if a middle milestone is misspelled" {
  with_demo(Talk { milestones: ["Built", "Uplaoded", "Done"] }, () => {
    output = "Built\nUploaded\nDone\n"
    result = rehearse_lines(output, output)
    expect result.exit_code == 1 and read_file("talk/rehearsals.json") is none
    expect result.stderr.contains(complaint("live command", "Uplaoded", "Done"))
    expect not speaker_log().contains(`reached 2/3, "Uplaoded"`)
  })
}

test "a rehearsal is refused, but saved, if only the stand-in passes over a milestone" {
  with_demo(Talk { milestones: ["Built", "Uploaded", "Done"] }, () => {
    live = "Built\nUploaded\nBuilt\nDone\n"
    result = rehearse_lines(live, "Built\nDone\n")
    expect result.exit_code == 1 and result.stderr == complaint("stand-in", "Uploaded", "Done")
    expect run_command("timings talk").stdout.contains("1 rehearsal")
  })
}

test "a stand-in that passes over a milestone runs to its end, though the live command failed" {
  with_demo(Talk { milestones: ["A", "B"] }, () => {
    result = rehearse_lines(each("B\n", "A\n"), "B\nslow\nslow\n")
    expect result.exit_code == 1 and result.stderr.contains(complaint("stand-in", "A", "B"))
    expect speaker_log().contains("stand-in exited with 0")
  })
}

type Step = built | uploaded | done
type Steps = List<Step> where it.size <= 6

fn lines_of(steps: [Step]) -> Text { steps.map(step => "{step.name}\n").join("") }

// Returns the first line that's this milestone or a later one.
fn line_for(due: Step, printed: [Step]) -> Step? {
  printed.first_where(step => Int(step) >= Int(due))
}

fn is_in_order(printed: [Step]) -> Bool { Step.all.all(due => line_for(due, printed) == due) }

fn expect_true_log(label: Str, printed: [Step]) {
  for due in Step.all {
    place = "{Int(due) + 1}/3, \"{due.name}\""
    line = line_for(due, printed)
    expect speaker_log().contains("{label} reached {place}") == (line == due)
    expect speaker_log().contains("{label} passed over {place}")
      == (line is not none and line != due)
  }
}

test "a rehearsal passes just if both commands print every milestone in order" (
  live_start: Steps,
  offline_start: Steps,
) {
  live = live_start + Step.all[each(0, 3)..]
  offline = offline_start + Step.all[each(0, 3)..]
  with_demo(Talk { milestones: Step.all.map(step => "{step.name}") }, () => {
    result = rehearse_lines(lines_of(live), lines_of(offline))
    expect result.exit_code == if is_in_order(live) and is_in_order(offline) { 0 } else { 1 }
    expect (read_file("talk/rehearsals.json") is not none) == is_in_order(live)
    expect result.stdout.starts_with(lines_of(live))
    for (label, name, printed) in [
      ("live", "live command", live),
      ("stand-in", "stand-in", offline),
    ] {
      expect_true_log(label, printed)
      expect speaker_log().contains("{label} exited with 0")
      missed = Step.all.first_where(due => line_for(due, printed) != due)
      if missed is some(due) and line_for(due, printed) is some(line) {
        expect result.stderr.contains(complaint(name, due.name, line.name))
      } else {
        expect not result.stderr.contains("{name} passed over")
      }

      // The stand-in may be cut short once the live command has failed.
      if not is_in_order(live) { break }
    }
  })
}

test "a show carries on past a milestone that's passed over, and logs it as that" (start: Steps) {
  printed = start + [Step.done]
  with_demo(Talk { ..rehearsed, milestones: Step.all.map(step => "{step.name}") }, () => {
    spare = start_show([:sleep(1s), :stdout(lines_of(printed))], [:stdout(lines_of(printed))])
    expect spare.wait_for_exit(5s) == 0
    for label in ["live", "stand-in"] { expect_true_log(label, printed) }
  })
}

test "two rehearsals at once are both saved" {
  with_demo(unrehearsed, () => {
    for command in ["live", "offline"] { script(command, [:sleep(1s), :stdout("A\nB\n")]) }
    expect tasks.map_index(2, _ => run_command("rehearse talk").exit_code) == [0, 0]
    expect run_command("timings talk").stdout.contains("2 rehearsals")
  })
}

test "both commands get what's typed, and then the end of the input" {
  with_demo(unrehearsed, () => {
    script("live", [:read_until("Ada\n"), :stdout("A\nB\n"), :sleep(1s)])
    script("offline", [:sleep(1m), :read_until("yes\u{4}\u{4}"), :stdout("A\nB\n")])
    expect run_command("rehearse talk", input: "A\u{14}da\nyes").exit_code == 0
    expect Exec.stdin_of(each(0, 1)) == "Ada\nyes\u{4}\u{4}"
  })
}

test "a rehearsal that's given up on isn't saved" {
  with_demo(unrehearsed, () => {
    for command in ["live", "offline"] { script(command, [:stdout("A\nB\n"), :sleep(1h)]) }
    spare = start_command("rehearse talk")
    _ = tasks.sleep(1m)
    spare.type_text(quit_key)
    expect spare.wait_for_exit(5s) == 1 and read_file("talk/rehearsals.json") is none
  })
}

const switch_key = "\u{14}"
const quit_key = "\u{1c}"
const ctrl_c = "\u{3}"
const closing = "\r\n=== That was the offline stand-in ===\r\n"

fn notice(place: Str) -> Text {
  "\r\n=== The offline stand-in has taken over, {place} ===\r\n"
}

fn pass(time: Duration) { _ = tasks.sleep(time) }

fn start_show(
  live: [ScriptStep],
  offline: [ScriptStep] = [],
  live_code: Int = 0,
  has_terminal: Bool = false,
) -> HostProcess {
  script("live", live, live_code)
  script("offline", offline)
  start_command("show talk", has_terminal: has_terminal)
}

// Types each of these in one go, a second after the last.
fn type_in_turn(spare: HostProcess, inputs: [Text]) {
  for input in inputs {
    pass(1s)
    spare.type_text(input)
  }
}

const canned: List<ScriptStep> = [:stdout("canned 0\nA\ncanned 1\nB\ncanned 2\n")]

test "a show that goes well has only the live command's output" {
  with_demo(rehearsed, () => {
    live: List<ScriptStep> = [
      :stderr("oops\n"),
      :sleep(2s),
      :stdout("A\n"),
      :sleep(2s),
      :stdout("B"),
    ]
    spare = start_show(live, [:stderr("psst\n"), :stdout("canned\n"), :sleep(1h)])
    expect spare.wait_for_exit(5s) == 0
    expect spare.stdout() == "A\nB" and spare.stderr() == ""
    expect speaker_log().contains("live: oops") and speaker_log().contains("stand-in: psst")
    expect not speaker_log().contains("OFFER")
  })
}

test "a stall prompts an offer, whatever errors come, and the switch goes on from the milestone" {
  with_demo(rehearsed, () => {
    live: List<ScriptStep> = [
      :stdout("real 0\nA\nreal"),
      :sleep(3s),
      :stderr("retry\n"),
      :sleep(1h),
    ]
    spare = start_show(live, canned)
    pass(3.9s)
    expect not speaker_log().contains("OFFER")
    pass(200ms)
    expect speaker_log().count("OFFER") == 1
    pass(10m)
    expect spare.stdout() == "real 0\nA\nreal"
    spare.type_text(switch_key + switch_key)
    expect spare.wait_for_exit(5s) == 0
    expect spare.stdout()
      == "real 0\nA\nreal" + notice(`after "A"`) + "canned 1\nB\ncanned 2\n" + closing
  })
}

test "with no rehearsal, the speaker is warned, and no silence prompts an offer" {
  with_demo(unrehearsed, () => {
    spare = start_show([:sleep(10m), :stdout("A\nB\n")], canned)
    expect spare.wait_for_exit(1h) == 0 and spare.stderr().contains("not rehearsed")
    expect not speaker_log().contains("OFFER")
  })
}

test "an offer is taken back if the live command wakes up" {
  with_demo(rehearsed, () => {
    spare = start_show([:sleep(10s), :stdout("A\n"), :sleep(1s), :stdout("B\n")], canned)
    expect spare.wait_for_exit(1m) == 0 and spare.stdout() == "A\nB\n"
    expect speaker_log().count("OFFER") == 1 and speaker_log().contains("no need to switch")
  })
}

test "a switch waits for a slow stand-in, which then gets the typing alone" {
  with_demo(rehearsed, () => {
    offline: List<ScriptStep> = [:sleep(1m), :stdout("A\n"), :read_until("go\n"), :stdout("B\n")]
    spare = start_show([:stdout("A\n"), :sleep(1h)], offline)
    pass(1s)
    spare.type_text(switch_key)
    pass(58s)
    expect spare.stdout() == "A\n" and speaker_log().contains("waiting for the stand-in")
    pass(2s)
    expect spare.stdout() == "A\n" + notice(`after "A"`)
    spare.type_text("go\n")
    expect spare.wait_for_exit(5s) == 0 and Exec.stdin_of(0) == ""
  })
}

test "a live command that outlasts SIGTERM is neither seen nor typed at after the switch" {
  with_demo(unrehearsed, () => {
    stubborn: List<ScriptStep> = [:sleep(2s), :stdout("late\nA\n"), :read_to_end]
    Exec.register("sh", Script { steps: stubborn, ignores_signals: true }, ["live"])
    script("offline", [:read_until("go\n"), :sleep(5s), :stdout("A\nB\n")])
    spare = start_command("show talk")
    pass(1s)
    spare.type_text(switch_key)
    pass(100ms)
    spare.type_text("go\n")
    expect spare.wait_for_exit(1m) == 0 and Exec.stdin_of(0) == ""
    expect spare.stdout() == notice("from the start") + "A\nB\n" + closing
  })
}

test "a live command that crashes prompts an offer at once" {
  with_demo(rehearsed, () => {
    spare = start_show([], canned, live_code: 1)
    pass(100ms)
    expect speaker_log().contains("OFFER: the live command has stopped short")
    spare.type_text(switch_key)
    expect spare.wait_for_exit(5s) == 0
    expect spare.stdout().starts_with(notice("from the start") + "canned 0\n")
  })
}

test "after a crash, Ctrl-\\ or the end of the input declines the offer" {
  with_demo(rehearsed, () => {
    spare = start_show([:stdout("A\n")], canned, live_code: 1)
    pass(1s)
    if each(some(quit_key), none) is some(key) { spare.type_text(key) } else { spare.close_input() }

    expect spare.wait_for_exit(5s) == 1 and spare.stdout() == "A\n"
  })
}

test "a stand-in that stopped short isn't switched to, and the live command goes on" {
  with_demo(rehearsed, () => {
    spare = start_show([:stdout("A\n"), :sleep(1m), :stdout("B\n")], [:stdout("canned\n")])
    pass(30s)
    spare.type_text(switch_key)
    expect spare.wait_for_exit(1m) == 0 and spare.stdout() == "A\nB\n"
    expect speaker_log().contains("can't take over") and not speaker_log().contains("OFFER")
  })
}

test "SIGTERM stops both commands, and ends the show" {
  with_demo(rehearsed, () => {
    spare = start_show([:sleep(1h)], [:sleep(1h)])
    pass(1s)
    spare.signal(:term)
    expect spare.wait_for_exit(5s) == 143 and Exec.signals.count(signal => signal is :term) >= 2
  })
}

// Writes three sections, with a pause of up to 6s before each section's text and its last line.
fn timed_sections(name: Str, pauses: [u8; 6]) -> List<ScriptStep> {
  lines = ["{name} 0", "A", "{name} 1", "B", "{name} 2", "end"]
  var steps = List<ScriptStep>()
  for at, line in lines {
    steps.push(:sleep(Int(pauses[at] % 7) * 1s))
    steps.push(:stdout("{line}\n"))
  }

  steps
}

test "whenever the switch comes, each milestone is seen once, and the stand-in after its notice" (
  live: [u8; 6],
  offline: [u8; 6],
  delay: u8,
) {
  with_demo(rehearsed, () => {
    spare = start_show(timed_sections("real", live), timed_sections("canned", offline))
    pass(Int(delay % 20) * 1s)
    spare.type_text(switch_key)
    expect spare.wait_for_exit(2m) == 0
    seen = spare.stdout()
    expect seen.lines().filter(line => line is "A" | "B").join("") == "AB"
      and seen.contains("end\n")
    (before, after) = seen.cut_text("has taken over")
    expect not before.contains("canned") and not (after else "").contains("real")
  })
}

test "a question can be answered after the live command has crashed or been switched from" {
  has_crashed = each(true, false)
  with_demo(rehearsed, () => {
    live: List<ScriptStep> = [:stdout("A\nSite: "), :sleep(if has_crashed { 0s } else { 1h })]
    spare = start_show(live, [:stdout("A\n"), :read_until("\r"), :stdout("x\r\nSite: B\n")], 1)
    type_in_turn(spare, if has_crashed { ["x\r", switch_key] } else { [switch_key, "x\r"] })
    expect spare.wait_for_exit(5s) == 0 and spare.stdout().ends_with("Site: B\n" + closing)
  })
}

test "after the switch, a milestone counts straight after the stand-in's own password" {
  with_demo(rehearsed, () => {
    spare = start_show([:sleep(1h)], [:stdout("A\nPassword: "), :read_until("\r"), :stdout("B\n")])
    type_in_turn(spare, [switch_key, "hunter2\r"])
    expect spare.wait_for_exit(5s) == 0
  })
}

test "typing ahead doesn't make a question of an unfinished line" {
  with_demo(rehearsed, () => {
    spare = start_show([:stdout("Not "), :read_until("x"), :stdout("xA\n"), :sleep(1h)], canned)
    type_in_turn(spare, ["x", switch_key])
    expect spare.wait_for_exit(5s) == 0 and spare.stdout().contains(notice("from the start"))
  })
}

test "a milestone counts if it's drawn over a spinner, in the way that Node does it" {
  with_demo(rehearsed, () => {
    spare = start_show([:stdout("- working\u{1b}[1G\u{1b}[0KA\n"), :sleep(1h)], canned)
    pass(1s)
    spare.type_text(switch_key)
    expect spare.wait_for_exit(5s) == 0 and spare.stdout().contains(notice(`after "A"`))
  })
}

type Echo = all | enter | nothing

table Question | words: Str                 | answer: Str | echo: Echo {
  plain        | "Site: "                   | "blog"      | :all
  colored      | "\u{1b}[1mGo on?\u{1b}[m " | ""          | :all
  password     | "Password: "               | "hunter2"   | :nothing
  muffled      | "Password: "               | "hunter2"   | :enter
  misleading   | "Title:"                   | "End"       | :all
  shell        | "$ "                       | "ls"        | :all
  own_line     | "Your name?\r\n"           | "Ada"       | :all
  own_line_pin | "Your PIN?\r\n"            | "12"        | :nothing
  menu         | "Pick one:\r\n$ "          | "2"         | :all
}

// What a command prints once it has its answer. Only the first of these is a milestone.
type Reply = milestone | nothing | other_line | longer_line | question_again | decoy
data Round { question: Question, reply: Reply, is_numbered: Bool = false }
type Rounds = List<Round> where it.size <= 5

// A command writes this text only once it has read so many answers.
data Write { answers: Size, text: Text, is_milestone: Bool = false }

fn dialogue(rounds: [Round]) -> List<Write> {
  var writes: List<Write> = [Write { answers: 0, text: "Start\r\n", is_milestone: true }]
  for at, round in rounds {
    words = (if round.is_numbered { "{at}. " } else { "" }) + round.question.words
    next = rounds[at..].find_where(later => later.reply is :milestone)
    due = if next is some(ahead) { "Step {at + ahead}" } else { "End" }
    text = match round.reply {
      :milestone => "Step {at}\r\n"
      :nothing => ""
      :other_line => "working\r\n"
      :longer_line => "Not End\r\n"
      :question_again => "working\r\n{words.trim_suffix("\r\n")}End\r\n"
      :decoy => "working\r\n{words.trim_suffix("\r\n")}{due}\r\n"
    }

    writes.push(Write { answers: at, text: words })
    writes.push(Write { answers: at + 1, text, is_milestone: round.reply is :milestone })
  }

  writes
}

// Plays a command and its terminal, which echoes each key at once. The command only gets through
// `pace[n]` writes before the nth key, and catches up after the last.
fn play(writes: [Write], rounds: [Round], pace: [Size]) -> List<ScriptStep> {
  var steps = List<ScriptStep>(), written = 0, pressed = 0
  for answers, round in rounds {
    for key in "{round.question.answer}\r".char_list() {
      steps.push(:sleep(100ms))
      for write in writes[written..].first_items(pace[pressed % pace.size]) {
        if write.answers > answers { break }
        steps.push(:stdout(write.text))
        written += 1
      }

      pressed += 1
      steps.push(:read_until("{key}"))
      if key == '\r' and round.question.echo is not :nothing { steps.push(:stdout("\r\n")) }
      if key != '\r' and round.question.echo is :all { steps.push(:stdout("{key}")) }
    }
  }

  steps + writes[written..].map(write => ScriptStep.stdout(write.text))
}

type Pace = Int where 0 <= it <= 2

test "a stand-in takes over at the matching place, however early or late it asks" (
  rounds: Rounds,
  drawn_pace: [Pace; 16],
) {
  pace = each([Size(0)].list(), drawn_pace.map(writes => Size(writes)))
  writes = dialogue(rounds)
  reached = writes.filter(write => write.is_milestone).map(write => "{write.text.trim()}")
  place = reached[reached.size - 1]
  offline = play(writes, rounds, pace) + [:stdout("End\r\n")]
  output = offline.map(step => if step is :stdout(text) { "{text}" } else { "" }).join("")
  with_demo(Talk { ..rehearsed, milestones: reached + ["End"] }, () => {
    spare = start_show(play(writes, rounds, [writes.size]) + [:sleep(1h)], offline)
    typed = rounds.map(round => "{round.question.answer}\r").join("") + switch_key
    type_in_turn(spare, typed.char_list().map(key => "{key}"))
    expect spare.wait_for_exit(2m) == 0
    expect spare.stdout().cut_text(notice("after \"{place}\"")).1
      == (output + closing).split_text("{place}\r\n").last()
    expect speaker_log().count("stand-in reached") == reached.size + 1
  })
}

// A question, its answer, and the line that they make on the live command's screen.
table Spelled | question: Question | starred: Str | exact: Str {
  site        | :plain             | "Site: *"    | "Site: blog"
  go_on       | :colored           | "Go on?*"    | "Go on?"
  title       | :misleading        | "Title:*"    | "Title:End"
  shell       | :shell             | "$ *"        | "$ ls"
  menu        | :menu              | "$ *"        | "$ 2"
}

table Sequel | text: Str {
  nothing    | ""
  milestone  | "Step\r\n"
  other_line | "building\r\n"
  indented   | "  working\r\n"
  colored    | "\u{1b}[1mworking\u{1b}[m\r\n"
}

type SpelledRounds = List<(Spelled, Sequel)> where 1 <= it.size <= 5

// Returns how many steps there are up to and including this occurrence of one, counting from 1.
fn steps_through(steps: [ScriptStep], step: ScriptStep, occurrence: Int) -> Int {
  var end = 0
  for _ in 0..occurrence {
    end += (steps[end..].find(step) else panic("it's played")) + 1
  }

  end
}

test "a milestone that spells out its question is reached once that's both asked and answered" (
  spelled_rounds: SpelledRounds,
  is_exact: Bool,
  drawn_pace: [Pace; 16],
) {
  pace = each([Size(0)].list(), drawn_pace.map(writes => Size(writes)))
  var writes = List<Write>(), milestones = List<Text>()
  for at, (spelled, sequel) in spelled_rounds {
    writes += [
      Write { answers: at, text: spelled.question.words },
      Write { answers: at + 1, text: sequel.text },
    ]
    milestones.push(if is_exact { spelled.exact } else { spelled.starred })
    if sequel is :milestone { milestones.push("Step") }
  }

  rounds =
    spelled_rounds.map(((spelled, _)) => Round { question: spelled.question, reply: :nothing })
  offline = play(writes, rounds, pace)
  (last, ending) = spelled_rounds[rounds.size - 1]
  place = if ending is :milestone {
    offline.size
  } else {
    max(
      steps_through(
        offline,
        :stdout(last.question.words),
        rounds.count(round => round.question == last.question),
      ),
      steps_through(offline, :read_until("\r"), rounds.size) + 1,
    )
  }

  with_demo(Talk { ..rehearsed, milestones: milestones + ["End"] }, () => {
    Exec.terminal = exec.TerminalModes {}
    spare = start_show(play(writes, rounds, [writes.size]) + [:sleep(1h)], offline + [:sleep(1h)])
    press_each(spare, rounds.map(round => "{round.question.answer}\r").join("") + switch_key)
    pass(10s)
    expect spare.stdout().cut_text(notice("after \"{milestones[milestones.size - 1]}\"")).1
      == offline[place..].map(step => if step is :stdout(text) { "{text}" } else { "" }).join("")
    expect speaker_log().count("stand-in reached") == milestones.size
  })
}

table Press  | key: Str   | echo: Str {
  one        | "1"        | "1"
  letter     | "é"        | "é"
  arrow      | "\u{1b}[D" | "^[[D"
  enter      | "\r"       | "\r\n"
  typo       | "x\u{7f}"  | "x\u{8} \u{8}"
  start_over | "xy\u{15}" | "xy\u{8} \u{8}\u{8} \u{8}"
}

// One line of a command's own, and what the speaker types ahead of each of its three parts.
data Turn { is_milestone: Bool, presses: [Presses; 3] }
type Presses = List<Press> where it.size <= 3
type Turns = List<Turn> where it.size <= 4

test "typing ahead doesn't change which lines are milestones" (turns: Turns) {
  commands_echo = each(true, false)
  var steps = List<ScriptStep>(), typed = List<Text>(), columns = 0
  for turn in turns {
    for at, part in [if turn.is_milestone { "0 " } else { "10 " }, "fail", "ed\r\n"] {
      for press in turn.presses[at] {
        steps += [:read_until(press.key), :stdout(press.echo)]
        typed.push(press.key)

        // Ctrl-U also rubs out what was typed before.
        if press is :start_over { steps.push(:stdout("\u{8} \u{8}".repeat(columns))) }

        match press {
          :enter | :start_over => columns = 0
          :one | :letter | :arrow => columns += press.echo.char_count()
          :typo => {}
        }
      }

      steps.push(:stdout(part))
    }
  }

  with_demo(Talk { ..rehearsed, milestones: List.filled(4, "0 failed") }, () => {
    if not commands_echo { Exec.terminal = exec.TerminalModes {} }
    spare = start_show(steps, steps)
    type_in_turn(spare, typed)
    pass(1s)
    for label in ["live", "stand-in"] {
      expect speaker_log().count("{label} reached") == turns.count(turn => turn.is_milestone)
    }
  })
}

// A milestone, and two lines of a command's own. Each is written in two parts, either side of a |.
table Shape  | milestone: Str  | matching: Str      | other: Str {
  exact      | "Done"          | "Do|ne"            | "Un|Done"
  open_end   | "Deploy *"      | "Depl|oy finished" | "Depl|oying"
  open_start | "* Done"        | "Copying... |Done" | "Message: |"
  both_ends  | "Deploy * Done" | "Depl|oy is Done"  | "|Done"
}

table Phrase | keys: Str             | echo: Str {
  done       | "Done"                | "Done"
  deploy     | "Deploy "             | "Deploy "
  space      | " "                   | " "
  enter      | "\r"                  | "\r\n"
  pasted     | "Done\rDeploy Done\r" | "Done\r\nDeploy Done\r\n"
  reworded   | " x\u{17}Done"        | " x\u{8} \u{8}Done"
  paused     | "Do\u{13}\u{11}ne"    | "Done"
}

data TypedLine { is_milestone: Bool, phrases: [Phrases; 2] }
type Phrases = List<Phrase> where it.size <= 3
type TypedLines = List<TypedLine> where it.size <= 3

test "only a command's own lines are milestones, whatever its terminal echoes among them" (
  shape: Shape,
  lines: TypedLines,
) {
  var steps = List<ScriptStep>(), typed = List<Text>()
  for line in lines {
    text = if line.is_milestone { shape.matching } else { shape.other }
    for at, part in "{text}\r\n".split('|').list() {
      for phrase in line.phrases[at] {
        steps += [:read_until(phrase.keys), :stdout(phrase.echo)]
        typed.push(phrase.keys)
      }

      steps.push(:stdout(part))
    }
  }

  // Nothing can tell "Un", Enter and "Done" from a prompt, its answer and then the milestone.
  printed = lines.count(line => {
    line.is_milestone or (shape is :exact and line.phrases[1].any(phrase => phrase.keys.has('\r')))
  })

  with_demo(Talk { ..rehearsed, milestones: List.filled(4, shape.milestone) }, () => {
    Exec.terminal = exec.TerminalModes {}
    spare = start_show(steps + [:sleep(1h)], steps + [:sleep(1h)])
    type_in_turn(spare, typed)
    pass(1s)
    for label in ["live", "stand-in"] { expect speaker_log().count("{label} reached") == printed }
  })
}

type Beat = letter | ctrl_c | live_milestone | stand_in_milestone | live_crash | switch
type Beats = List<Beat> where it.size <= 14

// A key, and how many milestones the live command had reached, if it came before the switch.
data Stroke { key: Text, live_reached: Int? }

// Returns what the stand-in may have had. It stops at a Ctrl-C that either command isn't ready for.
fn allowed(strokes: [Stroke], live: Int, stand_in: Int) -> [Stroke] {
  stop = strokes.find_where(stroke => {
    stroke.key == ctrl_c and stroke.live_reached is some(then) and (live == then or stand_in < then)
  })

  strokes[..(stop else strokes.size)]
}

// Plays a command that prints a milestone at each such beat. The beats are ten seconds apart.
fn play_beats(beats: [Beat], milestone: Beat) -> List<ScriptStep> {
  var steps = List<ScriptStep>()
  for beat in beats {
    if beat == milestone { steps.push(:stdout("\nStep\n")) }
    if beat is :live_crash and milestone is :live_milestone { return steps }
    steps.push(:sleep(10s))
  }

  steps + [:sleep(1h)]
}

test "the stand-in gets every key but those from a Ctrl-C that the live command doesn't get past" (
  beats: Beats,
) {
  with_demo(Talk { ..rehearsed, milestones: List.filled(beats.size + 1, "Step") }, () => {
    spare =
      start_show(play_beats(beats, :live_milestone), play_beats(beats, :stand_in_milestone), 1)
    var strokes = List<Stroke>(), for_live = "", live = 0, stand_in = 0
    var has_crashed = false, has_asked = false, has_switched = false
    for at, beat in beats {
      is_live = not has_crashed and not has_switched
      match beat {
        :letter | :ctrl_c => {
          key: Text = if beat is :ctrl_c { ctrl_c } else { "{at} " }
          spare.type_text(key)
          if is_live { for_live += key }
          strokes.push(Stroke { key, live_reached: if has_switched { none } else { live } })
        }
        :live_milestone => if is_live { live += 1 }
        :stand_in_milestone => stand_in += 1
        :live_crash => has_crashed = true
        :switch => {
          spare.type_text(switch_key)
          has_asked = true
        }
      }

      has_switched = has_asked and stand_in >= live
      if has_switched { strokes.truncate(allowed(strokes, live, stand_in).size) }
      pass(9s)
      expect Exec.stdin_of(0) == for_live
      expect Exec.stdin_of(1) == allowed(strokes, live, stand_in).map(stroke => stroke.key).join("")
      expect spare.stdout().contains("has taken over") == has_switched
      pass(1s)
    }
  })
}

test "keys that come in together are held, dropped and passed on just as if they came apart" {
  with_demo(rehearsed, () => {
    spare = start_show([:sleep(1h)], [:sleep(1h)])
    spare.type_text("a{ctrl_c}b{switch_key}c{ctrl_c}d")
    pass(100ms)
    expect Exec.stdin_of(1) == "ac{ctrl_c}d"
  })
}

test "the stand-in gets the end of the input once, whatever a switch drops" {
  (input, expected) = each(("a\n\u{3}b", "a\n\u{4}"), ("a\u{3}b\n", "a\u{4}\u{4}"))
  with_demo(rehearsed, () => {
    offline: List<ScriptStep> = [:sleep(each(0s, 5s)), :stdout("A\n"), :sleep(1h)]
    spare = start_show([:stdout("A\n"), :sleep(1h)], offline)
    pass(1s)
    spare.type_text(input + switch_key)
    spare.close_input()
    pass(1m)
    expect Exec.stdin_of(1) == expected
  })
}

test "a live command isn't past Ctrl-C just because its last line ends when it dies" {
  (before, after, expected) = each(("A", "^C", ""), ("", "^CA", ctrl_c))
  with_demo(rehearsed, () => {
    live: List<ScriptStep> = [:stdout(before), :read_until(ctrl_c), :stdout(after)]
    spare = start_show(live, [:sleep(1h)], live_code: 130)
    pass(1s)
    spare.type_text(ctrl_c)
    pass(1s)
    expect speaker_log().contains("live reached 1") and Exec.stdin_of(1) == expected
  })
}

// Who shows the keys that are typed at the live command.
type Echoer = terminal | command | redrawing_command
type Reaction = dies | ends_line_and_dies | ignores_it

table HalfLine | text: Str                 | is_milestone: Bool {
  nothing      | ""                        | false
  half_a_word  | "Si"                      | false
  question     | "Site: "                  | false
  colored      | "\u{1b}[1mSite:\u{1b}[m " | false
  enough       | "Site: main"              | true
}

type Letters = Int where 0 <= it <= 8

test "with Ctrl-C at a hang, the place to switch at depends only on what the live command printed" (
  half: HalfLine,
  echoer: Echoer,
  reaction: Reaction,
  letters: Letters,
  is_impatient: Bool,
) {
  answer = "te: blog".first_bytes(letters)
  afterward = if is_impatient { "x{ctrl_c}\r" } else { "" }
  var live: List<ScriptStep> = [:stdout("A\r\n{half.text}")], line = copy half.text
  for key in (answer + ctrl_c + if reaction is :ignores_it { afterward } else { "" }).char_list() {
    if key >= ' ' { line.push_char(key) }
    echo: Text = if key == '\r' {
      "\r\n"
    } else if echoer is :redrawing_command {
      "\r{line}"
    } else {
      "{key}".replace(ctrl_c, "^C")
    }

    live += [:read_until("{key}"), :stdout(echo)]
  }

  match reaction {
    :dies => {}
    :ends_line_and_dies => live += [:stdout("\r\n"), :sleep(50ms)]
    :ignores_it => live.push(:sleep(1h))
  }

  with_demo(Talk { ..rehearsed, milestones: ["A", "Site: *", "B"] }, () => {
    var modes = exec.TerminalModes {}
    modes.set([:echo, :icanon], echoer is :terminal)
    Exec.terminal = modes
    spare = start_show(live, [:stdout("A\r\nSite: main\r\n"), :sleep(1h)], 130)
    press_each(spare, answer + ctrl_c + afterward)
    pass(1s)
    press_each(spare, switch_key)
    place = if half.is_milestone and reaction is not :ignores_it { "Site: *" } else { "A" }
    expect spare.stdout().contains(notice("after \"{place}\""))
    expect Exec.stdin_of(1) == answer
  })
}

test "a question that Ctrl-C kills stays open, even if it reads as a milestone by itself" {
  (question, milestone, delay) = each(
    ("Go on? [y/n] ", "Go on? *", 0s),
    ("Site: ", "Site:*", 5s),
    ("Press Enter", "Press Enter", 0s),
  )

  with_demo(Talk { ..rehearsed, milestones: [milestone, "B"] }, () => {
    Exec.terminal = exec.TerminalModes {}
    live: List<ScriptStep> = [:stdout(question), :read_until(ctrl_c), :stdout("^C")]
    offline: List<ScriptStep> = [
      :sleep(delay),
      :stdout(question),
      :read_until("\r"),
      :stdout("\r\nB\r\n"),
    ]
    spare = start_show(live, offline, 130)
    press_each(spare, ctrl_c + switch_key)
    pass(1m)
    expect spare.stdout().ends_with(notice("from the start") + question)
    spare.type_text("\r")
    expect spare.wait_for_exit(5s) == 0
  })
}

test "an answer that Ctrl-C cut short can be finished before a late stand-in asks" {
  ending = each("^C", "^C\r\n")
  with_demo(Talk { ..rehearsed, milestones: ["Site: blog", "B"] }, () => {
    Exec.terminal = exec.TerminalModes {}
    begun: List<ScriptStep> = [:read_until("bl"), :stdout("bl")]
    live = [ScriptStep.stdout("Site: ")].list() + begun + [:read_until(ctrl_c), :stdout(ending)]
    offline = begun + [:read_until("og\r"), :stdout("og\r\n"), :sleep(1s), :stdout("Site: B\r\n")]
    spare = start_show(live, offline, 130)
    type_in_turn(spare, ["bl", ctrl_c, switch_key, "og\r"])
    expect spare.wait_for_exit(5s) == 0 and speaker_log().count("stand-in reached") == 2
  })
}

test "a question whose answer was dropped can be answered again before a late stand-in asks" {
  with_demo(rehearsed, () => {
    offline: List<ScriptStep> = [:stdout("A\n"), :read_until("\r"), :stdout("x\r\nSite: B\n")]
    live: List<ScriptStep> = [:stdout("A\nSite: "), :read_until("\r"), :stdout("\r\n"), :sleep(1h)]
    spare = start_show(live, offline)
    type_in_turn(spare, [ctrl_c, "\r", switch_key, "x\r"])
    expect spare.wait_for_exit(5s) == 0
  })
}

test "a rehearsal that has failed doesn't wait for a stand-in that's cut off by Ctrl-C" {
  with_demo(unrehearsed, () => {
    script("live", [each(ScriptStep.read_until(ctrl_c), ScriptStep.sleep(500ms))], 130)
    script("offline", [:stdout("B\n"), :sleep(1h)])
    spare = start_command("rehearse talk")
    pass(1s)
    spare.type_text(ctrl_c)
    expect spare.wait_for_exit(5s) == 1 and Exec.stdin_of(1) == ""
  })
}

test "the terminal's reply to the live command isn't part of the stand-in's answer" {
  with_demo(rehearsed, () => {
    spare = start_show([:stdout("\u{1b}[6nSite: "), :sleep(1h)], [:stdout("Site: "), :read_to_end])
    type_in_turn(spare, ["\u{1b}[1;1R", "blog\r"])
    pass(1s)
    expect Exec.stdin_of(1) == "blog\r"
  })
}

table Query  | text: Str             | reply: Str {
  cursor     | "\u{1b}[6n"           | "\u{1b}[12;40R"
  status     | "\u{1b}[5n"           | "\u{1b}[0n"
  features   | "\u{1b}[c"            | "\u{1b}[?62;4c"
  features_0 | "\u{1b}[0c"           | "\u{1b}[?62;4c"
  version    | "\u{1b}[>c"           | "\u{1b}[>84;0;0c"
  keyboard   | "\u{1b}[?u"           | "\u{1b}[?0u"
  foreground | "\u{1b}]10;?\u{7}"    | "\u{1b}]10;rgb:ffff/ffff/ffff\u{7}"
  background | "\u{1b}]11;?\u{1b}\\" | "\u{1b}]11;rgb:0000/0000/0000\u{1b}\\"
}

// What the live command asks the terminal, and whether the stand-in does too.
type Queries = List<(Query, Bool)> where it.size <= 5

test "the stand-in gets what's typed, and just the replies that it asks for, early or late" (
  queries: Queries,
  is_late: Bool,
) {
  typed = "x\u{1b}[A"
  var live = List<ScriptStep>(), offline = List<ScriptStep>(), sent = "", expected = ""
  for (query, is_shared) in queries {
    live += [:stdout(query.text), :read_until(typed)]
    offline.push(:sleep(if is_late { 1500ms } else { 0s }))
    if is_shared {
      offline += [:stdout(query.text[..2]), :sleep(1ms), :stdout(query.text[2..])]
      expected += query.reply
    }

    offline.push(:read_until(typed))
    sent += query.reply + typed
    expected += typed
  }

  with_demo(rehearsed, () => {
    spare = start_show(live + [:read_to_end], offline + [:read_to_end])
    for (query, _) in queries {
      for input in [query.reply, typed] {
        pass(1s)
        spare.type_text(input)
      }
    }

    // The switch replays the stand-in's queries, so the terminal replies to them again.
    pass(1s)
    spare.type_text(switch_key)
    pass(1m)
    for (query, is_shared) in queries {
      if is_shared { spare.type_text(query.reply) }
    }

    pass(1s)
    expect Exec.stdin_of(0) == sent and Exec.stdin_of(1) == expected
  })
}

test "a show that pauses just as its rehearsal did prompts no offer" (pauses: [u8; 6]) {
  with_demo(unrehearsed, () => {
    script("live", timed_sections("real", pauses))
    script("offline", canned)
    expect run_command("rehearse talk").exit_code == 0 and run_command("show talk").exit_code == 0
    expect not speaker_log().contains("OFFER")
  })
}

type Event = live_output | live_error | stand_in_output | typing
type Seconds = Int where 1 <= it <= 9
type Timeline = List<(Seconds, Event)> where it.size <= 6

// Runs this command to its end, with each event coming so many seconds after the last.
fn act_out(command: Str, timeline: Timeline) {
  var live = List<ScriptStep>(), offline = List<ScriptStep>()
  for (wait, event) in timeline {
    live.push(:sleep(wait * 1s))
    offline.push(:sleep(wait * 1s))
    match event {
      :live_output => live.push(:stdout("."))
      :live_error => live.push(:stderr("retry\n"))
      :stand_in_output => offline.push(:stdout("."))
      :typing => {}
    }
  }

  script("live", live + [:stdout("\nA\nB\n")])
  script("offline", offline + [:stdout("\nA\nB\n")])
  spare = start_command(command)
  for (wait, event) in timeline {
    pass(wait * 1s)
    if event is :typing { spare.type_text("x") }
  }

  expect spare.wait_for_exit(5s) == 0
}

fn silences(timeline: Timeline, ended_by: [Event]) -> List<Int> {
  var lengths: List<Int> = [0]
  for (wait, event) in timeline {
    lengths[lengths.size - 1] += wait
    if ended_by.has(event) { lengths.push(0) }
  }

  lengths
}

fn expect_offers(practice: Timeline, timeline: Timeline) {
  // A silence may be exactly as long as the patience, so the fakes mustn't add to it.
  sim.set_max_delay(0ms)
  longest = silences(practice, [:live_output]).max() else 0
  with_demo(unrehearsed, () => {
    act_out("rehearse talk", practice)
    act_out("show talk", timeline)
    expect speaker_log().count("OFFER")
      == silences(timeline, [:live_output, :typing]).count(length => 2 * length > 3 * longest + 2)
  })
}

test "a show offers once for each silence that's far longer than its rehearsal's" (
  practice: Timeline,
  on_stage: Timeline,
) {
  expect_offers(practice, each(practice, on_stage))
}

test "a silence that's exactly as long as the patience prompts no offer" {
  expect_offers([(6, :live_error), (2, :typing)], [(9, :stand_in_output), (4, :live_output)])
}

test "on a terminal, the offer is hinted at, and the stand-in is labeled" {
  with_demo(rehearsed, () => {
    spare = start_show([:sleep(1h)], [:sleep(1h)], has_terminal: true)
    pass(5s)
    expect spare.terminal_output().contains("[Ctrl-T to switch]")
    spare.type_text(switch_key)
    pass(1s)
    expect spare.terminal_output().contains("OFFLINE STAND-IN")
    spare.resize(100, 30)
    pass(1s)
    expect Exec.resize.calls.last()?.args.rows == 29
  })
}

const lone = Talk { stand_in: none, milestones: ["Connected", "Uploaded", "Deployed"] }
const straight_through = "Connected\nUploaded\nDeployed\n"

test "with no stand-in, a rehearsal runs the live command alone" {
  (output, code, is_saved) = each(
    (straight_through, 0, true),
    (straight_through, 3, false),
    ("Connected\nDeployed\n", 0, false),
  )

  with_demo(lone, () => {
    script("live", [:stdout(output)], code)
    result = run_command("rehearse talk")
    expect result.exit_code == if is_saved { 0 } else { 1 }
    expect (read_file("talk/rehearsals.json") is not none) == is_saved
    expect Exec.calls.size == 1 and not (result.stdout + result.stderr).contains("stand-in")
  })
}

const recording_file = "talk/recording.bin"

fn recorded_output() -> Text? {
  recording = try Recording.decode(try read_file_bytes(recording_file))
  recording.frames.flat_map(frame => frame.output).utf8_lossy()
}

fn record(steps: [ScriptStep], code: Int = 0) -> Int {
  script("live", steps, code)
  run_command("record talk").exit_code
}

test "record saves the pauses and the output, and not the errors" {
  with_demo(lone, () => {
    for name in ["first", "second"] {
      expect record([:stdout(straight_through), :stderr("retrying\n"), :stdout(name)]) == 0
      expect recorded_output() == straight_through + name
    }

    expect run_command("timings talk").stdout.contains("2 rehearsals")
    expect speaker_log().contains("live: retrying")
  })
}

type Mishap = fails_at_end | leaves_one_out | quit | killed | terminated | only_rehearsed

test "only a record that passes replaces the recording" {
  mishap = each(Mishap.all)
  with_demo(lone, () => {
    expect record([:stdout(straight_through)]) == 0
    output = if mishap is :leaves_one_out { "Connected\nDeployed\n" } else { straight_through }
    script(
      "live",
      [:stdout("new\n{output}"), :sleep(2s)],
      if mishap is :fails_at_end { 3 } else { 0 },
    )
    spare = start_command(if mishap is :only_rehearsed { "rehearse talk" } else { "record talk" })
    pass(1s)
    match mishap {
      :quit => spare.type_text(quit_key)
      :killed => spare.signal(:kill)
      :terminated => spare.signal(:term)
      :fails_at_end | :leaves_one_out | :only_rehearsed => {}
    }

    expect spare.wait_for_exit(5s) == match mishap {
      :fails_at_end | :leaves_one_out | :quit => 1
      :killed => 137
      :terminated => 143
      :only_rehearsed => 0
    }

    expect recorded_output() == straight_through
    expect run_command("timings talk").stdout.contains("2 rehearsals")
      == (mishap is :only_rehearsed)
  })
}

test "a record that's quit just as it ends exits with 0 only if it's saved" {
  sim.set_max_delay(0ms)
  with_demo(lone, () => {
    script("live", [:stdout(straight_through), :sleep(1s)])
    spare = start_command("record talk")
    pass(each(999ms, 1s, 1001ms))
    spare.type_text(quit_key)
    expect (spare.wait_for_exit(5s) == 0) == (recorded_output() is not none)
  })
}

test "two records at once leave one whole recording, and both rehearsals" {
  with_demo(lone, () => {
    for name in ["one", "two"] {
      steps: List<ScriptStep> = [:sleep(1s), :stdout(straight_through + name)]
      Exec.register_once("sh", Script { steps }, ["live"])
    }

    expect tasks.map_index(2, _ => run_command("record talk").exit_code) == [0, 0]
    expect recorded_output()?.strip_prefix(straight_through) is some("one" | "two")
    expect run_command("timings talk").stdout.contains("2 rehearsals")
  })
}

test "a demo with a stand-in can't be recorded or played" {
  with_demo(unrehearsed, () => {
    result = run_command(each("record talk", "play talk"))
    expect result.exit_code == 2 and result.stderr.contains("has a stand_in")
    expect Exec.calls.is_empty()
  })
}

const recording_closing = "\r\n=== That was a recording ===\r\n"

fn recording_notice(place: Str) -> Text {
  "\r\n=== This is a recording: the stand-in has taken over, {place} ===\r\n"
}

fn played(spare: HostProcess) -> Text {
  spare.stdout().cut_text(" ===\r\n").1 else panic("no notice")
}

test "play starts no command, and keeps the recorded pace with each wait cut to a second" {
  with_demo(lone, () => {
    expect record([
      :stdout("Connected\n"),
      :sleep(400ms),
      :stdout("Uploaded\n"),
      :sleep(1m),
      :stdout("Deployed\n"),
    ]) == 0
    spare = start_command("play talk")
    pass(350ms)
    expect played(spare) == "Connected\n"
    pass(100ms)
    expect played(spare) == "Connected\nUploaded\n"
    pass(900ms)
    expect played(spare) == "Connected\nUploaded\n"
    expect spare.wait_for_exit(100ms) == 0 and Exec.calls.size == 1
    expect spare.stdout()
      == recording_notice("from the start") + straight_through + recording_closing
  })
}

test "a recording is labeled on a terminal, and Ctrl-\\ quits it" {
  with_demo(lone, () => {
    expect record([:sleep(5s), :stdout(straight_through)]) == 0
    spare = start_command("play talk", has_terminal: true)
    pass(100ms)
    expect spare.terminal_output().contains("OFFLINE STAND-IN: a recording")
    spare.resize(100, 30)
    pass(100ms)
    expect spare.terminal_output().contains("\u{1b}[30;1H")
    spare.type_text(quit_key)
    expect spare.wait_for_exit(5s) == 1 and not spare.terminal_output().contains("Connected")
  })
}

type Flaw = missing | empty | halved | altered | other_milestones

test "a recording that's missing, damaged or for other milestones is refused" {
  flaw = each(Flaw.all)
  with_demo(lone, () => {
    if flaw is not :missing { expect record([:stdout(straight_through + "done")]) == 0 }
    saved = read_file_bytes(recording_file) else []
    match flaw {
      :missing => {}
      :empty => write_file(recording_file, "")
      :halved => write_file(recording_file, saved[..saved.size / 2])
      :altered => write_file(recording_file, saved.replace("done", "dune"))
      :other_milestones => {
        change_demo(Talk { ..lone, milestones: ["Connected", "Uploaded*", "Deployed"] })
      }
    }

    started = Exec.calls.size
    result = run_command(each("play talk", "show talk"))
    expect result.exit_code == 2 and result.stderr.contains("spare record")
    expect result.stdout == "" and Exec.calls.size == started
    expect record([:stdout(straight_through)]) == 0 and run_command("play talk").exit_code == 0
  })
}

test "a kill, a power cut or a failing disk leaves the old recording or the new" {
  set_time_limit(120s)
  with_demo(lone, () => {
    expect record([:stdout(straight_through + "old")]) == 0
    script("live", [:stdout(straight_through + "new")])
    check_all_or_nothing("record talk", reads: ["play talk"], ignored_files: [
      "talk/speaker.log", "talk/rehearsals.json",
    ])
  })
}

// Plays a terminal that echoes this answer key by key.
fn echoed(answer: Str) -> List<ScriptStep> {
  answer.char_list().flat_map(key => [ScriptStep.read_until("{key}"), :stdout("{key}")].list())
    + [:read_until("\r"), :stdout("\n")]
}

fn deploy(site: Str) -> List<ScriptStep> {
  [ScriptStep.stdout("Connected\nSite: ")].list()
    + echoed(site)
    + [:stdout("sending {site}\nUploaded\nPublish? ")]
    + echoed("yes")
    + [:stdout("publishing\nDeployed\n")]
}

const deployed =
  "Connected\nSite: blog\nsending blog\nUploaded\nPublish? yes\npublishing\nDeployed\n"

fn press_each(spare: HostProcess, keys: Str) {
  for key in keys.char_list() {
    pass(200ms)
    spare.type_text("{key}")
  }

  pass(200ms)
}

fn record_typing(steps: [ScriptStep], keys: Str) {
  script("live", steps)
  spare = start_command("record talk")
  press_each(spare, keys)
  expect spare.wait_for_exit(1m) == 0
}

fn with_recording(scene: fn()) {
  with_demo(lone, () => {
    record_typing(deploy("blog"), "blog\ryes\r")
    scene()
  })
}

test "in play, my keys show the recorded ones, and Enter finishes the answer" {
  with_recording(() => {
    spare = start_command("play talk")
    press_each(spare, "xq")
    expect played(spare) == "Connected\nSite: bl"
    press_each(spare, "abcde")
    pass(1m)
    expect played(spare) == "Connected\nSite: blog"
    press_each(spare, "\r")
    expect played(spare).ends_with("sending blog\nUploaded\nPublish? ")
    spare.type_text("é\u{1b}[A\u{1b}[1;1R{switch_key}")
    pass(1s)
    expect played(spare).ends_with("Publish? ye")
    spare.close_input()
    expect spare.wait_for_exit(1s) == 0 and played(spare) == deployed + recording_closing
    expect run_command("play talk").stdout.ends_with(deployed + recording_closing)
  })
}

test "the terminal's replies, and the end of the input, aren't recorded as typing" {
  with_demo(lone, () => {
    script("live", [:stdout("\u{1b}[6n"), :sleep(1s), :stdout(straight_through)])
    expect run_command("record talk", input: "\u{1b}[1;1R\u{1b}[8;24;80t").exit_code == 0
    expect start_command("play talk").wait_for_exit(5s) == 0
  })
}

test "a show switches to the recording at once, at the first section that wasn't completed" {
  (live, place, rest) = each(
    ("", "from the start", deployed),
    ("Connected\nSi", `after "Connected"`, deployed.trim_prefix("Connected\n")),
    ("Uploaded\n", `after "Uploaded"`, "Publish? yes\npublishing\nDeployed\n"),
    (straight_through, `after "Deployed"`, ""),
  )

  has_crashed = each(true, false)
  with_recording(() => {
    change_demo(Talk { ..lone, live: "changed" })
    script("changed", [:stdout(live), :sleep(if has_crashed { 0s } else { 1h })], 1)
    spare = start_command("show talk")
    pass(1m)
    expect speaker_log().count("OFFER") == 1 and spare.stdout() == live
    spare.type_text(switch_key)
    pass(50ms)
    expect spare.stdout().starts_with(live + recording_notice(place))
    spare.close_input()
    expect spare.wait_for_exit(5s) == 0
    expect spare.stdout() == live + recording_notice(place) + rest + recording_closing
  })
}

test "a show that goes well has none of the recording" {
  with_recording(() => {
    spare = start_show(deploy("shop"))
    press_each(spare, "shop\ryes\r")
    expect spare.wait_for_exit(5s) == 0 and spare.stdout() == deployed.replace("blog", "shop")
  })
}

test "the live command is stopped and its errors are logged while the recording plays" {
  with_recording(() => {
    steps: List<ScriptStep> = [:sleep(1s), :stdout("late\n"), :stderr("oops\n"), :read_to_end]
    Exec.register("sh", Script { steps, ignores_signals: true }, ["live"])
    spare = start_command("show talk")
    press_each(spare, "{switch_key}xxxxxxxxxxxxxxx")
    expect speaker_log().contains("live: oops") and Exec.signals.has(:kill)
    spare.type_text(quit_key)
    expect spare.wait_for_exit(5s) == 1 and Exec.stdin_of(1) == ""
    expect played(spare) == "Connected\nSite: blog" + recording_closing
  })
}

test "I don't give an answer twice" {
  with_recording(() => {
    spare =
      start_show([ScriptStep.stdout("Connected\nSite: ")].list() + echoed("shop") + [:sleep(1h)])
    press_each(spare, "shop\r{switch_key}")
    pass(3s)
    expect played(spare) == "Site: blog\nsending blog\nUploaded\nPublish? "
    spare.type_text("\r")
    expect spare.wait_for_exit(1s) == 0
    expect played(spare).ends_with("Publish? yes\npublishing\nDeployed\n" + recording_closing)
  })
}

test "extra answers don't carry into a later section, and those after a Ctrl-C don't count" {
  (keys, question) = each(("\r\r\r", "Publish? "), ("{ctrl_c}\r\r\r", "Site: "), ("shop", "Site: "))
  with_recording(() => {
    spare = start_show([:stdout("Connected\n"), :sleep(each(0s, 1h))], live_code: 1)
    press_each(spare, keys + switch_key)
    pass(1m)
    expect played(spare).ends_with(question)
  })
}

test "an answer after a Ctrl-C doesn't count just because the command's last line ends as it dies" {
  with_recording(() => {
    spare = start_show([:stdout("Connected"), :read_until(ctrl_c)], live_code: 130)
    press_each(spare, "{ctrl_c}\r{switch_key}")
    pass(1m)
    expect played(spare) == "Site: "
  })
}

table Move  | keys: Str   | output: Str {
  letter    | "x"         | ""
  enter     | "\r"        | ""
  ctrl_c    | "\u{3}"     | ""
  ctrl_d    | "\u{4}"     | ""
  reply     | "\u{1b}[0n" | ""
  text      | ""          | "."
  new_line  | ""          | ".\n"
  milestone | ""          | "\nStep\n"
}

type Moves = List<Move> where it.size <= 8

// Starts this command with a live one that makes these moves, two seconds apart, and then `ending`.
fn make_moves(command: Str, moves: [Move], ending: ScriptStep) -> HostProcess {
  steps = moves.flat_map(move => [ScriptStep.stdout(move.output), :sleep(2s)].list())
  script("live", steps + [ending])
  spare = start_command(command)
  for move in moves {
    pass(1s)
    spare.type_text(move.keys)
    pass(1s)
  }

  spare
}

fn is_typing(move: Move) -> Bool { move is :letter | :enter | :ctrl_c | :ctrl_d }

fn is_answer(moves: [Move], at: Int, reads_keys: Bool) -> Bool {
  if moves[at] is not :letter { return is_typing(moves[at]) }
  next = moves[at + 1..].first_where(move => is_typing(move) or move.output.has('\n'))
  reads_keys and next is some(:new_line | :milestone)
}

fn output_of_moves(moves: [Move]) -> Text { moves.map(move => move.output).join("") }

test "a recording goes on to the first answer that I haven't given, and then whatever I type" (
  first: Moves,
  second: Moves,
  on_stage: Moves,
  afterward: Moves,
  reads_keys: Bool,
) {
  take_moves = first + [Move.milestone] + second + [Move.milestone]
  sections = take_moves.count(move => move is :milestone)
  reached = min(on_stage.count(move => move is :milestone), sections)
  var start = 0
  for _ in 0..reached {
    start += (take_moves[start..].find(:milestone) else panic("counted")) + 1
  }

  rest = take_moves[start..]

  // It stops at the first key that's in a later section, or past the answers that I've given.
  recent = on_stage[on_stage.find_last_where(move => move is :milestone) else 0..]
  kept = recent[..recent.find(:ctrl_c) else recent.size]
  var given = 0, stop = rest.size
  for at in 0..kept.size {
    if is_answer(kept, at, reads_keys) { given += 1 }
  }

  for at, move in rest {
    if move is :milestone { given = 0 }
    if is_typing(move) and given == 0 {
      stop = at
      break
    }

    if is_answer(rest, at, reads_keys) { given -= 1 }
  }

  with_demo(Talk { ..lone, milestones: List.filled(sections, "Step") }, () => {
    var modes = exec.TerminalModes {}
    modes.set([:echo, :icanon], not reads_keys)
    Exec.terminal = modes
    expect make_moves("record talk", take_moves, :sleep(0s)).wait_for_exit(5s) == 0
    spare = make_moves("show talk", on_stage, :sleep(1h))
    spare.type_text(switch_key)
    pass(1m)
    expect played(spare).trim_suffix(recording_closing) == output_of_moves(rest[..stop])
    for move in afterward { press_each(spare, move.keys) }
    spare.close_input()
    expect spare.wait_for_exit(1m) == 0
      and played(spare) == output_of_moves(rest) + recording_closing
  })
}

const short_lone = Talk { stand_in: none, milestones: ["Connected", "Deployed"] }
const at_once: List<ScriptStep> = [:stdout("Connected\nDeployed\n")]
const slow: List<ScriptStep> = [:stdout("Connected\n"), :sleep(8s), :stdout("Deployed\n")]
const hanging: List<ScriptStep> = [:stdout("Connected\n"), :sleep(24h)]

fn short_talk(take offer_after: Text?, longest_pause: Duration?) -> Talk {
  pauses_ms = longest_pause.map(pause => [0, pause.ms(), 0].list())
  Talk { milestones: ["Connected", "Deployed"], offer_after, pauses_ms }
}

fn expect_offered(spare: HostProcess, is_offered: Bool) {
  expect spare.terminal_output().contains("[Ctrl-T to switch]") == is_offered
  expect speaker_log().contains("OFFER") == is_offered
}

// Both times are measured from now.
fn expect_offer_between(spare: HostProcess, early: Duration, late: Duration) {
  pass(early)
  expect_offered(spare, false)
  pass(late - early)
  expect_offered(spare, true)
}

fn expect_switch(spare: HostProcess) {
  spare.type_text(switch_key)
  expect spare.wait_for_exit(5s) == 0
  expect spare.terminal_output().cut_text("has taken over").1?.contains("Deployed") == true
}

// Returns the silence that `timings` ends with, which the log has to name too.
fn named_silence() -> Text {
  words = "A switch is offered after a silence of more than "
  report = run_command("timings talk").stdout
  silence = report.cut_text("\n{words}").1?.strip_suffix(".\n") else panic("no silence is named")
  expect speaker_log().contains("show started. {words}{silence}\n")
  silence
}

test "offer_after can bring the offer forward" {
  with_demo(short_talk("5", 4s), () => {
    spare = start_show(hanging, at_once, has_terminal: true)
    expect_offer_between(spare, 4.5s, 5.5s)
    expect_switch(spare)
    expect named_silence() == "5.0s"
  })
}

test "offer_after can put the offer off" {
  with_demo(short_talk("9", 4s), () => {
    spare = start_show(slow, at_once, has_terminal: true)
    expect spare.wait_for_exit(1m) == 0
    expect_offered(spare, false)
  })
}

test "an offer_after of null is the same as none" {
  with_demo(short_talk(each(some("null"), none), 4s), () => {
    spare = start_show(slow, at_once, has_terminal: true)
    expect_offer_between(spare, 6.9s, 7.1s)
    expect spare.wait_for_exit(1m) == 0 and speaker_log().contains("no need to switch")
    expect named_silence() == "7.0s"
  })
}

test "offer_after needs no rehearsal" {
  with_demo(short_talk("2.5", none), () => {
    stdout = """
      This demo hasn't been rehearsed.
      A switch is offered after a silence of more than 2.5s.

      """
    expect run_command("timings talk") == CommandResult { stdout }
    spare = start_show(hanging, at_once, has_terminal: true)
    expect_offer_between(spare, 2s, 3s)
    expect not (spare.terminal_output() + spare.stderr() + speaker_log()).contains("no silence")
    expect named_silence() == "2.5s"
  })
}

test "typing restarts offer_after's clock" {
  with_demo(short_talk("5", 4s), () => {
    spare = start_show(hanging, at_once, has_terminal: true)
    pass(3s)
    spare.type_text("x")
    expect_offer_between(spare, 4.5s, 5.5s)
  })
}

test "a long offer_after delays neither the offer after a crash nor Ctrl-T" {
  has_crashed = each(true, false)
  live: List<ScriptStep> = [:stdout("Connected\n"), :sleep(if has_crashed { 0s } else { 1h })]
  with_demo(short_talk("3600", 4s), () => {
    spare = start_show(live, at_once, live_code: 3, has_terminal: true)
    pass(if has_crashed { 100ms } else { 1m })
    expect_switch(spare)
    expect_offered(spare, has_crashed)
  })
}

test "offer_after works with a recording that was made without it" {
  with_demo(short_lone, () => {
    expect record(at_once) == 0
    saved = (read_file("talk/rehearsals.json"), read_file_bytes(recording_file))
    report = run_command("timings talk").stdout
    change_demo(Talk { ..short_lone, offer_after: "3" })
    expect run_command("play talk").exit_code == 0
    expect run_command("timings talk").stdout == report.replace("more than 1.0s", "more than 3.0s")
    spare = start_show(hanging, at_once, has_terminal: true)
    expect_offer_between(spare, 2.5s, 3.5s)
    expect_switch(spare)
    expect named_silence() == "3.0s"
    expect (read_file("talk/rehearsals.json"), read_file_bytes(recording_file)) == saved
  })
}

test "each command refuses an offer_after that isn't a number from 0.1 to 3600" {
  value = each("0", "-1", "0.05", "0.0999", "3600.001", "3601", "1e999", `"5"`, "true", "[5]")
  with_demo(short_lone, () => {
    expect record(at_once) == 0
    for command in ["show", "rehearse", "timings", "record", "play"] {
      stand_in: Text? = if command is "record" | "play" { none } else { "offline" }
      change_demo(Talk { ..short_lone, stand_in, offer_after: value })
      result = run_command("{command} talk")
      expect result.exit_code == 2 and result.stderr.contains("offer_after")
      expect result.stdout == "" and Exec.calls.size == 1
    }
  })
}

test "a rehearsed pause prompts no offer, however short offer_after is" {
  sim.set_max_delay(0ms)
  with_demo(short_talk(each("0.1", "3.9", "4"), none), () => {
    script("live", [:stdout("Connected\n"), :sleep(4s), :stdout("Deployed\n")])
    script("offline", at_once)
    expect run_command("rehearse talk").stdout.ends_with("more than 4.0s.\n")
    expect run_command("show talk").exit_code == 0 and not speaker_log().contains("OFFER")
    expect named_silence() == "4.0s"
    expect_offer_between(start_show(hanging, at_once, has_terminal: true), 4s, 4.1s)
  })
}

type ChosenMs = Int where 100 <= it <= 3_600_000
type PauseMs = Int where 0 <= it <= 7_200_000

test "a show goes by the silence that's named, whatever offer_after and the pauses are" (
  chosen: ChosenMs,
  pause: PauseMs?,
) {
  sim.set_max_delay(0ms)
  expected = max(chosen, pause else 0) * 1ms
  offer_after = "{chosen / 1000}.{(chosen % 1000).zero_pad(3)}"
  with_demo(short_talk(offer_after, pause.map(ms => ms * 1ms)), () => {
    expect_offer_between(start_show(hanging, at_once, has_terminal: true), expected, expected + 5ms)
    tenths = named_silence().replace(".", "").trim_suffix("s").to_int() else panic("not a number")
    expect (tenths * 100ms - expected).abs() <= 50ms
  })
}
