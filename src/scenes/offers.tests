// When a switch is offered, with and without offer_after.
import exec { ScriptStep }
import sim
import server/scenarios {
  CommandResult, HostProcess, read_file, read_file_bytes, run_command, start_command,
}
import ../main {
  Talk, canned, change_demo, notice, pass, quit_key, record, recording_file, rehearsed, script,
  speaker_log, start_show, switch_key, timed_sections, unrehearsed, with_demo,
}

with scenarios

test "with no rehearsal, the speaker is warned, and no silence prompts an offer" {
  with_demo(unrehearsed, () => {
    spare = start_show([:sleep(10m), :stdout("A\nB\n")], canned)
    expect spare.wait_for_exit(1h) == 0 and spare.stderr().contains("not rehearsed")
    expect not speaker_log().contains("OFFER")
  })
}

test "an offer is taken back if the live command wakes up" {
  with_demo(rehearsed, () => {
    spare = start_show([:sleep(10s), :stdout("A\n"), :sleep(1s), :stdout("B\n")], canned)
    expect spare.wait_for_exit(1m) == 0 and spare.stdout() == "A\nB\n"
    expect speaker_log().count("OFFER") == 1 and speaker_log().contains("no need to switch")
  })
}

test "a live command that crashes prompts an offer at once" {
  with_demo(rehearsed, () => {
    spare = start_show([], canned, live_code: 1)
    pass(100ms)
    expect speaker_log().contains("OFFER: the live command has stopped short")
    spare.type_text(switch_key)
    expect spare.wait_for_exit(5s) == 0
    expect spare.stdout().starts_with(notice("from the start") + "canned 0\n")
  })
}

test "after a crash, Ctrl-\\ or the end of the input declines the offer" {
  with_demo(rehearsed, () => {
    spare = start_show([:stdout("A\n")], canned, live_code: 1)
    pass(1s)
    if each(some(quit_key), none) is some(key) { spare.type_text(key) } else { spare.close_input() }

    expect spare.wait_for_exit(5s) == 1 and spare.stdout() == "A\n"
  })
}

test "a show that pauses just as its rehearsal did prompts no offer" (pauses: [u8; 6]) {
  with_demo(unrehearsed, () => {
    script("live", timed_sections("real", pauses))
    script("offline", canned)
    expect run_command("rehearse talk").exit_code == 0 and run_command("show talk").exit_code == 0
    expect not speaker_log().contains("OFFER")
  })
}

type Event = live_output | live_error | stand_in_output | typing
type Seconds = Int where 1 <= it <= 9
type Timeline = List<(Seconds, Event)> where it.size <= 6

// Runs this command to its end, with each event coming so many seconds after the last.
fn act_out(command: Str, timeline: Timeline) {
  var live = List<ScriptStep>(), offline = List<ScriptStep>()
  for (wait, event) in timeline {
    live.push(:sleep(wait * 1s))
    offline.push(:sleep(wait * 1s))
    match event {
      :live_output => live.push(:stdout("."))
      :live_error => live.push(:stderr("retry\n"))
      :stand_in_output => offline.push(:stdout("."))
      :typing => {}
    }
  }

  script("live", live + [:stdout("\nA\nB\n")])
  script("offline", offline + [:stdout("\nA\nB\n")])
  spare = start_command(command)
  for (wait, event) in timeline {
    pass(wait * 1s)
    if event is :typing { spare.type_text("x") }
  }

  expect spare.wait_for_exit(5s) == 0
}

fn silences(timeline: Timeline, ended_by: [Event]) -> List<Int> {
  var lengths: List<Int> = [0]
  for (wait, event) in timeline {
    lengths[lengths.size - 1] += wait
    if ended_by.has(event) { lengths.push(0) }
  }

  lengths
}

fn expect_offers(practice: Timeline, timeline: Timeline) {
  // A silence may be exactly as long as the patience, so the fakes mustn't add to it.
  sim.set_max_delay(0ms)
  longest = silences(practice, [:live_output]).max() else 0
  with_demo(unrehearsed, () => {
    act_out("rehearse talk", practice)
    act_out("show talk", timeline)
    expect speaker_log().count("OFFER")
      == silences(timeline, [:live_output, :typing]).count(length => 2 * length > 3 * longest + 2)
  })
}

test "a show offers once for each silence that's far longer than its rehearsal's" (
  practice: Timeline,
  on_stage: Timeline,
) {
  expect_offers(practice, each(practice, on_stage))
}

test "a silence that's exactly as long as the patience prompts no offer" {
  expect_offers([(6, :live_error), (2, :typing)], [(9, :stand_in_output), (4, :live_output)])
}

const at_once: List<ScriptStep> = [:stdout("Connected\nDeployed\n")]

const hanging: List<ScriptStep> = [:stdout("Connected\n"), :sleep(24h)]

fn short_talk(take offer_after: Text?, longest_pause: Duration?) -> Talk {
  pauses_ms = longest_pause.map(pause => [0, pause.ms(), 0].list())
  Talk { milestones: ["Connected", "Deployed"], offer_after, pauses_ms }
}

fn expect_offered(spare: HostProcess, is_offered: Bool) {
  expect spare.terminal_output().contains("[Ctrl-T to switch]") == is_offered
  expect speaker_log().contains("OFFER") == is_offered
}

// Both times are measured from now.
fn expect_offer_between(spare: HostProcess, early: Duration, late: Duration) {
  pass(early)
  expect_offered(spare, false)
  pass(late - early)
  expect_offered(spare, true)
}

fn expect_switch(spare: HostProcess) {
  spare.type_text(switch_key)
  expect spare.wait_for_exit(5s) == 0
  expect spare.terminal_output().cut_text("has taken over").1?.contains("Deployed") == true
}

// Returns the silence that `timings` ends with, which the log has to name too.
fn named_silence() -> Text {
  words = "A switch is offered after a silence of more than "
  report = run_command("timings talk").stdout
  silence = report.cut_text("\n{words}").1?.strip_suffix(".\n") else panic("no silence is named")
  expect speaker_log().contains("show started. {words}{silence}\n")
  silence
}

test "offer_after can bring the offer forward" {
  with_demo(short_talk("5", 4s), () => {
    spare = start_show(hanging, at_once, has_terminal: true)
    expect_offer_between(spare, 4.5s, 5.5s)
    expect_switch(spare)
    expect named_silence() == "5.0s"
  })
}

const slow: List<ScriptStep> = [:stdout("Connected\n"), :sleep(8s), :stdout("Deployed\n")]

test "offer_after can put the offer off" {
  with_demo(short_talk("9", 4s), () => {
    spare = start_show(slow, at_once, has_terminal: true)
    expect spare.wait_for_exit(1m) == 0
    expect_offered(spare, false)
  })
}

test "an offer_after of null is the same as none" {
  with_demo(short_talk(each(some("null"), none), 4s), () => {
    spare = start_show(slow, at_once, has_terminal: true)
    expect_offer_between(spare, 6.9s, 7.1s)
    expect spare.wait_for_exit(1m) == 0 and speaker_log().contains("no need to switch")
    expect named_silence() == "7.0s"
  })
}

test "offer_after needs no rehearsal" {
  with_demo(short_talk("2.5", none), () => {
    stdout = """
      This demo hasn't been rehearsed.
      A switch is offered after a silence of more than 2.5s.

      """
    expect run_command("timings talk") == CommandResult { stdout }
    spare = start_show(hanging, at_once, has_terminal: true)
    expect_offer_between(spare, 2s, 3s)
    expect not (spare.terminal_output() + spare.stderr() + speaker_log()).contains("no silence")
    expect named_silence() == "2.5s"
  })
}

test "typing restarts offer_after's clock" {
  with_demo(short_talk("5", 4s), () => {
    spare = start_show(hanging, at_once, has_terminal: true)
    pass(3s)
    spare.type_text("x")
    expect_offer_between(spare, 4.5s, 5.5s)
  })
}

test "a long offer_after delays neither the offer after a crash nor Ctrl-T" {
  has_crashed = each(true, false)
  live: List<ScriptStep> = [:stdout("Connected\n"), :sleep(if has_crashed { 0s } else { 1h })]
  with_demo(short_talk("3600", 4s), () => {
    spare = start_show(live, at_once, live_code: 3, has_terminal: true)
    pass(if has_crashed { 100ms } else { 1m })
    expect_switch(spare)
    expect_offered(spare, has_crashed)
  })
}

const short_lone = Talk { stand_in: none, milestones: ["Connected", "Deployed"] }

test "offer_after works with a recording that was made without it" {
  with_demo(short_lone, () => {
    expect record(at_once) == 0
    saved = (read_file("talk/rehearsals.json"), read_file_bytes(recording_file))
    report = run_command("timings talk").stdout
    change_demo(Talk { ..short_lone, offer_after: "3" })
    expect run_command("play talk").exit_code == 0
    expect run_command("timings talk").stdout == report.replace("more than 1.0s", "more than 3.0s")
    spare = start_show(hanging, at_once, has_terminal: true)
    expect_offer_between(spare, 2.5s, 3.5s)
    expect_switch(spare)
    expect named_silence() == "3.0s"
    expect (read_file("talk/rehearsals.json"), read_file_bytes(recording_file)) == saved
  })
}

test "each command refuses an offer_after that isn't a number from 0.1 to 3600" {
  value = each("0", "-1", "0.05", "0.0999", "3600.001", "3601", "1e999", `"5"`, "true", "[5]")
  with_demo(short_lone, () => {
    expect record(at_once) == 0
    for command in ["show", "rehearse", "timings", "record", "play"] {
      stand_in: Text? = if command is "record" | "play" { none } else { "offline" }
      change_demo(Talk { ..short_lone, stand_in, offer_after: value })
      result = run_command("{command} talk")
      expect result.exit_code == 2 and result.stderr.contains("offer_after")
      expect result.stdout == "" and Exec.calls.size == 1
    }
  })
}

test "a rehearsed pause prompts no offer, however short offer_after is" {
  sim.set_max_delay(0ms)
  with_demo(short_talk(each("0.1", "3.9", "4"), none), () => {
    script("live", [:stdout("Connected\n"), :sleep(4s), :stdout("Deployed\n")])
    script("offline", at_once)
    expect run_command("rehearse talk").stdout.ends_with("more than 4.0s.\n")
    expect run_command("show talk").exit_code == 0 and not speaker_log().contains("OFFER")
    expect named_silence() == "4.0s"
    expect_offer_between(start_show(hanging, at_once, has_terminal: true), 4s, 4.1s)
  })
}

type ChosenMs = Int where 100 <= it <= 3_600_000
type PauseMs = Int where 0 <= it <= 7_200_000

test "a show goes by the silence that's named, whatever offer_after and the pauses are" (
  chosen: ChosenMs,
  pause: PauseMs?,
) {
  sim.set_max_delay(0ms)
  expected = max(chosen, pause else 0) * 1ms
  offer_after = "{chosen / 1000}.{(chosen % 1000).zero_pad(3)}"
  with_demo(short_talk(offer_after, pause.map(ms => ms * 1ms)), () => {
    expect_offer_between(start_show(hanging, at_once, has_terminal: true), expected, expected + 5ms)
    tenths = named_silence().replace(".", "").trim_suffix("s").to_int() else panic("not a number")
    expect (tenths * 100ms - expected).abs() <= 50ms
  })
}
