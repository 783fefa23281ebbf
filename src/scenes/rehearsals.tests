// Which rehearsals pass, and which are saved.
import exec { ScriptStep }
import tasks
import server/scenarios { CommandResult, read_file, run_command, start_command }
import ../main {
  Talk, lone, quit_key, rehearsed, script, speaker_log, start_show, straight_through, unrehearsed,
  with_demo,
}

with scenarios

test "a rehearsal shows the live command, and adds its pauses to the timings" {
  with_demo(rehearsed, () => {
    script("live", [:sleep(3s), :stdout("A\n"), :stderr("oops\n"), :sleep(1s), :stdout("B\n")])
    script("offline", [:stdout("canned\nA\nB\n"), :stderr("half a line")])
    stdout = """
      A
      B
      Longest pauses in 2 rehearsals:
          3.0s  before "A"
          2.0s  before "B"
          0.0s  before the end
      A switch is offered after a silence of more than 5.5s.

      """
    expect run_command("rehearse talk") == CommandResult { stdout }
    expect run_command("timings talk").stdout.contains("2 rehearsals")
    expect speaker_log().contains(" live: oops\n")
    expect speaker_log().contains(" stand-in: half a line\n")
  })
}

test "a rehearsal isn't saved if the live command fails or misses a milestone" {
  (output, code) = each(("A\nB\n", 3), ("A\n", 0))
  with_demo(unrehearsed, () => {
    script("live", [:stdout(output)], code)
    script("offline", [:stdout("A\nB\n")])
    expect run_command("rehearse talk").exit_code == 1
    expect read_file("talk/rehearsals.json") is none
  })
}

test "a rehearsal waits for the stand-in, and says if it falls short" {
  with_demo(unrehearsed, () => {
    script("live", [:stdout("A\nB\n")])
    script("offline", [:sleep(1m), :stdout("A\n")])
    result = run_command("rehearse talk")
    expect result.exit_code == 1 and result.stderr.contains("the stand-in didn't complete")
    expect speaker_log().contains("stand-in exited with 0 before \"B\"")
    expect run_command("timings talk").stdout.contains("1 rehearsal")
  })
}

fn rehearse_lines(live: Str, offline: Str) -> CommandResult {
  for (command, output, pause) in [("live", live, 1s), ("offline", offline, 900ms)] {
    script(
      command,
      output.lines().flat_map(line => [ScriptStep.stdout("{line}\n"), :sleep(pause)].list()),
    )
  }

  run_command("rehearse talk")
}

fn complaint(command: Str, due: Str, printed: Str) -> Text {
  "spare: the {command} passed over \"{due}\", and printed \"{printed}\" in its place\n"
}

const early_done = "Done\nBuilt\nUploaded\nDone\n"

test "a rehearsal is refused if a later milestone's line also comes early" {
  with_demo(Talk { milestones: ["Built", "Uploaded", "Done"] }, () => {
    result = rehearse_lines(early_done, early_done)
    expect result.exit_code == 1 and result.stdout == early_done
    expect result.stderr.contains(complaint("live command", "Built", "Done"))
    expect run_command("timings talk").stdout == "This demo hasn't been rehearsed.\n"
  })
}

test "a rehearsal passes if the early line is a milestone too" {
  with_demo(Talk { milestones: ["Done", "Built", "Uploaded", "Done"] }, () => {
    expect rehearse_lines(early_done, early_done).exit_code == 0
    expect run_command("timings talk").stdout.contains("1 rehearsal")
  })
}

test "a rehearsal is refused if a middle milestone is misspelled" {
  with_demo(Talk { milestones: ["Built", "Uplaoded", "Done"] }, () => {
    output = "Built\nUploaded\nDone\n"
    result = rehearse_lines(output, output)
    expect result.exit_code == 1 and read_file("talk/rehearsals.json") is none
    expect result.stderr.contains(complaint("live command", "Uplaoded", "Done"))
    expect not speaker_log().contains(`reached 2/3, "Uplaoded"`)
  })
}

test "a rehearsal is refused, but saved, if only the stand-in passes over a milestone" {
  with_demo(Talk { milestones: ["Built", "Uploaded", "Done"] }, () => {
    live = "Built\nUploaded\nBuilt\nDone\n"
    result = rehearse_lines(live, "Built\nDone\n")
    expect result.exit_code == 1 and result.stderr == complaint("stand-in", "Uploaded", "Done")
    expect run_command("timings talk").stdout.contains("1 rehearsal")
  })
}

test "a stand-in that passes over a milestone runs to its end, though the live command failed" {
  with_demo(Talk { milestones: ["A", "B"] }, () => {
    result = rehearse_lines(each("B\n", "A\n"), "B\nslow\nslow\n")
    expect result.exit_code == 1 and result.stderr.contains(complaint("stand-in", "A", "B"))
    expect speaker_log().contains("stand-in exited with 0")
  })
}

type Step = built | uploaded | done
type Steps = List<Step> where it.size <= 6

fn lines_of(steps: [Step]) -> Text { steps.map(step => "{step.name}\n").join("") }

// Returns the first line that's this milestone or a later one.
fn line_for(due: Step, printed: [Step]) -> Step? {
  printed.first_where(step => Int(step) >= Int(due))
}

fn is_in_order(printed: [Step]) -> Bool { Step.all.all(due => line_for(due, printed) == due) }

fn expect_true_log(label: Str, printed: [Step]) {
  for due in Step.all {
    place = "{Int(due) + 1}/3, \"{due.name}\""
    line = line_for(due, printed)
    expect speaker_log().contains("{label} reached {place}") == (line == due)
    expect speaker_log().contains("{label} passed over {place}")
      == (line is not none and line != due)
  }
}

test "a rehearsal passes just if both commands print every milestone in order" (
  live_start: Steps,
  offline_start: Steps,
) {
  live = live_start + Step.all[each(0, 3)..]
  offline = offline_start + Step.all[each(0, 3)..]
  with_demo(Talk { milestones: Step.all.map(step => "{step.name}") }, () => {
    result = rehearse_lines(lines_of(live), lines_of(offline))
    expect result.exit_code == if is_in_order(live) and is_in_order(offline) { 0 } else { 1 }
    expect (read_file("talk/rehearsals.json") is not none) == is_in_order(live)
    expect result.stdout.starts_with(lines_of(live))
    for (label, name, printed) in [
      ("live", "live command", live),
      ("stand-in", "stand-in", offline),
    ] {
      expect_true_log(label, printed)
      expect speaker_log().contains("{label} exited with 0")
      missed = Step.all.first_where(due => line_for(due, printed) != due)
      if missed is some(due) and line_for(due, printed) is some(line) {
        expect result.stderr.contains(complaint(name, due.name, line.name))
      } else {
        expect not result.stderr.contains("{name} passed over")
      }

      // The stand-in may be cut short once the live command has failed.
      if not is_in_order(live) { break }
    }
  })
}

test "a show carries on past a milestone that's passed over, and logs it as that" (start: Steps) {
  printed = start + [Step.done]
  with_demo(Talk { ..rehearsed, milestones: Step.all.map(step => "{step.name}") }, () => {
    spare = start_show([:sleep(1s), :stdout(lines_of(printed))], [:stdout(lines_of(printed))])
    expect spare.wait_for_exit(5s) == 0
    for label in ["live", "stand-in"] { expect_true_log(label, printed) }
  })
}

test "two rehearsals at once are both saved" {
  with_demo(unrehearsed, () => {
    for command in ["live", "offline"] { script(command, [:sleep(1s), :stdout("A\nB\n")]) }
    expect tasks.map_index(2, _ => run_command("rehearse talk").exit_code) == [0, 0]
    expect run_command("timings talk").stdout.contains("2 rehearsals")
  })
}

test "a rehearsal that's given up on isn't saved" {
  with_demo(unrehearsed, () => {
    for command in ["live", "offline"] { script(command, [:stdout("A\nB\n"), :sleep(1h)]) }
    spare = start_command("rehearse talk")
    _ = tasks.sleep(1m)
    spare.type_text(quit_key)
    expect spare.wait_for_exit(5s) == 1 and read_file("talk/rehearsals.json") is none
  })
}

test "with no stand-in, a rehearsal runs the live command alone" {
  (output, code, is_saved) = each(
    (straight_through, 0, true),
    (straight_through, 3, false),
    ("Connected\nDeployed\n", 0, false),
  )

  with_demo(lone, () => {
    script("live", [:stdout(output)], code)
    result = run_command("rehearse talk")
    expect result.exit_code == if is_saved { 0 } else { 1 }
    expect (read_file("talk/rehearsals.json") is not none) == is_saved
    expect Exec.calls.size == 1 and not (result.stdout + result.stderr).contains("stand-in")
  })
}
