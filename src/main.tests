// These tests run the real main on a simulated machine, with scripted commands and simulated time.
import exec { Script, ScriptStep }
import tasks
import server/scenarios { CommandResult, read_file, run_command, start_command, write_file }

with scenarios

const plan = `{"live": "live", "stand_in": "offline", "milestones": ["A", "B"]}`

// After this rehearsal, a silence of more than 4s is unusual.
const rehearsed = `{"rehearsals": [{"longest_pauses_ms": [500, 2000, 0]}]}`

fn with_demo(scene: fn()) {
  scenarios.run(main, autostart: false, files: [("talk/demo.json", plan)], scene)
}

fn script(command: Str, steps: [ScriptStep], code: Int = 0) {
  Exec.register("sh", Script { steps, code }, [command])
}

fn speaker_log() -> Text { read_file("talk/speaker.log") else "" }

test "timings lists each section's longest pause" {
  with_demo(() => {
    expect run_command("timings talk").stdout == "This demo hasn't been rehearsed.\n"
    write_file("talk/rehearsals.json", rehearsed)
    expect run_command("timings talk").stdout == """
      Longest pauses in 1 rehearsal:
          0.5s  before "A"
          2.0s  before "B"
          0.0s  before the end
      A switch is offered after a silence of more than 4.0s.

      """
  })
}

table Mistake | file: Str         | contents: Str                                        | message: Str {
  misspelled  | "demo.json"       | `{"live":"a","standin":"b","milestones":["A"]}`      | "standin"
  blank_line  | "demo.json"       | `{"live":"a","stand_in":"b","milestones":["A"," "]}` | "can't be blank"
  no_lines    | "demo.json"       | `{"live":"a","stand_in":"b","milestones":[]}`        | "can't be empty"
  damaged     | "rehearsals.json" | `{"rehearsals":[`                                    | "rehearsals.json"
}

test "a mistake in the folder's files is reported" {
  mistake = each(Mistake.all)
  with_demo(() => {
    write_file("talk/{mistake.file}", mistake.contents)
    result = run_command("timings talk")
    expect result.exit_code == 2 and result.stderr.contains(mistake.message)
  })
}

test "a missing folder is reported" {
  with_demo(() => {
    stderr = "spare: \"other/demo.json\": no such file or folder\n"
    expect run_command("timings other") == CommandResult { exit_code: 2, stderr }
  })
}

test "a rehearsal shows the live command, and adds its pauses to the timings" {
  with_demo(() => {
    write_file("talk/rehearsals.json", rehearsed)
    script("live", [:sleep(3s), :stdout("A\n"), :stderr("oops\n"), :sleep(1s), :stdout("B\n")])
    script("offline", [:stdout("canned\nA\nB\n"), :stderr("half a line")])
    stdout = """
      A
      B
      Longest pauses in 2 rehearsals:
          3.0s  before "A"
          2.0s  before "B"
          0.0s  before the end
      A switch is offered after a silence of more than 5.5s.

      """
    expect run_command("rehearse talk") == CommandResult { stdout }
    expect run_command("timings talk").stdout.contains("2 rehearsals")
    expect speaker_log().contains(" live: oops\n")
    expect speaker_log().contains(" stand-in: half a line\n")
  })
}

test "a rehearsal isn't saved if the live command fails or misses a milestone" {
  (output, code) = each(("A\nB\n", 3), ("A\n", 0))
  with_demo(() => {
    script("live", [:stdout(output)], code)
    script("offline", [:stdout("A\nB\n")])
    expect run_command("rehearse talk").exit_code == 1
    expect read_file("talk/rehearsals.json") is none
  })
}

test "a rehearsal waits for the stand-in, and says if it falls short" {
  with_demo(() => {
    script("live", [:stdout("A\nB\n")])
    script("offline", [:sleep(1m), :stdout("A\n")])
    result = run_command("rehearse talk")
    expect result.exit_code == 1 and result.stderr.contains("the stand-in didn't complete")
    expect speaker_log().contains("stand-in exited with 0 before \"B\"")
    expect run_command("timings talk").stdout.contains("1 rehearsal")
  })
}

test "two rehearsals at once are both saved" {
  with_demo(() => {
    for command in ["live", "offline"] { script(command, [:sleep(1s), :stdout("A\nB\n")]) }
    expect tasks.map_index(2, _ => run_command("rehearse talk").exit_code) == [0, 0]
    expect run_command("timings talk").stdout.contains("2 rehearsals")
  })
}

test "both commands get what's typed, and then the end of the input" {
  with_demo(() => {
    script("live", [:read_until("Ada\n"), :stdout("A\nB\n"), :sleep(1s)])
    script("offline", [:sleep(1m), :read_until("yes\u{4}\u{4}"), :stdout("A\nB\n")])
    expect run_command("rehearse talk", input: "A\u{14}da\nyes").exit_code == 0
    expect Exec.stdin_of(each(0, 1)) == "Ada\nyes\u{4}\u{4}"
  })
}

test "a rehearsal that's given up on isn't saved" {
  with_demo(() => {
    for command in ["live", "offline"] { script(command, [:stdout("A\nB\n"), :sleep(1h)]) }
    spare = start_command("rehearse talk")
    _ = tasks.sleep(1m)
    spare.type_text("\u{1c}")
    expect spare.wait_for_exit(5s) == 1 and read_file("talk/rehearsals.json") is none
  })
}
