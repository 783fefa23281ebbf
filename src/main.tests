// These tests run the real main on a simulated machine, with scripted commands and simulated time.
import server/scenarios { CommandResult, run_command, write_file }

const plan = `{"live": "live", "stand_in": "offline", "milestones": ["A", "B"]}`

// After this rehearsal, a silence of more than 4s is unusual.
const rehearsed = `{"rehearsals": [{"longest_pauses_ms": [500, 2000, 0]}]}`

fn with_demo(scene: fn()) {
  scenarios.run(main, autostart: false, files: [("talk/demo.json", plan)], scene)
}

test "timings lists each section's longest pause" with scenarios {
  with_demo(() => {
    expect run_command("timings talk").stdout == "This demo hasn't been rehearsed.\n"
    write_file("talk/rehearsals.json", rehearsed)
    expect run_command("timings talk").stdout == """
      Longest pauses in 1 rehearsal:
          0.5s  before "A"
          2.0s  before "B"
          0.0s  before the end
      A switch is offered after a silence of more than 4.0s.

      """
  })
}

table Mistake | file: Str         | contents: Str                                        | message: Str {
  misspelled  | "demo.json"       | `{"live":"a","standin":"b","milestones":["A"]}`      | "standin"
  blank_line  | "demo.json"       | `{"live":"a","stand_in":"b","milestones":["A"," "]}` | "can't be blank"
  no_lines    | "demo.json"       | `{"live":"a","stand_in":"b","milestones":[]}`        | "can't be empty"
  damaged     | "rehearsals.json" | `{"rehearsals":[`                                    | "rehearsals.json"
}

test "a mistake in the folder's files is reported" with scenarios {
  mistake = each(Mistake.all)
  with_demo(() => {
    write_file("talk/{mistake.file}", mistake.contents)
    result = run_command("timings talk")
    expect result.exit_code == 2 and result.stderr.contains(mistake.message)
  })
}

test "a missing folder is reported" with scenarios {
  with_demo(() => {
    stderr = "spare: \"other/demo.json\": no such file or folder\n"
    expect run_command("timings other") == CommandResult { exit_code: 2, stderr }
  })
}
