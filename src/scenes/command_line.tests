// The command line, mistakes in the demo's files, and `timings`.
import server/scenarios { CommandResult, run_command, write_file }
import ../main { change_demo, rehearsed, unrehearsed, with_demo }

with scenarios

test "timings lists each section's longest pause" {
  with_demo(unrehearsed, () => {
    expect run_command("timings talk").stdout == "This demo hasn't been rehearsed.\n"
    change_demo(rehearsed)
    expect run_command("timings talk").stdout == """
      Longest pauses in 1 rehearsal:
          0.5s  before "A"
          2.0s  before "B"
          0.0s  before the end
      A switch is offered after a silence of more than 4.0s.

      """
  })
}

table Mistake | file: Str         | contents: Str                                        | message: Str {
  misspelled  | "demo.json"       | `{"live":"a","standin":"b","milestones":["A"]}`      | "standin"
  blank_line  | "demo.json"       | `{"live":"a","stand_in":"b","milestones":["A"," "]}` | "can't be blank"
  no_lines    | "demo.json"       | `{"live":"a","stand_in":"b","milestones":[]}`        | "can't be empty"
  damaged     | "rehearsals.json" | `{"rehearsals":[`                                    | "rehearsals.json"
}

test "a mistake in the folder's files is reported" {
  mistake = each(Mistake.all)
  with_demo(unrehearsed, () => {
    write_file("talk/{mistake.file}", mistake.contents)
    result = run_command("timings talk")
    expect result.exit_code == 2 and result.stderr.contains(mistake.message)
  })
}

test "a wrong command line is refused" {
  with_demo(unrehearsed, () => {
    result = run_command(each("", "show", "show talk talk", "dance", "dance talk"))
    expect result.exit_code == 2 and result.stdout == "" and not result.stderr.is_blank()
    expect Exec.calls.is_empty()
  })
}

test "a missing folder is reported" {
  with_demo(unrehearsed, () => {
    stderr = "spare: \"other/demo.json\": no such file or folder\n"
    expect run_command("timings other") == CommandResult { exit_code: 2, stderr }
  })
}
