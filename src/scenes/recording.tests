// Making a recording, and refusing one that isn't fit to play.
import exec { Script, ScriptStep }
import sim
import tasks
import server/scenarios {
  check_all_or_nothing, read_file_bytes, run_command, start_command, write_file,
}
import ../main {
  Talk, change_demo, lone, pass, quit_key, record, recording_file, script, speaker_log,
  straight_through, unrehearsed, with_demo,
}
import ../recording { Recording }

with scenarios

fn recorded_output() -> Text? {
  recording = try Recording.decode(try read_file_bytes(recording_file))
  recording.frames.flat_map(frame => frame.output).utf8_lossy()
}

test "record saves the pauses and the output, and not the errors" {
  with_demo(lone, () => {
    for name in ["first", "second"] {
      expect record([:stdout(straight_through), :stderr("retrying\n"), :stdout(name)]) == 0
      expect recorded_output() == straight_through + name
    }

    expect run_command("timings talk").stdout.contains("2 rehearsals")
    expect speaker_log().contains("live: retrying")
  })
}

type Mishap = fails_at_end | leaves_one_out | quit | killed | terminated | only_rehearsed

test "only a record that passes replaces the recording" {
  mishap = each(Mishap.all)
  with_demo(lone, () => {
    expect record([:stdout(straight_through)]) == 0
    output = if mishap is :leaves_one_out { "Connected\nDeployed\n" } else { straight_through }
    script(
      "live",
      [:stdout("new\n{output}"), :sleep(2s)],
      if mishap is :fails_at_end { 3 } else { 0 },
    )
    spare = start_command(if mishap is :only_rehearsed { "rehearse talk" } else { "record talk" })
    pass(1s)
    match mishap {
      :quit => spare.type_text(quit_key)
      :killed => spare.signal(:kill)
      :terminated => spare.signal(:term)
      :fails_at_end | :leaves_one_out | :only_rehearsed => {}
    }

    expect spare.wait_for_exit(5s) == match mishap {
      :fails_at_end | :leaves_one_out | :quit => 1
      :killed => 137
      :terminated => 143
      :only_rehearsed => 0
    }

    expect recorded_output() == straight_through
    expect run_command("timings talk").stdout.contains("2 rehearsals")
      == (mishap is :only_rehearsed)
  })
}

test "a record that's quit just as it ends exits with 0 only if it's saved" {
  sim.set_max_delay(0ms)
  with_demo(lone, () => {
    script("live", [:stdout(straight_through), :sleep(1s)])
    spare = start_command("record talk")
    pass(each(999ms, 1s, 1001ms))
    spare.type_text(quit_key)
    expect (spare.wait_for_exit(5s) == 0) == (recorded_output() is not none)
  })
}

test "two records at once leave one whole recording, and both rehearsals" {
  with_demo(lone, () => {
    for name in ["one", "two"] {
      steps: List<ScriptStep> = [:sleep(1s), :stdout(straight_through + name)]
      Exec.register_once("sh", Script { steps }, ["live"])
    }

    expect tasks.map_index(2, _ => run_command("record talk").exit_code) == [0, 0]
    expect recorded_output()?.strip_prefix(straight_through) is some("one" | "two")
    expect run_command("timings talk").stdout.contains("2 rehearsals")
  })
}

test "a demo with a stand-in can't be recorded or played" {
  with_demo(unrehearsed, () => {
    result = run_command(each("record talk", "play talk"))
    expect result.exit_code == 2 and result.stderr.contains("has a stand_in")
    expect Exec.calls.is_empty()
  })
}

type Flaw = missing | empty | halved | altered | other_milestones

test "a recording that's missing, damaged or for other milestones is refused" {
  flaw = each(Flaw.all)
  with_demo(lone, () => {
    if flaw is not :missing { expect record([:stdout(straight_through + "done")]) == 0 }
    saved = read_file_bytes(recording_file) else []
    match flaw {
      :missing => {}
      :empty => write_file(recording_file, "")
      :halved => write_file(recording_file, saved[..saved.size / 2])
      :altered => write_file(recording_file, saved.replace("done", "dune"))
      :other_milestones => {
        change_demo(Talk { ..lone, milestones: ["Connected", "Uploaded*", "Deployed"] })
      }
    }

    started = Exec.calls.size
    result = run_command(each("play talk", "show talk"))
    expect result.exit_code == 2 and result.stderr.contains("spare record")
    expect result.stdout == "" and Exec.calls.size == started
    expect record([:stdout(straight_through)]) == 0 and run_command("play talk").exit_code == 0
  })
}

test "a kill, a power cut or a failing disk leaves the old recording or the new" {
  set_time_limit(120s)
  with_demo(lone, () => {
    expect record([:stdout(straight_through + "old")]) == 0
    script("live", [:stdout(straight_through + "new")])
    check_all_or_nothing("record talk", reads: ["play talk"], ignored_files: [
      "talk/speaker.log", "talk/rehearsals.json",
    ])
  })
}

test "the terminal's replies, and the end of the input, aren't recorded as typing" {
  with_demo(lone, () => {
    script("live", [:stdout("\u{1b}[6n"), :sleep(1s), :stdout(straight_through)])
    expect run_command("record talk", input: "\u{1b}[1;1R\u{1b}[8;24;80t").exit_code == 0
    expect start_command("play talk").wait_for_exit(5s) == 0
  })
}
