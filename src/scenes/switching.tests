// A show with a stand-in, and what the audience sees before and after a switch.
import exec { Script, ScriptStep }
import server/scenarios { start_command }
import ../main {
  canned, closing, notice, pass, rehearsed, script, speaker_log, start_show, switch_key,
  timed_sections, unrehearsed, with_demo,
}

with scenarios

test "a show that goes well has only the live command's output" {
  with_demo(rehearsed, () => {
    live: List<ScriptStep> = [
      :stderr("oops\n"),
      :sleep(2s),
      :stdout("A\n"),
      :sleep(2s),
      :stdout("B"),
    ]
    spare = start_show(live, [:stderr("psst\n"), :stdout("canned\n"), :sleep(1h)])
    expect spare.wait_for_exit(5s) == 0
    expect spare.stdout() == "A\nB" and spare.stderr() == ""
    expect speaker_log().contains("live: oops") and speaker_log().contains("stand-in: psst")
    expect not speaker_log().contains("OFFER")
  })
}

test "a stall prompts an offer, whatever errors come, and the switch goes on from the milestone" {
  with_demo(rehearsed, () => {
    live: List<ScriptStep> = [
      :stdout("real 0\nA\nreal"),
      :sleep(3s),
      :stderr("retry\n"),
      :sleep(1h),
    ]
    spare = start_show(live, canned)
    pass(3.9s)
    expect not speaker_log().contains("OFFER")
    pass(200ms)
    expect speaker_log().count("OFFER") == 1
    pass(10m)
    expect spare.stdout() == "real 0\nA\nreal"
    spare.type_text(switch_key + switch_key)
    expect spare.wait_for_exit(5s) == 0
    expect spare.stdout()
      == "real 0\nA\nreal" + notice(`after "A"`) + "canned 1\nB\ncanned 2\n" + closing
  })
}

test "a switch waits for a slow stand-in, which then gets the typing alone" {
  with_demo(rehearsed, () => {
    offline: List<ScriptStep> = [:sleep(1m), :stdout("A\n"), :read_until("go\n"), :stdout("B\n")]
    spare = start_show([:stdout("A\n"), :sleep(1h)], offline)
    pass(1s)
    spare.type_text(switch_key)
    pass(58s)
    expect spare.stdout() == "A\n" and speaker_log().contains("waiting for the stand-in")
    pass(2s)
    expect spare.stdout() == "A\n" + notice(`after "A"`)
    spare.type_text("go\n")
    expect spare.wait_for_exit(5s) == 0 and Exec.stdin_of(0) == ""
  })
}

test "a live command that outlasts SIGTERM is neither seen nor typed at after the switch" {
  with_demo(unrehearsed, () => {
    stubborn: List<ScriptStep> = [:sleep(2s), :stdout("late\nA\n"), :read_to_end]
    Exec.register("sh", Script { steps: stubborn, ignores_signals: true }, ["live"])
    script("offline", [:read_until("go\n"), :sleep(5s), :stdout("A\nB\n")])
    spare = start_command("show talk")
    pass(1s)
    spare.type_text(switch_key)
    pass(100ms)
    spare.type_text("go\n")
    expect spare.wait_for_exit(1m) == 0 and Exec.stdin_of(0) == ""
    expect spare.stdout() == notice("from the start") + "A\nB\n" + closing
  })
}

test "a stand-in that stopped short isn't switched to, and the live command goes on" {
  with_demo(rehearsed, () => {
    spare = start_show([:stdout("A\n"), :sleep(1m), :stdout("B\n")], [:stdout("canned\n")])
    pass(30s)
    spare.type_text(switch_key)
    expect spare.wait_for_exit(1m) == 0 and spare.stdout() == "A\nB\n"
    expect speaker_log().contains("can't take over") and not speaker_log().contains("OFFER")
  })
}

test "SIGTERM stops both commands, and ends the show" {
  with_demo(rehearsed, () => {
    spare = start_show([:sleep(1h)], [:sleep(1h)])
    pass(1s)
    spare.signal(:term)
    expect spare.wait_for_exit(5s) == 143 and Exec.signals.count(signal => signal is :term) >= 2
  })
}

test "whenever the switch comes, each milestone is seen once, and the stand-in after its notice" (
  live: [u8; 6],
  offline: [u8; 6],
  delay: u8,
) {
  with_demo(rehearsed, () => {
    spare = start_show(timed_sections("real", live), timed_sections("canned", offline))
    pass(Int(delay % 20) * 1s)
    spare.type_text(switch_key)
    expect spare.wait_for_exit(2m) == 0
    seen = spare.stdout()
    expect seen.lines().filter(line => line is "A" | "B").join("") == "AB"
      and seen.contains("end\n")
    (before, after) = seen.cut_text("has taken over")
    expect not before.contains("canned") and not (after else "").contains("real")
  })
}

test "on a terminal, the offer is hinted at, and the stand-in is labeled" {
  with_demo(rehearsed, () => {
    spare = start_show([:sleep(1h)], [:sleep(1h)], has_terminal: true)
    pass(5s)
    expect spare.terminal_output().contains("[Ctrl-T to switch]")
    spare.type_text(switch_key)
    pass(1s)
    expect spare.terminal_output().contains("OFFLINE STAND-IN")
    spare.resize(100, 30)
    pass(1s)
    expect Exec.resize.calls.last()?.args.rows == 29
  })
}
