// Playing a recording, by itself and as the stand-in of a show.
import exec { Script, ScriptStep }
import server/scenarios { HostProcess, run_command, start_command }
import ../main {
  Talk, change_demo, ctrl_c, lone, pass, press_each, quit_key, record, script, speaker_log,
  start_show, straight_through, switch_key, with_demo,
}

with scenarios

const recording_closing = "\r\n=== That was a recording ===\r\n"

fn recording_notice(place: Str) -> Text {
  "\r\n=== This is a recording: the stand-in has taken over, {place} ===\r\n"
}

fn played(spare: HostProcess) -> Text {
  spare.stdout().cut_text(" ===\r\n").1 else panic("no notice")
}

test "play starts no command, and keeps the recorded pace with each wait cut to a second" {
  with_demo(lone, () => {
    expect record([
      :stdout("Connected\n"),
      :sleep(400ms),
      :stdout("Uploaded\n"),
      :sleep(1m),
      :stdout("Deployed\n"),
    ]) == 0
    spare = start_command("play talk")
    pass(350ms)
    expect played(spare) == "Connected\n"
    pass(100ms)
    expect played(spare) == "Connected\nUploaded\n"
    pass(900ms)
    expect played(spare) == "Connected\nUploaded\n"
    expect spare.wait_for_exit(100ms) == 0 and Exec.calls.size == 1
    expect spare.stdout()
      == recording_notice("from the start") + straight_through + recording_closing
  })
}

test "a recording is labeled on a terminal, and Ctrl-\\ quits it" {
  with_demo(lone, () => {
    expect record([:sleep(5s), :stdout(straight_through)]) == 0
    spare = start_command("play talk", has_terminal: true)
    pass(100ms)
    expect spare.terminal_output().contains("OFFLINE STAND-IN: a recording")
    spare.resize(100, 30)
    pass(100ms)
    expect spare.terminal_output().contains("\u{1b}[30;1H")
    spare.type_text(quit_key)
    expect spare.wait_for_exit(5s) == 1 and not spare.terminal_output().contains("Connected")
  })
}

// Plays a terminal that echoes this answer key by key.
fn echoed(answer: Str) -> List<ScriptStep> {
  answer.char_list().flat_map(key => [ScriptStep.read_until("{key}"), :stdout("{key}")].list())
    + [:read_until("\r"), :stdout("\n")]
}

fn deploy(site: Str) -> List<ScriptStep> {
  [ScriptStep.stdout("Connected\nSite: ")].list()
    + echoed(site)
    + [:stdout("sending {site}\nUploaded\nPublish? ")]
    + echoed("yes")
    + [:stdout("publishing\nDeployed\n")]
}

const deployed =
  "Connected\nSite: blog\nsending blog\nUploaded\nPublish? yes\npublishing\nDeployed\n"

fn record_typing(steps: [ScriptStep], keys: Str) {
  script("live", steps)
  spare = start_command("record talk")
  press_each(spare, keys)
  expect spare.wait_for_exit(1m) == 0
}

fn with_recording(scene: fn()) {
  with_demo(lone, () => {
    record_typing(deploy("blog"), "blog\ryes\r")
    scene()
  })
}

test "in play, my keys show the recorded ones, and Enter finishes the answer" {
  with_recording(() => {
    spare = start_command("play talk")
    press_each(spare, "xq")
    expect played(spare) == "Connected\nSite: bl"
    press_each(spare, "abcde")
    pass(1m)
    expect played(spare) == "Connected\nSite: blog"
    press_each(spare, "\r")
    expect played(spare).ends_with("sending blog\nUploaded\nPublish? ")
    spare.type_text("é\u{1b}[A\u{1b}[1;1R{switch_key}")
    pass(1s)
    expect played(spare).ends_with("Publish? ye")
    spare.close_input()
    expect spare.wait_for_exit(1s) == 0 and played(spare) == deployed + recording_closing
    expect run_command("play talk").stdout.ends_with(deployed + recording_closing)
  })
}

test "a show switches to the recording at once, at the first section that wasn't completed" {
  (live, place, rest) = each(
    ("", "from the start", deployed),
    ("Connected\nSi", `after "Connected"`, deployed.trim_prefix("Connected\n")),
    ("Uploaded\n", `after "Uploaded"`, "Publish? yes\npublishing\nDeployed\n"),
    (straight_through, `after "Deployed"`, ""),
  )

  has_crashed = each(true, false)
  with_recording(() => {
    change_demo(Talk { ..lone, live: "changed" })
    script("changed", [:stdout(live), :sleep(if has_crashed { 0s } else { 1h })], 1)
    spare = start_command("show talk")
    pass(1m)
    expect speaker_log().count("OFFER") == 1 and spare.stdout() == live
    spare.type_text(switch_key)
    pass(50ms)
    expect spare.stdout().starts_with(live + recording_notice(place))
    spare.close_input()
    expect spare.wait_for_exit(5s) == 0
    expect spare.stdout() == live + recording_notice(place) + rest + recording_closing
  })
}

test "a show that goes well has none of the recording" {
  with_recording(() => {
    spare = start_show(deploy("shop"))
    press_each(spare, "shop\ryes\r")
    expect spare.wait_for_exit(5s) == 0 and spare.stdout() == deployed.replace("blog", "shop")
  })
}

test "the live command is stopped and its errors are logged while the recording plays" {
  with_recording(() => {
    steps: List<ScriptStep> = [:sleep(1s), :stdout("late\n"), :stderr("oops\n"), :read_to_end]
    Exec.register("sh", Script { steps, ignores_signals: true }, ["live"])
    spare = start_command("show talk")
    press_each(spare, "{switch_key}xxxxxxxxxxxxxxx")
    expect speaker_log().contains("live: oops") and Exec.signals.has(:kill)
    spare.type_text(quit_key)
    expect spare.wait_for_exit(5s) == 1 and Exec.stdin_of(1) == ""
    expect played(spare) == "Connected\nSite: blog" + recording_closing
  })
}

test "I don't give an answer twice" {
  with_recording(() => {
    spare =
      start_show([ScriptStep.stdout("Connected\nSite: ")].list() + echoed("shop") + [:sleep(1h)])
    press_each(spare, "shop\r{switch_key}")
    pass(3s)
    expect played(spare) == "Site: blog\nsending blog\nUploaded\nPublish? "
    spare.type_text("\r")
    expect spare.wait_for_exit(1s) == 0
    expect played(spare).ends_with("Publish? yes\npublishing\nDeployed\n" + recording_closing)
  })
}

test "extra answers don't carry into a later section, and those after a Ctrl-C don't count" {
  (keys, question) = each(("\r\r\r", "Publish? "), ("{ctrl_c}\r\r\r", "Site: "), ("shop", "Site: "))
  with_recording(() => {
    spare = start_show([:stdout("Connected\n"), :sleep(each(0s, 1h))], live_code: 1)
    press_each(spare, keys + switch_key)
    pass(1m)
    expect played(spare).ends_with(question)
  })
}

test "an answer after a Ctrl-C doesn't count just because the command's last line ends as it dies" {
  with_recording(() => {
    spare = start_show([:stdout("Connected"), :read_until(ctrl_c)], live_code: 130)
    press_each(spare, "{ctrl_c}\r{switch_key}")
    pass(1m)
    expect played(spare) == "Site: "
  })
}

table Move  | keys: Str   | output: Str {
  letter    | "x"         | ""
  enter     | "\r"        | ""
  ctrl_c    | "\u{3}"     | ""
  ctrl_d    | "\u{4}"     | ""
  reply     | "\u{1b}[0n" | ""
  text      | ""          | "."
  new_line  | ""          | ".\n"
  milestone | ""          | "\nStep\n"
}

type Moves = List<Move> where it.size <= 8

// Starts this command with a live one that makes these moves, two seconds apart, and then `ending`.
fn make_moves(command: Str, moves: [Move], ending: ScriptStep) -> HostProcess {
  steps = moves.flat_map(move => [ScriptStep.stdout(move.output), :sleep(2s)].list())
  script("live", steps + [ending])
  spare = start_command(command)
  for move in moves {
    pass(1s)
    spare.type_text(move.keys)
    pass(1s)
  }

  spare
}

fn is_typing(move: Move) -> Bool { move is :letter | :enter | :ctrl_c | :ctrl_d }

fn is_answer(moves: [Move], at: Int, reads_keys: Bool) -> Bool {
  if moves[at] is not :letter { return is_typing(moves[at]) }
  next = moves[at + 1..].first_where(move => is_typing(move) or move.output.has('\n'))
  reads_keys and next is some(:new_line | :milestone)
}

fn output_of_moves(moves: [Move]) -> Text { moves.map(move => move.output).join("") }

test "a recording goes on to the first answer that I haven't given, and then whatever I type" (
  first: Moves,
  second: Moves,
  on_stage: Moves,
  afterward: Moves,
  reads_keys: Bool,
) {
  take_moves = first + [Move.milestone] + second + [Move.milestone]
  sections = take_moves.count(move => move is :milestone)
  reached = min(on_stage.count(move => move is :milestone), sections)
  var start = 0
  for _ in 0..reached {
    start += (take_moves[start..].find(:milestone) else panic("counted")) + 1
  }

  rest = take_moves[start..]

  // It stops at the first key that's in a later section, or past the answers that I've given.
  recent = on_stage[on_stage.find_last_where(move => move is :milestone) else 0..]
  kept = recent[..recent.find(:ctrl_c) else recent.size]
  var given = 0, stop = rest.size
  for at in 0..kept.size {
    if is_answer(kept, at, reads_keys) { given += 1 }
  }

  for at, move in rest {
    if move is :milestone { given = 0 }
    if is_typing(move) and given == 0 {
      stop = at
      break
    }

    if is_answer(rest, at, reads_keys) { given -= 1 }
  }

  with_demo(Talk { ..lone, milestones: List.filled(sections, "Step") }, () => {
    var modes = exec.TerminalModes {}
    modes.set([:echo, :icanon], not reads_keys)
    Exec.terminal = modes
    expect make_moves("record talk", take_moves, :sleep(0s)).wait_for_exit(5s) == 0
    spare = make_moves("show talk", on_stage, :sleep(1h))
    spare.type_text(switch_key)
    pass(1m)
    expect played(spare).trim_suffix(recording_closing) == output_of_moves(rest[..stop])
    for move in afterward { press_each(spare, move.keys) }
    spare.close_input()
    expect spare.wait_for_exit(1m) == 0
      and played(spare) == output_of_moves(rest) + recording_closing
  })
}
