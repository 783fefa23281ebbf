// What a Ctrl-C holds back from the stand-in, and where a switch goes on from after one.
import exec { ScriptStep }
import server/scenarios { start_command }
import ../main {
  Talk, ctrl_c, notice, pass, press_each, rehearsed, script, speaker_log, start_show, switch_key,
  type_in_turn, unrehearsed, with_demo,
}

with scenarios

type Beat = letter | ctrl_c | live_milestone | stand_in_milestone | live_crash | switch
type Beats = List<Beat> where it.size <= 14

// A key, and how many milestones the live command had reached, if it came before the switch.
data Stroke { key: Text, live_reached: Int? }

// Returns what the stand-in may have had. It stops at a Ctrl-C that either command isn't ready for.
fn allowed(strokes: [Stroke], live: Int, stand_in: Int) -> [Stroke] {
  stop = strokes.find_where(stroke => {
    stroke.key == ctrl_c and stroke.live_reached is some(then) and (live == then or stand_in < then)
  })

  strokes[..(stop else strokes.size)]
}

// Plays a command that prints a milestone at each such beat. The beats are ten seconds apart.
fn play_beats(beats: [Beat], milestone: Beat) -> List<ScriptStep> {
  var steps = List<ScriptStep>()
  for beat in beats {
    if beat == milestone { steps.push(:stdout("\nStep\n")) }
    if beat is :live_crash and milestone is :live_milestone { return steps }
    steps.push(:sleep(10s))
  }

  steps + [:sleep(1h)]
}

test "the stand-in gets every key but those from a Ctrl-C that the live command doesn't get past" (
  beats: Beats,
) {
  with_demo(Talk { ..rehearsed, milestones: List.filled(beats.size + 1, "Step") }, () => {
    spare =
      start_show(play_beats(beats, :live_milestone), play_beats(beats, :stand_in_milestone), 1)
    var strokes = List<Stroke>(), for_live = "", live = 0, stand_in = 0
    var has_crashed = false, has_asked = false, has_switched = false
    for at, beat in beats {
      is_live = not has_crashed and not has_switched
      match beat {
        :letter | :ctrl_c => {
          key: Text = if beat is :ctrl_c { ctrl_c } else { "{at} " }
          spare.type_text(key)
          if is_live { for_live += key }
          strokes.push(Stroke { key, live_reached: if has_switched { none } else { live } })
        }
        :live_milestone => if is_live { live += 1 }
        :stand_in_milestone => stand_in += 1
        :live_crash => has_crashed = true
        :switch => {
          spare.type_text(switch_key)
          has_asked = true
        }
      }

      has_switched = has_asked and stand_in >= live
      if has_switched { strokes.truncate(allowed(strokes, live, stand_in).size) }
      pass(9s)
      expect Exec.stdin_of(0) == for_live
      expect Exec.stdin_of(1) == allowed(strokes, live, stand_in).map(stroke => stroke.key).join("")
      expect spare.stdout().contains("has taken over") == has_switched
      pass(1s)
    }
  })
}

test "keys that come in together are held, dropped and passed on just as if they came apart" {
  with_demo(rehearsed, () => {
    spare = start_show([:sleep(1h)], [:sleep(1h)])
    spare.type_text("a{ctrl_c}b{switch_key}c{ctrl_c}d")
    pass(100ms)
    expect Exec.stdin_of(1) == "ac{ctrl_c}d"
  })
}

test "the stand-in gets the end of the input once, whatever a switch drops" {
  (input, expected) = each(("a\n\u{3}b", "a\n\u{4}"), ("a\u{3}b\n", "a\u{4}\u{4}"))
  with_demo(rehearsed, () => {
    offline: List<ScriptStep> = [:sleep(each(0s, 5s)), :stdout("A\n"), :sleep(1h)]
    spare = start_show([:stdout("A\n"), :sleep(1h)], offline)
    pass(1s)
    spare.type_text(input + switch_key)
    spare.close_input()
    pass(1m)
    expect Exec.stdin_of(1) == expected
  })
}

test "a live command isn't past Ctrl-C just because its last line ends when it dies" {
  (before, after, expected) = each(("A", "^C", ""), ("", "^CA", ctrl_c))
  with_demo(rehearsed, () => {
    live: List<ScriptStep> = [:stdout(before), :read_until(ctrl_c), :stdout(after)]
    spare = start_show(live, [:sleep(1h)], live_code: 130)
    pass(1s)
    spare.type_text(ctrl_c)
    pass(1s)
    expect speaker_log().contains("live reached 1") and Exec.stdin_of(1) == expected
  })
}

// Who shows the keys that are typed at the live command.
type Echoer = terminal | command | redrawing_command
type Reaction = dies | ends_line_and_dies | ignores_it

table HalfLine | text: Str                 | is_milestone: Bool {
  nothing      | ""                        | false
  half_a_word  | "Si"                      | false
  question     | "Site: "                  | false
  colored      | "\u{1b}[1mSite:\u{1b}[m " | false
  enough       | "Site: main"              | true
}

type Letters = Int where 0 <= it <= 8

test "with Ctrl-C at a hang, the place to switch at depends only on what the live command printed" (
  half: HalfLine,
  echoer: Echoer,
  reaction: Reaction,
  letters: Letters,
  is_impatient: Bool,
) {
  answer = "te: blog".first_bytes(letters)
  afterward = if is_impatient { "x{ctrl_c}\r" } else { "" }
  var live: List<ScriptStep> = [:stdout("A\r\n{half.text}")], line = copy half.text
  for key in (answer + ctrl_c + if reaction is :ignores_it { afterward } else { "" }).char_list() {
    if key >= ' ' { line.push_char(key) }
    echo: Text = if key == '\r' {
      "\r\n"
    } else if echoer is :redrawing_command {
      "\r{line}"
    } else {
      "{key}".replace(ctrl_c, "^C")
    }

    live += [:read_until("{key}"), :stdout(echo)]
  }

  match reaction {
    :dies => {}
    :ends_line_and_dies => live += [:stdout("\r\n"), :sleep(50ms)]
    :ignores_it => live.push(:sleep(1h))
  }

  with_demo(Talk { ..rehearsed, milestones: ["A", "Site: *", "B"] }, () => {
    var modes = exec.TerminalModes {}
    modes.set([:echo, :icanon], echoer is :terminal)
    Exec.terminal = modes
    spare = start_show(live, [:stdout("A\r\nSite: main\r\n"), :sleep(1h)], 130)
    press_each(spare, answer + ctrl_c + afterward)
    pass(1s)
    press_each(spare, switch_key)
    place = if half.is_milestone and reaction is not :ignores_it { "Site: *" } else { "A" }
    expect spare.stdout().contains(notice("after \"{place}\""))
    expect Exec.stdin_of(1) == answer
  })
}

test "a question that Ctrl-C kills stays open, even if it reads as a milestone by itself" {
  (question, milestone, delay) = each(
    ("Go on? [y/n] ", "Go on? *", 0s),
    ("Site: ", "Site:*", 5s),
    ("Press Enter", "Press Enter", 0s),
  )

  with_demo(Talk { ..rehearsed, milestones: [milestone, "B"] }, () => {
    Exec.terminal = exec.TerminalModes {}
    live: List<ScriptStep> = [:stdout(question), :read_until(ctrl_c), :stdout("^C")]
    offline: List<ScriptStep> = [
      :sleep(delay),
      :stdout(question),
      :read_until("\r"),
      :stdout("\r\nB\r\n"),
    ]
    spare = start_show(live, offline, 130)
    press_each(spare, ctrl_c + switch_key)
    pass(1m)
    expect spare.stdout().ends_with(notice("from the start") + question)
    spare.type_text("\r")
    expect spare.wait_for_exit(5s) == 0
  })
}

test "an answer that Ctrl-C cut short can be finished before a late stand-in asks" {
  ending = each("^C", "^C\r\n")
  with_demo(Talk { ..rehearsed, milestones: ["Site: blog", "B"] }, () => {
    Exec.terminal = exec.TerminalModes {}
    begun: List<ScriptStep> = [:read_until("bl"), :stdout("bl")]
    live = [ScriptStep.stdout("Site: ")].list() + begun + [:read_until(ctrl_c), :stdout(ending)]
    offline = begun + [:read_until("og\r"), :stdout("og\r\n"), :sleep(1s), :stdout("Site: B\r\n")]
    spare = start_show(live, offline, 130)
    type_in_turn(spare, ["bl", ctrl_c, switch_key, "og\r"])
    expect spare.wait_for_exit(5s) == 0 and speaker_log().count("stand-in reached") == 2
  })
}

test "a question whose answer was dropped can be answered again before a late stand-in asks" {
  with_demo(rehearsed, () => {
    offline: List<ScriptStep> = [:stdout("A\n"), :read_until("\r"), :stdout("x\r\nSite: B\n")]
    live: List<ScriptStep> = [:stdout("A\nSite: "), :read_until("\r"), :stdout("\r\n"), :sleep(1h)]
    spare = start_show(live, offline)
    type_in_turn(spare, [ctrl_c, "\r", switch_key, "x\r"])
    expect spare.wait_for_exit(5s) == 0
  })
}

test "a rehearsal that has failed doesn't wait for a stand-in that's cut off by Ctrl-C" {
  with_demo(unrehearsed, () => {
    script("live", [each(ScriptStep.read_until(ctrl_c), ScriptStep.sleep(500ms))], 130)
    script("offline", [:stdout("B\n"), :sleep(1h)])
    spare = start_command("rehearse talk")
    pass(1s)
    spare.type_text(ctrl_c)
    expect spare.wait_for_exit(5s) == 1 and Exec.stdin_of(1) == ""
  })
}
