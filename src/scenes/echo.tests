// Which lines are milestones, when they're redrawn or the echo of typing lands among them.
import exec { ScriptStep }
import server/scenarios
import ../main {
  Talk, canned, notice, pass, rehearsed, speaker_log, start_show, switch_key, type_in_turn,
  with_demo,
}

with scenarios

test "typing ahead doesn't make a question of an unfinished line" {
  with_demo(rehearsed, () => {
    spare = start_show([:stdout("Not "), :read_until("x"), :stdout("xA\n"), :sleep(1h)], canned)
    type_in_turn(spare, ["x", switch_key])
    expect spare.wait_for_exit(5s) == 0 and spare.stdout().contains(notice("from the start"))
  })
}

test "a milestone counts if it's drawn over a spinner, in the way that Node does it" {
  with_demo(rehearsed, () => {
    spare = start_show([:stdout("- working\u{1b}[1G\u{1b}[0KA\n"), :sleep(1h)], canned)
    pass(1s)
    spare.type_text(switch_key)
    expect spare.wait_for_exit(5s) == 0 and spare.stdout().contains(notice(`after "A"`))
  })
}

table Press  | key: Str   | echo: Str {
  one        | "1"        | "1"
  letter     | "é"        | "é"
  arrow      | "\u{1b}[D" | "^[[D"
  enter      | "\r"       | "\r\n"
  typo       | "x\u{7f}"  | "x\u{8} \u{8}"
  start_over | "xy\u{15}" | "xy\u{8} \u{8}\u{8} \u{8}"
}

// One line of a command's own, and what the speaker types ahead of each of its three parts.
data Turn { is_milestone: Bool, presses: [Presses; 3] }
type Presses = List<Press> where it.size <= 3
type Turns = List<Turn> where it.size <= 4

test "typing ahead doesn't change which lines are milestones" (turns: Turns) {
  commands_echo = each(true, false)
  var steps = List<ScriptStep>(), typed = List<Text>(), columns = 0
  for turn in turns {
    for at, part in [if turn.is_milestone { "0 " } else { "10 " }, "fail", "ed\r\n"] {
      for press in turn.presses[at] {
        steps += [:read_until(press.key), :stdout(press.echo)]
        typed.push(press.key)

        // Ctrl-U also rubs out what was typed before.
        if press is :start_over { steps.push(:stdout("\u{8} \u{8}".repeat(columns))) }

        match press {
          :enter | :start_over => columns = 0
          :one | :letter | :arrow => columns += press.echo.char_count()
          :typo => {}
        }
      }

      steps.push(:stdout(part))
    }
  }

  with_demo(Talk { ..rehearsed, milestones: List.filled(4, "0 failed") }, () => {
    if not commands_echo { Exec.terminal = exec.TerminalModes {} }
    spare = start_show(steps, steps)
    type_in_turn(spare, typed)
    pass(1s)
    for label in ["live", "stand-in"] {
      expect speaker_log().count("{label} reached") == turns.count(turn => turn.is_milestone)
    }
  })
}

// A milestone, and two lines of a command's own. Each is written in two parts, either side of a |.
table Shape  | milestone: Str  | matching: Str      | other: Str {
  exact      | "Done"          | "Do|ne"            | "Un|Done"
  open_end   | "Deploy *"      | "Depl|oy finished" | "Depl|oying"
  open_start | "* Done"        | "Copying... |Done" | "Message: |"
  both_ends  | "Deploy * Done" | "Depl|oy is Done"  | "|Done"
}

table Phrase | keys: Str             | echo: Str {
  done       | "Done"                | "Done"
  deploy     | "Deploy "             | "Deploy "
  space      | " "                   | " "
  enter      | "\r"                  | "\r\n"
  pasted     | "Done\rDeploy Done\r" | "Done\r\nDeploy Done\r\n"
  reworded   | " x\u{17}Done"        | " x\u{8} \u{8}Done"
  paused     | "Do\u{13}\u{11}ne"    | "Done"
}

data TypedLine { is_milestone: Bool, phrases: [Phrases; 2] }
type Phrases = List<Phrase> where it.size <= 3
type TypedLines = List<TypedLine> where it.size <= 3

test "only a command's own lines are milestones, whatever its terminal echoes among them" (
  shape: Shape,
  lines: TypedLines,
) {
  var steps = List<ScriptStep>(), typed = List<Text>()
  for line in lines {
    text = if line.is_milestone { shape.matching } else { shape.other }
    for at, part in "{text}\r\n".split('|').list() {
      for phrase in line.phrases[at] {
        steps += [:read_until(phrase.keys), :stdout(phrase.echo)]
        typed.push(phrase.keys)
      }

      steps.push(:stdout(part))
    }
  }

  // Nothing can tell "Un", Enter and "Done" from a prompt, its answer and then the milestone.
  printed = lines.count(line => {
    line.is_milestone or (shape is :exact and line.phrases[1].any(phrase => phrase.keys.has('\r')))
  })

  with_demo(Talk { ..rehearsed, milestones: List.filled(4, shape.milestone) }, () => {
    Exec.terminal = exec.TerminalModes {}
    spare = start_show(steps + [:sleep(1h)], steps + [:sleep(1h)])
    type_in_turn(spare, typed)
    pass(1s)
    for label in ["live", "stand-in"] { expect speaker_log().count("{label} reached") == printed }
  })
}
