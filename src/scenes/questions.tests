// A stand-in reaches its milestones however early or late it asks its questions.
import exec { ScriptStep }
import server/scenarios
import ../main {
  Talk, closing, notice, pass, press_each, rehearsed, speaker_log, start_show, switch_key,
  type_in_turn, with_demo,
}

with scenarios

test "a question can be answered after the live command has crashed or been switched from" {
  has_crashed = each(true, false)
  with_demo(rehearsed, () => {
    live: List<ScriptStep> = [:stdout("A\nSite: "), :sleep(if has_crashed { 0s } else { 1h })]
    spare = start_show(live, [:stdout("A\n"), :read_until("\r"), :stdout("x\r\nSite: B\n")], 1)
    type_in_turn(spare, if has_crashed { ["x\r", switch_key] } else { [switch_key, "x\r"] })
    expect spare.wait_for_exit(5s) == 0 and spare.stdout().ends_with("Site: B\n" + closing)
  })
}

test "after the switch, a milestone counts straight after the stand-in's own password" {
  with_demo(rehearsed, () => {
    spare = start_show([:sleep(1h)], [:stdout("A\nPassword: "), :read_until("\r"), :stdout("B\n")])
    type_in_turn(spare, [switch_key, "hunter2\r"])
    expect spare.wait_for_exit(5s) == 0
  })
}

type Echo = all | enter | nothing

table Question | words: Str                 | answer: Str | echo: Echo {
  plain        | "Site: "                   | "blog"      | :all
  colored      | "\u{1b}[1mGo on?\u{1b}[m " | ""          | :all
  password     | "Password: "               | "hunter2"   | :nothing
  muffled      | "Password: "               | "hunter2"   | :enter
  misleading   | "Title:"                   | "End"       | :all
  shell        | "$ "                       | "ls"        | :all
  own_line     | "Your name?\r\n"           | "Ada"       | :all
  own_line_pin | "Your PIN?\r\n"            | "12"        | :nothing
  menu         | "Pick one:\r\n$ "          | "2"         | :all
}

// What a command prints once it has its answer. Only the first of these is a milestone.
type Reply = milestone | nothing | other_line | longer_line | question_again | decoy
data Round { question: Question, reply: Reply, is_numbered: Bool = false }
type Rounds = List<Round> where it.size <= 5

// A command writes this text only once it has read so many answers.
data Write { answers: Size, text: Text, is_milestone: Bool = false }

fn dialogue(rounds: [Round]) -> List<Write> {
  var writes: List<Write> = [Write { answers: 0, text: "Start\r\n", is_milestone: true }]
  for at, round in rounds {
    words = (if round.is_numbered { "{at}. " } else { "" }) + round.question.words
    next = rounds[at..].find_where(later => later.reply is :milestone)
    due = if next is some(ahead) { "Step {at + ahead}" } else { "End" }
    text = match round.reply {
      :milestone => "Step {at}\r\n"
      :nothing => ""
      :other_line => "working\r\n"
      :longer_line => "Not End\r\n"
      :question_again => "working\r\n{words.trim_suffix("\r\n")}End\r\n"
      :decoy => "working\r\n{words.trim_suffix("\r\n")}{due}\r\n"
    }

    writes.push(Write { answers: at, text: words })
    writes.push(Write { answers: at + 1, text, is_milestone: round.reply is :milestone })
  }

  writes
}

// Plays a command and its terminal, which echoes each key at once. The command only gets through
// `pace[n]` writes before the nth key, and catches up after the last.
fn play(writes: [Write], rounds: [Round], pace: [Size]) -> List<ScriptStep> {
  var steps = List<ScriptStep>(), written = 0, pressed = 0
  for answers, round in rounds {
    for key in "{round.question.answer}\r".char_list() {
      steps.push(:sleep(100ms))
      for write in writes[written..].first_items(pace[pressed % pace.size]) {
        if write.answers > answers { break }
        steps.push(:stdout(write.text))
        written += 1
      }

      pressed += 1
      steps.push(:read_until("{key}"))
      if key == '\r' and round.question.echo is not :nothing { steps.push(:stdout("\r\n")) }
      if key != '\r' and round.question.echo is :all { steps.push(:stdout("{key}")) }
    }
  }

  steps + writes[written..].map(write => ScriptStep.stdout(write.text))
}

type Pace = Int where 0 <= it <= 2

test "a stand-in takes over at the matching place, however early or late it asks" (
  rounds: Rounds,
  drawn_pace: [Pace; 16],
) {
  pace = each([Size(0)].list(), drawn_pace.map(writes => Size(writes)))
  writes = dialogue(rounds)
  reached = writes.filter(write => write.is_milestone).map(write => "{write.text.trim()}")
  place = reached[reached.size - 1]
  offline = play(writes, rounds, pace) + [:stdout("End\r\n")]
  output = offline.map(step => if step is :stdout(text) { "{text}" } else { "" }).join("")
  with_demo(Talk { ..rehearsed, milestones: reached + ["End"] }, () => {
    spare = start_show(play(writes, rounds, [writes.size]) + [:sleep(1h)], offline)
    typed = rounds.map(round => "{round.question.answer}\r").join("") + switch_key
    type_in_turn(spare, typed.char_list().map(key => "{key}"))
    expect spare.wait_for_exit(2m) == 0
    expect spare.stdout().cut_text(notice("after \"{place}\"")).1
      == (output + closing).split_text("{place}\r\n").last()
    expect speaker_log().count("stand-in reached") == reached.size + 1
  })
}

// A question, its answer, and the line that they make on the live command's screen.
table Spelled | question: Question | starred: Str | exact: Str {
  site        | :plain             | "Site: *"    | "Site: blog"
  go_on       | :colored           | "Go on?*"    | "Go on?"
  title       | :misleading        | "Title:*"    | "Title:End"
  shell       | :shell             | "$ *"        | "$ ls"
  menu        | :menu              | "$ *"        | "$ 2"
}

table Sequel | text: Str {
  nothing    | ""
  milestone  | "Step\r\n"
  other_line | "building\r\n"
  indented   | "  working\r\n"
  colored    | "\u{1b}[1mworking\u{1b}[m\r\n"
}

type SpelledRounds = List<(Spelled, Sequel)> where 1 <= it.size <= 5

// Returns how many steps there are up to and including this occurrence of one, counting from 1.
fn steps_through(steps: [ScriptStep], step: ScriptStep, occurrence: Int) -> Int {
  var end = 0
  for _ in 0..occurrence {
    end += (steps[end..].find(step) else panic("it's played")) + 1
  }

  end
}

test "a milestone that spells out its question is reached once that's both asked and answered" (
  spelled_rounds: SpelledRounds,
  is_exact: Bool,
  drawn_pace: [Pace; 16],
) {
  pace = each([Size(0)].list(), drawn_pace.map(writes => Size(writes)))
  var writes = List<Write>(), milestones = List<Text>()
  for at, (spelled, sequel) in spelled_rounds {
    writes += [
      Write { answers: at, text: spelled.question.words },
      Write { answers: at + 1, text: sequel.text },
    ]
    milestones.push(if is_exact { spelled.exact } else { spelled.starred })
    if sequel is :milestone { milestones.push("Step") }
  }

  rounds =
    spelled_rounds.map(((spelled, _)) => Round { question: spelled.question, reply: :nothing })
  offline = play(writes, rounds, pace)
  (last, ending) = spelled_rounds[rounds.size - 1]
  place = if ending is :milestone {
    offline.size
  } else {
    max(
      steps_through(
        offline,
        :stdout(last.question.words),
        rounds.count(round => round.question == last.question),
      ),
      steps_through(offline, :read_until("\r"), rounds.size) + 1,
    )
  }

  with_demo(Talk { ..rehearsed, milestones: milestones + ["End"] }, () => {
    Exec.terminal = exec.TerminalModes {}
    spare = start_show(play(writes, rounds, [writes.size]) + [:sleep(1h)], offline + [:sleep(1h)])
    press_each(spare, rounds.map(round => "{round.question.answer}\r").join("") + switch_key)
    pass(10s)
    expect spare.stdout().cut_text(notice("after \"{milestones[milestones.size - 1]}\"")).1
      == offline[place..].map(step => if step is :stdout(text) { "{text}" } else { "" }).join("")
    expect speaker_log().count("stand-in reached") == milestones.size
  })
}
