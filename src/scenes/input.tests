// What each command gets of the typing, the end of the input and the terminal's replies.
import exec { ScriptStep }
import server/scenarios { run_command }
import ../main {
  pass, rehearsed, script, start_show, switch_key, type_in_turn, unrehearsed, with_demo,
}

with scenarios

test "both commands get what's typed, and then the end of the input" {
  with_demo(unrehearsed, () => {
    script("live", [:read_until("Ada\n"), :stdout("A\nB\n"), :sleep(1s)])
    script("offline", [:sleep(1m), :read_until("yes\u{4}\u{4}"), :stdout("A\nB\n")])
    expect run_command("rehearse talk", input: "A\u{14}da\nyes").exit_code == 0
    expect Exec.stdin_of(each(0, 1)) == "Ada\nyes\u{4}\u{4}"
  })
}

test "the terminal's reply to the live command isn't part of the stand-in's answer" {
  with_demo(rehearsed, () => {
    spare = start_show([:stdout("\u{1b}[6nSite: "), :sleep(1h)], [:stdout("Site: "), :read_to_end])
    type_in_turn(spare, ["\u{1b}[1;1R", "blog\r"])
    pass(1s)
    expect Exec.stdin_of(1) == "blog\r"
  })
}

table Query  | text: Str             | reply: Str {
  cursor     | "\u{1b}[6n"           | "\u{1b}[12;40R"
  status     | "\u{1b}[5n"           | "\u{1b}[0n"
  features   | "\u{1b}[c"            | "\u{1b}[?62;4c"
  features_0 | "\u{1b}[0c"           | "\u{1b}[?62;4c"
  version    | "\u{1b}[>c"           | "\u{1b}[>84;0;0c"
  keyboard   | "\u{1b}[?u"           | "\u{1b}[?0u"
  foreground | "\u{1b}]10;?\u{7}"    | "\u{1b}]10;rgb:ffff/ffff/ffff\u{7}"
  background | "\u{1b}]11;?\u{1b}\\" | "\u{1b}]11;rgb:0000/0000/0000\u{1b}\\"
}

// What the live command asks the terminal, and whether the stand-in does too.
type Queries = List<(Query, Bool)> where it.size <= 5

test "the stand-in gets what's typed, and just the replies that it asks for, early or late" (
  queries: Queries,
  is_late: Bool,
) {
  typed = "x\u{1b}[A"
  var live = List<ScriptStep>(), offline = List<ScriptStep>(), sent = "", expected = ""
  for (query, is_shared) in queries {
    live += [:stdout(query.text), :read_until(typed)]
    offline.push(:sleep(if is_late { 1500ms } else { 0s }))
    if is_shared {
      offline += [:stdout(query.text[..2]), :sleep(1ms), :stdout(query.text[2..])]
      expected += query.reply
    }

    offline.push(:read_until(typed))
    sent += query.reply + typed
    expected += typed
  }

  with_demo(rehearsed, () => {
    spare = start_show(live + [:read_to_end], offline + [:read_to_end])
    for (query, _) in queries {
      for input in [query.reply, typed] {
        pass(1s)
        spare.type_text(input)
      }
    }

    // The switch replays the stand-in's queries, so the terminal replies to them again.
    pass(1s)
    spare.type_text(switch_key)
    pass(1m)
    for (query, is_shared) in queries {
      if is_shared { spare.type_text(query.reply) }
    }

    pass(1s)
    expect Exec.stdin_of(0) == sent and Exec.stdin_of(1) == expected
  })
}
