import extra/tui
import ./line { max_line_bytes }

fn reached_after(milestones: [Milestone], output: Str) -> Size {
  var tracker = Tracker.new(milestones)
  _ = tracker.push(output)
  tracker.reached
}

test "a milestone is a whole line" {
  expect reached_after(["Ready"], "  Ready \r\n") == 1
  expect reached_after(["Ready"], each("Not Ready\n", "Ready?\n", "Ready", "\n")) == 0
}

test "a line is matched as the audience reads it" {
  output = each("\u{1b}[32mReady\u{1b}[0m\n", "99%\r\u{1b}[KReady\n", "é\u{8} \u{8}Ready\u{7}\n")
  expect reached_after(["Ready"], output) == 1
}

table Move    | output: Str {
  none_at_all | ""
  to_start    | "\r"
  first       | "\u{1b}[G"
  third       | "\u{1b}[3G"
  left        | "\u{1b}[D"
  far_left    | "\u{1b}[1000D"
  right       | "\u{1b}[2C"
  home        | "\u{1b}[H"
  place       | "\u{1b}[1;4f"
  wipe        | "\u{1b}[2K"
  wipe_left   | "\u{1b}[1K"
  clear       | "\u{1b}[2J"
  reset       | "\u{1b}c"
  spin        | "\u{1b}[sspin\u{1b}[u"
  status_line | "\u{1b}7\u{1b}[2;1H\u{1b}[Kstatus\u{1b}8"
}

type Redraws = List<(Move, Move)> where it.size <= 6

test "a line that's erased and redrawn reads as it does on a terminal" (redraws: Redraws) {
  var output = "début"
  for at, (first, second) in redraws { output += "{first.output}{second.output}\u{1b}[Ké{at}" }
  var pane = tui.Pane.new(80, 2, 0)
  _ = pane.push(output)
  seen = pane.frame(0).text().cut('\n').0
  expect reached_after([seen], "{output}\r\n") == 1
}

test "a star stands for any text" {
  expect matches("Sent * files in *s", "Sent 12 files in 0.4s")
  expect matches("*done*", "done") and matches("a**b", "ab")
  expect not matches("ab*ba", "aba") and not matches("*a*b*", "ba")
}

// A slow model, which tries each length for each star.
fn fits(pattern: [u8], line: [u8]) -> Bool {
  first = pattern.first() else return line.is_empty()
  if first != '*' {
    return line.first() == first and fits(pattern[1..], line[1..])
  }

  fits(pattern[1..], line) or (not line.is_empty() and fits(pattern, line[1..]))
}

fn words_of(letters: Str, max_size: Int) -> List<Text> {
  var words: List<Text> = [""]
  if max_size == 0 { return words }
  for rest in words_of(letters, max_size - 1) {
    for letter in letters.chars { words.push("{letter}{rest}") }
  }

  words
}

test "every short pattern matches the lines that a slow model says" {
  lines = words_of("ab", 5)
  for pattern in words_of("ab*", 5) {
    for line in lines { expect matches(pattern, line) == fits(pattern, line) }
  }
}

test "milestones that read the same are reached one at a time" {
  expect reached_after(["ok", "ok", "ok"], "ok\nok\n") == 2
}

test "a later milestone counts for those before it, and an earlier one changes nothing" {
  expect reached_after(["A", "B", "C"], "B\nA\nB\n") == 2
}

test "the last line counts without a line feed, once the output ends" {
  var tracker = Tracker.new(["Done"])
  _ = tracker.push("Done")
  tracker.end_line()
  expect tracker.has_reached_all()
}

// Types at a terminal whose echo is on.
fn Tracker.send(edit self, keys: [u8], answered: Question? = none) {
  @hear_typing(keys, answered)
  @await_echo(keys, TerminalModes {})
}

test "the echo of typing doesn't hide a milestone, and other text still does" {
  var tracker = Tracker.new(["A", "B", "C"])
  tracker.send("yx\u{7f}es\u{1b}[D")
  _ = tracker.push("yx\u{8} \u{8}eA\r\ns^[[DB\r\nnot C\r\n")
  expect tracker.reached == 2
  tracker.hear_typing("\r")
  _ = tracker.push("yesC\r\n")
  expect tracker.reached == 2
}

type Pair { live: Tracker, stand_in: Tracker }

fn Pair.new(first: Str = "A") -> Pair {
  Pair { live: Tracker.new([first, "B"]), stand_in: Tracker.new([first, "B"]) }
}

fn Pair.answer(edit self, live_output: Str, keys: Str = "blog\r") {
  _ = @live.push(live_output)
  question = @live.question()
  @live.send(keys, question)
  @stand_in.send(keys, question)
}

fn Pair.stand_in_reaches(edit self, output: Str) -> Size {
  _ = @stand_in.push(output)
  @stand_in.reached
}

fn reached_late(live_output: Str, before_answer: Str, after_answer: Str) -> Size {
  var pair = Pair.new()
  _ = pair.stand_in_reaches(before_answer)
  pair.answer(live_output)
  pair.stand_in_reaches("blog\r\n{after_answer}")
}

test "a late question has to be in the same words, apart from colors and surrounding spaces" {
  expect reached_late("Site: ", "", each("Site: A\n", " \u{1b}[1mSite:\u{1b}[mA\n")) == 1
  expect reached_late("Site: ", "", each("Name: A\n", "My Site: A\n", "ite: A\n", "Site: blog A\n"))
    == 0
}

test "an answer that's typed before the live command asks has no question" {
  expect reached_late("", "", "Site: A\n") == 0
}

test "a question that's answered once is asked once" {
  expect reached_late("Site: ", "Site: ", "Site: A\n") == 0
  expect reached_late("Site: ", "", each("Site: Site: A\n", "Site: ok\nSite: A\n")) == 0
  expect reached_late("Site: ", "", "Site: A\nSite: B\n") == 1
}

test "an answer that ends in a milestone's words is no milestone, however its keys arrive" {
  answer = each("A", "Not A")
  split = each(0..=answer.size)
  var pair = Pair.new()
  _ = pair.live.push("Title: ")
  pair.live.hear_typing(answer.bytes[..split])
  pair.answer(answer[..split], "{answer[split..]}\r")
  _ = pair.live.push("{answer[split..]}\r\n")
  expect pair.live.reached == 0
}

test "an earlier line that starts like the question isn't taken for it" {
  expect reached_late("A\nSite: ", "", "Site: none\nA\nSite: B\n") == 2
  expect reached_late("Site: old\nSite: ", "", "Site: canned\nSite: A\nSite: B\n") == 1
}

test "a line that the live command printed as no milestone isn't one behind a later question" {
  expect reached_late("$ A\n$ ", "", "$ A\n") == 0
  expect reached_late("$ A\n$ ", "", "$ A\n$ A\n") == 1
  expect reached_late("$ A\n$ ", "$ A\n", "$ A\n") == 1
  expect reached_late("$ B\nA\n$ ", "", "$ B\nA\n") == 1
  expect reached_late("$ B\nA\n$ ", "", "A\n$ B\n") == 2
}

test "prompts that read the same are each asked once, whatever comes between them" {
  var pair = Pair.new()
  for output in ["$ ", "\r\nok\n$ B\n$ ", "\r\nok\nno $ B\n$ B\n$ "] { pair.answer(output, "\r") }
  expect pair.stand_in_reaches("\r\n\r\n\r\n$ ok\n$ B\n$ ok\nno $ B\n$ B\n") == 0
  expect pair.stand_in_reaches("$ A\n$ B\n") == 1
}

test "a question that comes amid the answer to one on a line of its own is asked once" {
  var pair = Pair.new()
  pair.answer("Site: ")
  for (key, output) in [("x", "blog\r\nxSite: "), ("\r", "\r\nok\nSite: A\n")] {
    pair.stand_in.send(key)
    expect pair.stand_in_reaches(output) == 0
  }
}

test "a question may come in another section, or be broken by the answer's echo" {
  expect reached_late("A\nSite: ", "", "Site: A\n") == 1
  expect reached_late("Site: ", "", "A\nSite: B\n") == 2
  expect reached_late("Loading... Site: ", "Loading... ", "Site: A\n") == 1
}

test "a plain question isn't joined to the line after its answer" {
  (shown, reached) = each(("Upload now? [Y/n] ", 0), ("Upload to: ", 0), ("Upload begun... ", 1))
  var tracker = Tracker.new(["Upload * files"])
  _ = tracker.push(shown)
  tracker.send("y\r", tracker.question())
  _ = tracker.push("y\r\n3 files\r\n")
  expect tracker.reached == reached
}

test "an answer is part of a milestone only if that spells out its question" {
  (milestone, reached) =
    each(("Site: blog", 1), ("Site: *", 1), ("S*: *", 1), ("* blog", 0), ("S* blog", 0))
  var tracker = Tracker.new([milestone])
  _ = tracker.push("Site: ")
  tracker.send("blog\r", tracker.question())
  _ = tracker.push("blog\r\n")
  expect tracker.reached == reached
}

// Returns what a late stand-in prints after its first milestone.
fn after_late(milestone: Str, live_output: Str, keys: Str, output: Str) -> Text {
  var pair = Pair.new(milestone)
  pair.answer(live_output, keys)
  _ = pair.stand_in.push(keys.replace("\r", "\r\n"))
  later = pair.stand_in.push(output).filter(piece => piece.section > 0)
  later.flat_map(piece => piece.bytes).utf8_lossy()
}

test "a late question is only a milestone with the answer that it spells out" {
  expect after_late("Site: blog", "Site: ", "blog\r", "Site: ok\n") == "ok\n"
  expect after_late("Site: blog", "Site: ", each("shop\r", "my blog\r"), "Site: ok\n") == ""
  expect after_late("* blog", "Site: ", "blog\r", "Site: ok\n") == ""
  expect after_late("Site: blog", "Site: ", "blog\r", "My Site: ok\n") == ""
}

test "a late question that one key answers is a milestone when its line ends" {
  expect after_late(each("Go? y", "Go? *"), "Go? ", "y", "Go? \nok\n") == "ok\n"
}

test "a line that the live command printed first isn't taken for a milestone's late question" {
  line = each("Site: old\n", "Site:\n")
  expect after_late("Site: blog", "{line}Site: ", "blog\r", "{line}Site: ok\n") == "ok\n"
}

test "the milestone after a late question counts even if it reads like the answer" {
  expect after_late("Site: *", "Site: ", "B\r", "Site: B\n") == "B\n"
}

test "a milestone's question counts if the answer's echo comes in the middle of it" {
  (early, late) = each(("bl", "og\r"), ("blog\r", ""))
  var pair = Pair.new("Site: blog")
  _ = pair.live.push("Site: ")
  _ = pair.stand_in.push("Si")
  question = pair.live.question()
  for (keys, output) in [(early, "te: "), (late, "ok")] {
    pair.stand_in.send(keys, if keys.has('\r') { question } else { none })
    for piece in [keys.replace("\r", "\r\n"), output] { _ = pair.stand_in.push(piece) }
  }

  expect pair.stand_in.reached == 1
}

test "after a Ctrl-C, a new answer or the command's own text still makes a milestone" {
  (keys, output) = each(("shop\r", "shop\r\n"), ("", "\rSite: none\r\n"), ("", " none\r\n"))
  var tracker = Tracker.new(["Site: *"])
  _ = tracker.push("Site: ")
  tracker.send("\u{3}")
  _ = tracker.push("^C")
  tracker.send(keys)
  _ = tracker.push(output)
  expect tracker.reached == 1
}

test "the echo of a Ctrl-C makes no milestone of a line that was still on its way" {
  var tracker = Tracker.new(["Site: *"])
  tracker.send("\u{3}")
  for output in [each("Site: ", "ok\r\nSite: "), "^C"] { _ = tracker.push(output) }
  tracker.end_line()
  expect tracker.reached == 0
}

test "a line that Enter cuts short passes over no milestone" {
  var tracker = Tracker.new(["Built", "Deploy *"])
  _ = tracker.push("Deploy pending")
  tracker.send("\r", tracker.question())
  _ = tracker.push("\r\n\r\u{1b}[KBuilt\r\n")
  expect tracker.reached == 1 and tracker.skips.is_empty()
}

test "a milestone counts after any unfinished line that Enter may have answered" {
  shown = each("Press Enter", "Un")
  var tracker = Tracker.new(["Done"])
  _ = tracker.push(shown)
  tracker.send("\r", tracker.question())
  _ = tracker.push("\r\n")
  (keys, echo) = each(("", ""), (" x\u{17}y", " x\u{8} \u{8}y"), ("x\u{11}y", "xy"))
  tracker.send(keys)
  _ = tracker.push("{echo}Done\r\n")
  expect tracker.reached == 1
}

test "typing that has been erased isn't discounted from the command's own line" {
  var tracker = Tracker.new(["0 failed"])
  tracker.send("1" + each("\u{7f}", "\u{15}", "\u{17}"))
  _ = tracker.push("1\u{8} \u{8}10 failed\r\n")
  expect tracker.reached == 0
}

test "a question that erasing has garbled isn't asked again" {
  var tracker = Tracker.new(["A"])
  for (keys, output) in [("x", "xSite:"), ("\u{15}", "\u{8} \u{8}")] {
    tracker.send(keys)
    _ = tracker.push(output)
  }

  tracker.send("\r", tracker.question())
  _ = tracker.push("\r\nSite: A\r\n")
  expect tracker.reached == 0
}

test "a command's own text isn't read past because the same is typed after it" {
  var tracker = Tracker.new(["0 failed"])
  _ = tracker.push("1")
  tracker.send("1")
  _ = tracker.push("10 failed\r\n")
  expect tracker.reached == 0
}

test "not even a lone star matches a line that's only echo" {
  (keys, echo) = each(("\r", "\r\n"), ("x\r", "x\r\n"), ("x\u{7f}\r", "x\u{8} \u{8}\r\n"))
  var tracker = Tracker.new(["*"])
  tracker.send(keys + "y")
  _ = tracker.push(echo + "y")
  tracker.end_line()
  expect tracker.reached == 0
}

test "a milestone counts if it's drawn over the echo, or was on its way as the keys were sent" {
  var tracker = Tracker.new(["Built *"])
  tracker.send("Bye")
  for piece in each(["Bye", "\rBuilt it\r\n"], ["Built itBye", "\r\n"], ["Built it\r\n", "Bye"]) {
    _ = tracker.push(piece)
  }

  expect tracker.reached == 1
}

test "a milestone that a hidden answer breaks into counts once" {
  (start, end) = each(("Built", ""), ("Bui", "lt"))
  var tracker = Tracker.new(["Built", "Built"])
  tracker.hear_typing("secret\r")
  _ = tracker.push(start)
  tracker.await_echo("secret", terminal: none)
  tracker.await_echo("\r", TerminalModes {})
  _ = tracker.push("\r\n{end}\r\n")
  expect tracker.reached == 1
}

test "as many questions as are kept may share a line" {
  extra = each(0, 1)
  var pair = Pair.new()
  for _ in 0..1000 + extra { pair.answer("\r\n> ", "\r") }
  expect pair.stand_in_reaches("> ".repeat(1000 + extra) + "A\n") == 1 - extra
}

test "a question that's drawn again at each key is still one question" {
  var pair = Pair.new()
  for (output, key) in [("Site: ", "A"), ("\rSite: A", "x"), ("\rSite: Ax", "\r")] {
    pair.answer(output, key)
  }

  expect pair.stand_in_reaches("Ax\r\nSite: A\r\nSite: AB\r\n") == 1
}

table Drawing | output: Str {
  star        | "*"
  back        | "\u{8}\u{8}\u{8}"
  to_start    | "\r"
  right       | "\u{1b}[10C"
  elsewhere   | "\u{1b}[12;1H"
  erase       | "\u{1b}[2K"
}

test "a password prompt is one until it's answered, whatever is drawn over it" (
  drawings: List<Drawing>,
) {
  var tracker = Tracker.new(["A"])
  _ = tracker.push(each("Password: ", "Your PASS\u{1b}[1mPHRASE"))
  for drawing in drawings {
    tracker.hear_typing("s")
    _ = tracker.push(drawing.output)
    expect tracker.mentions_password()
  }

  if each(true, false) { tracker.hear_typing("\r") } else { _ = tracker.push("\n") }
  _ = tracker.push("\rName: ")
  expect not tracker.mentions_password()
}

test "a huge line is no milestone, and the next line can be" {
  expect reached_after(["x*", "x*"], "x".repeat(max_line_bytes + 1) + "\nx\n") == 1
}

table Printed | text: Str        | milestone: Size {
  first       | "A\r\n"          | 1
  second      | "\u{1b}[1mB\r\n" | 2
  third       | "C\n"            | 3
  other       | "A B\r\n"        | 0
}

test "every byte gets its section, however the output is split" (lines: List<Printed>, split: u8) {
  var output = List<u8>(), expected = List<(Size, u8)>(), section: Size = 0
  for line in lines {
    output.extend(line.text)
    for byte in line.text.bytes { expected.push((section, byte)) }
    section = max(section, line.milestone)
  }

  var tracker = Tracker.new(["A", "B", "C"]), labeled = List<(Size, u8)>()
  for chunk in output.chunks(Int(split) % 16 + 1) {
    for piece in tracker.push(chunk) {
      for byte in piece.bytes { labeled.push((piece.section, byte)) }
    }
  }

  expect labeled == expected and tracker.reached == section
}
