fn reached_after(milestones: [Milestone], output: Str) -> Size {
  var tracker = Tracker.new(milestones)
  _ = tracker.push(output)
  tracker.reached
}

test "a milestone is a whole line" {
  expect reached_after(["Ready"], "  Ready \r\n") == 1
  expect reached_after(["Ready"], each("Not Ready\n", "Ready?\n", "Ready", "\n")) == 0
}

test "a line is matched as the audience reads it" {
  output = each("\u{1b}[32mReady\u{1b}[0m\n", "99%\r\u{1b}[KReady\n", "é\u{8} \u{8}Ready\u{7}\n")
  expect reached_after(["Ready"], output) == 1
}

test "a star stands for any text" {
  expect matches("Sent * files in *s", "Sent 12 files in 0.4s")
  expect matches("*done*", "done") and matches("a**b", "ab")
  expect not matches("ab*ba", "aba") and not matches("*a*b*", "ba")
}

test "milestones that read the same are reached one at a time" {
  expect reached_after(["ok", "ok", "ok"], "ok\nok\n") == 2
}

test "a later milestone counts for those before it, and an earlier one changes nothing" {
  expect reached_after(["A", "B", "C"], "B\nA\nB\n") == 2
}

test "the last line counts without a line feed, once the output ends" {
  var tracker = Tracker.new(["Done"])
  _ = tracker.push("Done")
  tracker.end_line()
  expect tracker.has_reached_all()
}

test "the echo of typing doesn't hide a milestone, and other text still does" {
  var tracker = Tracker.new(["A", "B", "C"])
  tracker.hear_typing("yx\u{7f}es\u{1b}[D")
  _ = tracker.push("yx\u{8} \u{8}eA\r\ns^[[DB\r\nnot C\r\n")
  expect tracker.reached == 2
  tracker.hear_typing("\r")
  _ = tracker.push("yesC\r\n")
  expect tracker.reached == 2
}

test "a huge line is no milestone, and the next line can be" {
  expect reached_after(["x*", "x*"], "x".repeat(max_line_bytes + 1) + "\nx\n") == 1
}

table Line | text: Str        | milestone: Size {
  first    | "A\r\n"          | 1
  second   | "\u{1b}[1mB\r\n" | 2
  third    | "C\n"            | 3
  other    | "A B\r\n"        | 0
}

test "every byte gets its section, however the output is split" (lines: List<Line>, split: u8) {
  var output = List<u8>(), expected = List<(Size, u8)>(), section: Size = 0
  for line in lines {
    output.extend(line.text)
    for byte in line.text.bytes { expected.push((section, byte)) }
    section = max(section, line.milestone)
  }

  var tracker = Tracker.new(["A", "B", "C"]), labeled = List<(Size, u8)>()
  for chunk in output.chunks(Int(split) % 16 + 1) {
    for piece in tracker.push(chunk) {
      for byte in piece.bytes { labeled.push((piece.section, byte)) }
    }
  }

  expect labeled == expected and tracker.reached == section
}
