table Input    | bytes: Str                  | is_key: Bool {
  letter       | "a"                         | true
  accented     | "é"                         | true
  enter        | "\r"                        | true
  arrow        | "\u{1b}[A"                  | true
  ctrl_arrow   | "\u{1b}[1;5C"               | true
  function_key | "\u{1b}OP"                  | true
  alt          | "\u{1b}b"                   | true
  alt_erase    | "\u{1b}\u{7f}"              | true
  mode_reply   | "\u{1b}[?2026;2$y"          | false
  size_reply   | "\u{1b}[8;24;80t"           | false
  name_reply   | "\u{1b}P>|xterm\u{1b}\\"    | false
  color_reply  | "\u{1b}]4;1;rgb:f/0/0\u{7}" | false
  focus        | "\u{1b}[I"                  | false
}

test "each key is one press, and a reply is none" (inputs: List<Input>) {
  expect split(inputs.map(input => input.bytes).join("")).map(press => press.utf8_lossy())
    == inputs.filter(input => input.is_key).map(input => "{input.bytes}")
}

test "Enter, Ctrl-C and Ctrl-D are never lost in another key" (typed: List<u8>) {
  start = each("", "\u{1b}", "\u{1b}[", "\u{1b}[1", "\u{1b}O", "\u{1b}]", "\u{1b}P")
  ending = each("\r", "\n", "\u{3}", "\u{4}")
  expect split(concat([typed, start, ending])).last() == some(ending.bytes)
}
