// Returns the text, with each sequence in angle brackets.
fn tokens(output: Str) -> Text {
  var parser = Parser.new(), seen = List<u8>()
  for byte in output.bytes {
    match parser.push(byte) {
      :text => seen.push(byte)
      :hidden => {}
      :sequence(bytes) => seen.extend(concat(["<", bytes, ">"]))
    }
  }

  seen.utf8_lossy()
}

fn ends_at_boundary(output: [u8]) -> Bool {
  var parser = Parser.new()
  for byte in output { _ = parser.push(byte) }
  parser.is_at_boundary()
}

test "sequences are told from text" {
  expect tokens("\u{1b}[1;32mcafé\u{1b}[m") == "<[1;32m>café<[m>"
  expect tokens("\u{1b}(Ba\u{1b}7b") == "<(B>a<7>b"
}

test "a string is hidden, up to its end or its line's" {
  expect tokens("\u{1b}]0;title\u{7}a") == "a"
  expect tokens("\u{1b}]0;title\u{1b}\\a") == "<\\>a"
  expect tokens("\u{1b}]0;title\na") == "\na"
}

test "a sequence that never ends doesn't hide everything" {
  expect tokens("\u{1b}[" + "1".repeat(300)).ends_with(">" + "1".repeat(45))
}

test "the middle of a character or a sequence isn't a boundary" {
  expect ends_at_boundary("a€\u{1b}[m")
  expect not ends_at_boundary("€".bytes[..2])
  expect not ends_at_boundary("\u{1b}[3")
}
