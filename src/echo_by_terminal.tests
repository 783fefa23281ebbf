const usual = TerminalModes {}

// Returns the part of this output that's the command's own.
fn TerminalEcho.own_part(edit self, output: [u8]) -> List<u8> {
  var own = List<u8>()
  for at, byte in output {
    if not @read_byte(output[at..]) { own.push(byte) }
  }

  own
}

test "the echo is found behind output that was on its way, even if that starts the same way" {
  earlier = each("", "Deployed\r\n", "Status? ", "Deploy\r\nDe")
  var echo = TerminalEcho.new()
  echo.add_keys("Deploy it\r", usual)
  expect echo.own_part("{earlier}Deploy it\r\nDeploy it\r\n") == "{earlier}Deploy it\r\n"
}

test "the echo may come in pieces, with the command's output between them" {
  whole = "one\r\ntwo\r\n"
  split = each(0..=whole.size)
  own = each("", "got it\r\n")
  var echo = TerminalEcho.new()
  for keys in ["one\r", "two\r"] { echo.add_keys(keys, usual) }
  expect echo.own_part(whole[..split]) + echo.own_part("{own}{whole[split..]}") == own
}

test "an echo that never comes doesn't hide the next" {
  (keys, pieces) = each(("b", ["b", ""]), ("\u{3}", ["^", "C"]))
  var echo = TerminalEcho.new()
  echo.add_keys("\u{1}", usual)
  echo.add_keys(keys, usual)
  for piece in pieces { expect echo.own_part(piece).is_empty() }
  expect echo.own_part("^A") == "^A"
}

test "a key isn't found in the middle of the command's own word" {
  var echo = TerminalEcho.new()
  echo.add_keys("e", usual)
  expect echo.own_part("Deployed\r\ne") == "Deployed\r\n"
}

test "the echo is found after Ctrl-C has discarded some, and Ctrl-S has held up the rest" {
  var echo = TerminalEcho.new()
  for keys in [".", "\u{3}\u{13}", "\n", "\u{11}"] { echo.add_keys(keys, usual) }
  expect echo.own_part("^C\r\n").is_empty()
}
