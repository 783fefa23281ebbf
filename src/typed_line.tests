// Returns what's discarded and the answer, with a | between them.
fn typed(view: View, pressed: Str) -> Text {
  var line = TypedLine.new(view)
  for key in pressed.bytes { line.press(key) }
  concat([line.discarded(), "|", line.answer()]).utf8_lossy()
}

test "keys edit the line as they do at a terminal" {
  expect typed(each(View.all), "old\u{15}my site\u{17}blé\u{7f}\u{13}\u{11}og\u{4}") == "|my blog"
}

test "a Ctrl-C throws away what came before it" {
  expect typed(:echoed, "bl\u{3}shop") == "bl^C|shop"
  expect typed(:redrawn, "bl\u{3}shop") == "bl|shop"
}

test "erasing goes back past a Ctrl-C only in the echo" {
  erasing = each("\u{7f}".repeat(5), "\u{17}\u{17}", "\u{15}")
  expect typed(:echoed, "bl\u{3}x{erasing}shop") == "|shop"
  expect typed(:redrawn, "bl\u{3}x{erasing}shop") == "bl|shop"
}
