// In an outline, | is a key, ! is one that ends an answer, # is Enter and ~ is a long pause. Any
// other character is output that comes 10ms later, and a line feed ends a section.
fn frames_of(outline: Str) -> List<Frame> {
  var frames = List<Frame>(), section: Size = 0
  for byte in outline.bytes {
    frames.push(match byte {
      '|' => Frame { section, cue: :key }
      '!' => Frame { section, cue: :final_key }
      '#' => Frame { section, cue: :enter }
      '~' => Frame { section, cue: :pause(1m) }
      else => Frame { section, cue: :pause(10ms), output: [byte] }
    })

    if byte == '\n' { section += 1 }
  }

  frames
}

fn Player.due(edit self, now: Duration) -> Text {
  var seen = ""
  while @next(now) is some(output) { seen += output.utf8_lossy() }
  seen
}

// Presses these keys together, and returns what's shown in the next tenth of a second.
fn Player.typed(edit self, keys: Str) -> Text {
  for key in keys.bytes { @press(key) }
  @due(@shown_at) + @due(@shown_at + 100ms)
}

fn waiting(outline: Str) -> Player {
  var player = Player.new(frames_of(outline), 0, 0, 0s)
  _ = player.typed("")
  player
}

test "each key shows a recorded one, and only Enter, Ctrl-C or Ctrl-D gets past one of those" {
  var player = waiting("?|a|b|c#.|d#.")
  expect player.typed("x") == "a" and player.typed("xxxx") == "bc" and player.typed("x") == ""
  ending = each("\r", "\n", "\u{3}", "\u{4}")
  expect player.typed("{ending}x") == "." and player.typed(ending) == "d."
  expect player.is_finished()
}

test "an answer to a command that reads single keys is finished by its last key, or by Enter" {
  var player = waiting("|a!.!.")
  expect player.typed(each("xx", "xxx", "\r", "x\r")) == "a." and not player.is_finished()
}

test "Enter finishes an answer that never was, and the rest keeps its pace" {
  var player = waiting("|a~|b~.")
  expect player.typed("\r") == "ab" and player.typed("\r") == "" and player.due(2s) == "."
}

test "keys are ignored until it waits" {
  var player = waiting("~?|a#")
  expect player.typed("x\r") == "" and player.due(1h) == "?" and player.typed("x") == "a"
}

test "a key isn't lost to a slow echo, and doesn't skip a slow step that was typed ahead of" {
  var slow_echo = waiting("|~a|~b#."), slow_step = waiting("|a~\n?|b#.")
  expect slow_echo.typed("xx") == "a" and slow_echo.typed("\r") == "b."
  expect slow_step.typed("xx\r") == "a" and slow_step.due(1h) == "\n?"
  expect slow_step.typed("\r") == "b."
}

test "what follows an answer keeps its pace, however long it was waited for" {
  var player = waiting("#~a~b")
  if each(true, false) { player.press('\r') } else { player.end_input() }
  expect player.due(1h) == "" and player.due(1h + 1010ms) == "a"
}

test "it plays through one answer for each that was given, but only in its first section" {
  (given, expected) = each((0, ""), (1, "a."), (2, "a.b."), (3, "a.b.c\n"), (9, "a.b.c\n"))
  var player = Player.new(frames_of("#\n|a#.|b!.|c\n|d#."), 1, given, 0s)
  var seen = player.due(0s)
  while player.next_deadline() is some(due) { seen += player.due(due) }
  expect seen == expected and player.is_waiting()
}
