type Prompt = lines | keys | hidden_line | hidden_keys

fn Recorder.typed(edit self, keys: Str, prompt: Prompt = :lines, now: Duration = 0s) {
  typing = Typing {
    keys: keys.bytes,
    is_password: prompt is :hidden_line | :hidden_keys,
    is_read_singly: prompt is :keys | :hidden_keys,
  }

  @hear_typing(typing, now)
}

fn Recorder.printed(edit self, output: Str, now: Duration = 0s) {
  @hear_output(Piece { section: 0, bytes: output.bytes }, now)
}

// Returns the output, with | for a key, ! for one that ends an answer, and # for Enter.
fn Recorder.outline(edit self) -> Text {
  @finish()
  var outline = ""
  for frame in @frames {
    outline += match frame.cue {
      :pause(_) => frame.output.utf8_lossy()
      :key => "|"
      :final_key => "!"
      :enter => "#"
    }
  }

  outline
}

// Each step is some keys, and the output that follows them.
fn outline(prompt: Prompt, steps: [(Str, Str)]) -> Text {
  var recorder = Recorder.new()
  for (keys, output) in steps {
    recorder.typed(keys, prompt)
    recorder.printed(output)
  }

  recorder.outline()
}

test "each key comes just before what it showed, however the keys and their echo come in" {
  expected = "|a|é#\r\nok"
  expect outline(:lines, [("a", "a"), ("é", "é"), ("\r", "\r\nok")]) == expected
  expect outline(:lines, [("aé\r", "aé\r\nok")]) == expected
  expect outline(:keys, [("aé", "a"), ("\r", "é"), ("", "\r\nok")]) == expected
  expect outline(:lines, [("a\rb\r", "a\r\nb\r\nok")]) == "|a#\r\n|b#\r\nok"
  expect outline(:lines, [("a", "a"), ("\u{7f}", rubout), ("\u{4}", "")]) == "|a|{rubout}#"
}

test "a key ends an answer if a command that reads single keys then starts a new line" {
  expect outline(:keys, [("a", "a"), ("y", "y"), ("", "\r\n"), ("n", "\r\n")]) == "|a!y\r\n!\r\n"
  expect outline(:lines, [("y", "y"), ("", "\r\n")]) == "|y\r\n"
  expect outline(:keys, [("\u{3}", "\r\n")]) == "#\r\n"
}

test "a key that nothing follows is still waited for" {
  expect outline(:keys, [("", "Press a key"), ("q", "")]) == "Press a key|"
}

test "a password's stars come one at a time" {
  expect outline(:hidden_keys, [("a", "*"), ("b", "*"), ("\u{7f}", rubout), ("\r", "\r\n")])
    == "|*|*|{rubout}#\r\n"
}

test "output that starts as a secret does isn't taken for its echo" {
  expect outline(each(Prompt.all), [("hunter2\r", "hung\r\n")]) == "#hung\r\n"
}

// How many more keys are pressed before each turn of a spinner, or before Enter.
type Bursts = [Burst; 4]
type Burst = Int where 0 <= it <= 3

fn record_password(prompt: Prompt, bursts: Bursts, spinner: Str) -> List<Frame> {
  var recorder = Recorder.new()
  recorder.typed("p", prompt)
  recorder.printed(spinner)
  for second, burst in bursts {
    for count in 1..=burst {
      recorder.typed("{count}", prompt, second * 1s + count * 100ms)
    }

    recorder.printed(spinner, (second + 1) * 1s)
  }

  recorder.typed("\r", prompt, 5s)
  recorder.printed("\r\n", 6s)
  recorder.frames
}

test "a password that shows nothing leaves the same recording, whatever its length" (
  one: Bursts,
  other: Bursts,
) {
  (prompt, spinner) = each(
    (Prompt.hidden_line, ""),
    (Prompt.hidden_line, "*\r\n"),
    (Prompt.hidden_keys, ""),
    (Prompt.hidden_keys, "\u{8}/"),
    (Prompt.keys, ""),
  )

  expect record_password(prompt, one, spinner) == record_password(prompt, other, spinner)
}
