// A stand-in's terminal. As on Linux, it takes keys in a moment after they're sent, and echoes them
// if its echo is on by then.
type Rig {
  muffler: Muffler = Muffler {},
  now: Duration = 1s,
  is_echoing: Bool = true,
  reads_single_keys: Bool = false,
  // What the stand-in last asked for.
  wants_echo: Bool = true,
  received: List<u8> = [],
  echoed: List<u8> = [],
}

fn Rig.modes(self) -> Modes {
  Modes { is_echoing: @is_echoing, reads_single_keys: @reads_single_keys }
}

fn Rig.act(edit self) {
  var sent = List<u8>()
  while @muffler.next_action(@modes(), @now) is some(action) {
    match action {
      :mute => @is_echoing = false
      :unmute => @is_echoing = true
      :send(bytes) => sent.extend(bytes)
    }
  }

  @received.extend(sent)
  if @is_echoing { @echoed.extend(sent) }
}

// The program only wakes at the deadlines that it's given.
fn Rig.pass(edit self, time: Duration) {
  end = @now + time
  while @muffler.next_deadline() is some(due) and due <= end {
    @now = due
    @act()
  }

  @now = end
}

fn Rig.type_keys(edit self, typed: [u8], is_hidden: Bool = true) {
  @muffler.add(typed, is_hidden)
  @act()
}

fn Rig.print(edit self) {
  @muffler.hear_stand_in(@now)
  @act()
}

fn Rig.set_echo(edit self, on: Bool) {
  @is_echoing = on
  @wants_echo = on
}

type Step =
  | secret_key
  | hidden_enter
  | plain_key
  | show_echo
  | hide_echo
  | print
  | short_pause
  | long_pause

type Steps = List<Step> where it.size <= 60

// Returns what's typed. If it `prompts`, the stand-in prints something as it turns its echo off.
fn Rig.take_step(edit self, step: Step, prompts: Bool) -> Text {
  match step {
    :secret_key => {
      @type_keys("s")
      return "s"
    }
    :hidden_enter => {
      @type_keys("\r")
      return "\r"
    }
    :plain_key => {
      @type_keys("p", is_hidden: false)
      return "p"
    }
    :show_echo => @set_echo(true)
    :hide_echo => {
      @set_echo(false)
      if prompts { @print() }
    }
    :print => @print()
    :short_pause => @pass(40ms)
    :long_pause => @pass(130ms)
  }

  ""
}

test "every key arrives and no secret is echoed, whenever the stand-in changes its echo" (
  steps: Steps,
  prompts: Bool,
) {
  var rig = Rig {}, typed = ""
  for step in steps + [Step.hidden_enter] {
    typed += rig.take_step(step, prompts)

    // Without a prompt, no program could tell that a muted stand-in had asked for no echo.
    if prompts { expect rig.wants_echo or not rig.is_echoing }
  }

  rig.pass(1m)
  expect rig.received == typed and not rig.echoed.has('s')
}

test "a stand-in that begins to read single keys gets each in about a second, and echoes none" {
  is_noisy = each(true, false)
  var rig = Rig {}
  for at, key in "yes".bytes {
    rig.type_keys([key])
    rig.reads_single_keys = true
    for _ in 0..(if is_noisy { 22 } else { 5 }) {
      rig.pass(50ms)
      if is_noisy { rig.print() }
    }

    expect rig.received == "yes"[..at + 1] and rig.echoed.is_empty()
  }
}

test "a quiet stand-in's echo ends up as it was" (steps: Steps) {
  var rig = Rig {}, typed = ""
  for step in steps + [Step.hidden_enter] {
    if step is not :hide_echo | :print { typed += rig.take_step(step, false) }
  }

  rig.pass(1m)
  expect rig.is_echoing and rig.echoed == typed.replace("s", "")
}

test "two hidden questions stay hidden, whenever the stand-in gets to the first" {
  asks_at = each(0..60)
  var rig = Rig {}
  for tick in 0..60 {
    if tick == asks_at { _ = rig.take_step(:hide_echo, true) }
    if tick % 10 == 0 and "abc\r".get(tick / 10) is some(key) { rig.type_keys([key]) }
    rig.pass(10ms)
  }

  // The live command has hung, so only the stand-in knows that this is a secret.
  rig.type_keys("xyz\r", is_hidden: false)
  expect rig.received == "abc\rxyz\r" and rig.echoed.trim().is_empty()
}

test "a stand-in that's never quiet gets its password, and its echo back at an open answer" {
  var rig = Rig {}
  rig.type_keys("abc\r")
  for _ in 0..23 {
    rig.print()
    rig.pass(50ms)
  }

  expect rig.received == "abc\r" and not rig.is_echoing
  rig.type_keys("d")
  expect not rig.muffler.end_doubt(rig.now) and rig.muffler.end_doubt(rig.now + 100ms)
}

test "a flood of hidden input isn't sent a line at a time, or kept for want of an Enter" {
  flood = each("y\n", "yy").repeat(3000)
  var rig = Rig {}
  rig.type_keys(flood)
  rig.pass(200ms)
  expect rig.received == flood and rig.echoed.is_empty() and rig.is_echoing
}
