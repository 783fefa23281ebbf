// Decides when the stand-in gets the speaker's keys, so that its terminal never echoes a password.
//
// A stand-in that has turned its own echo off can have them at once. Otherwise the echo has to be
// turned off for it, and on again. If it asked for no echo itself meanwhile, nothing would show
// that, and its next password would be echoed. So that's done once for a whole password, while the
// stand-in is quiet, and the Enter that would set it going only comes afterward. One that reads
// single keys can't wait for Enter, so for that it's done key by key.
import ./keys

pub type Action = mute | unmute | send(List<u8>)

// How the stand-in's terminal is set.
pub data Modes { is_echoing: Bool, reads_single_keys: Bool }

data Key { byte: u8, is_secret: Bool }

type Echo =
  | untouched
  | settling(since: Duration)  // It's to be muted once the stand-in is quiet.
  | muting
  | muted
  | left_off  // The stand-in wrote while it was muted, so it may want no echo.

// Long enough for a terminal to take in its keys, or a command to go from a prompt to hiding keys.
const settle_time = 100ms

// A stand-in that's never quiet still has to get its keys.
const max_settle_time = 1s

// More than this isn't typed by hand, so it's sent together and not a line at a time.
const max_waiting_keys = 4096

pub type Muffler {
  waiting: List<Key> = [],
  echo: Echo = :untouched,
  // When the stand-in last wrote anything.
  wrote_at: Duration = 0s,
  // When it was last sent a secret key.
  secret_sent_at: Duration = 0s,
  // When its modes were last looked at.
  looked_at: Duration = 0s,
}
  claim every method except [add, next_action, send] { @waiting == old @waiting }
  claim every method except [next_action, send] { @secret_sent_at == old @secret_sent_at }

spec fn bytes_of(waiting: [Key]) -> [u8] { waiting.map(key => key.byte) }

pub fn Muffler.new() -> Muffler { Muffler {} }

// Adds keys for the stand-in. They're `hidden` if they were typed at a password prompt.
pub fn Muffler.add(edit self, typed: [u8], is_hidden: Bool) {
  // Every key of a password is secret, but for Enter, Ctrl-C and Ctrl-D.
  claim @waiting
    == old @waiting
      + typed.map(byte => Key { byte, is_secret: is_hidden and byte is not '\r' | '\n' | 3 | 4 })

  for byte in typed {
    @waiting.push(Key { byte, is_secret: is_hidden and not keys.ends_answer(byte) })
  }
}

pub fn Muffler.hear_stand_in(edit self, now: Duration) { @wrote_at = now }

// Notes that the live command has echoed an answer, so the passwords are over. Returns whether to
// turn the stand-in's echo back on.
pub fn Muffler.end_doubt(edit self, now: Duration) -> Bool {
  claim if result { now >= @secret_sent_at + 100ms }

  if @echo is not :left_off or now < @secret_sent_at + settle_time { return false }
  @echo = :untouched
  true
}

pub fn Muffler.is_idle(self) -> Bool { @waiting.is_empty() and @echo is :untouched }

// Returns the next thing to do, given the stand-in's modes now.
pub fn Muffler.next_action(edit self, modes: Modes, now: Duration) -> Action? {
  // The keys are sent once each, in order, and never a secret one while the terminal echoes.
  claim if result is some(:send(sent)) {
    sent + bytes_of(@waiting) == bytes_of(old @waiting)
      and @waiting == (old @waiting)[sent.size..]
      and every key in (old @waiting)[..sent.size] {
        if key.is_secret { not modes.is_echoing and @secret_sent_at == now }
      }
  } else {
    @waiting == old @waiting
  }

  // The terminal is given time to take a secret in, and isn't unmuted if the stand-in has stirred.
  claim if result is some(:unmute) {
    @wrote_at + 100ms <= @secret_sent_at and @secret_sent_at + 100ms <= now
  }

  // No key waits without a time to look again.
  claim if result is none and not @waiting.is_empty() {
    @next_deadline() is some(due) and due > now
  }

  // Only a password that's still being typed, for a stand-in that reads lines, waits for more than
  // the muting.
  claim if result is none and @waiting.any(key => modes.reads_single_keys or not key.is_secret) {
    (@echo is :settling(since) and now < since + 1s and (since == now or @echo == old @echo))
      or (@echo is :muted and now < @secret_sent_at + 100ms)
  }

  @looked_at = now

  // The stand-in may have turned its echo on or off itself.
  if modes.is_echoing and @echo is :muting | :muted | :left_off { @echo = :untouched }
  if not modes.is_echoing and @echo is :settling(_) { @echo = :untouched }

  if @echo is :muting {
    @echo = :muted
    return @send(@secret_size() else @waiting.size, now)
  }

  if @echo is :muted {
    if now < @secret_sent_at + settle_time { return none }
    @echo = if @wrote_at + settle_time > @secret_sent_at { :left_off } else { :untouched }
    if @echo is :untouched { return :unmute }
  }

  ready = if modes.is_echoing { @waiting.find_where(key => key.is_secret) } else { none }
  if ready != 0 {
    return if @waiting.is_empty() { none } else { @send(ready else @waiting.size, now) }
  }

  is_wanted = modes.reads_single_keys or @secret_size() is not none
  if @echo is :untouched and is_wanted { @echo = :settling(now) }
  if now < try @next_deadline() { return none }
  @echo = :muting
  :mute
}

// Returns how many keys to send while it's muted, or none if the password is still being typed.
fn Muffler.secret_size(self) -> Int? {
  if @waiting.size > max_waiting_keys { return @waiting.size }
  @waiting.find_where(key => not key.is_secret)
}

fn Muffler.send(edit self, count: Int, now: Duration) -> Action {
  rest = @waiting.split_off(count)
  sent = replace(edit @waiting, rest)
  if sent.any(key => key.is_secret) { @secret_sent_at = now }
  :send(sent.map(key => key.byte))
}

// Returns when `next_action` may have more to do, even if nothing else happens.
pub fn Muffler.next_deadline(self) -> Duration? {
  match @echo {
    :settling(since) => min(max(since, @wrote_at) + settle_time, since + max_settle_time)
    :muted => @secret_sent_at + settle_time
    // Nothing announces that the stand-in has begun to read single keys.
    :untouched => if @waiting.is_empty() { none } else { @looked_at + settle_time }
    :muting | :left_off => none
  }
}
