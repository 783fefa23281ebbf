// Sends keys to the stand-in's terminal, and keeps track of two things that this program does to
// it: turning its echo off for a password, and undoing a stray Ctrl-S.
import exec { TerminalModes }
import ./actor { Role }
import ./keyboard { Keys }
import ./keys { freeze, unfreeze }
import ./muffler { Modes }
import ./processes { Processes }

pub type StandInTerminal {
  // How this program left it, if it has turned its echo off.
  muted_modes: TerminalModes? = none,
  // Whether it has been sent a Ctrl-S, and no Ctrl-Q since.
  is_frozen: Bool = false,
  // From a request for a switch, until Ctrl-S is pressed at the stand-in's own screen.
  pub readonly is_freezing_unwanted: Bool = false,
}

pub fn StandInTerminal.new() -> StandInTerminal { StandInTerminal {} }

pub fn current_modes(processes: Processes) -> Modes {
  Modes {
    is_echoing: processes.is_echoing(:stand_in),
    reads_single_keys: processes.reads_single_keys(:stand_in),
  }
}

pub fn StandInTerminal.send(edit self, typed: [u8], edit processes: Processes) {
  processes.send(:stand_in, typed)
  if typed.last_where(key => key == freeze or key == unfreeze) is some(key) {
    @is_frozen = key == freeze
  }
}

// Notes what the speaker has just pressed, however long those keys take to get here.
pub fn StandInTerminal.hear_keys(edit self, pressed: Keys, is_on_screen: Bool) {
  if is_on_screen and pressed.typed.has(freeze) { @is_freezing_unwanted = false }
  if pressed.asks_to_switch { @is_freezing_unwanted = true }
}

pub fn StandInTerminal.unfreeze(edit self, edit processes: Processes) {
  // It only sends Ctrl-Q, and only to a terminal that keeps that key from its command.
  claim before Processes.send(_, role, typed) {
    role is :stand_in
      and typed == [0x11]
      and last Processes.modes(role: Role.stand_in) returned some(found)
      and found.has(:ixon)
  }

  was_frozen = replace(edit @is_frozen, false)
  if was_frozen and processes.modes(:stand_in) is some(modes) and modes.has(:ixon) {
    processes.send(:stand_in, [unfreeze])
  }
}

// Turns its echo off, and returns whether that worked.
pub fn StandInTerminal.mute(edit self, edit processes: Processes) -> Bool {
  var modes = processes.modes(:stand_in) else return false
  modes.set([:echo], false)
  @muted_modes = modes
  processes.set_stand_in_modes(modes)
}

// A stand-in that has changed its modes meanwhile may be doing its own echoing.
pub fn StandInTerminal.unmute(edit self, edit processes: Processes) {
  var modes = @muted_modes.take() else return
  if processes.modes(:stand_in) != modes { return }
  modes.set([:echo], true)
  _ = processes.set_stand_in_modes(modes)
}
