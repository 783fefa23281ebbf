// What the speaker has typed on a line, as it shows after any erasing, and how much of that a
// Ctrl-C has thrown away.
import ./characters { last_character_start, last_word_start }
import ./keys

// What becomes of a Ctrl-C, and of the typing before it.
pub type View =
  | echoed   // It's shown as "^C", and later keys can erase that and all before it.
  | redrawn  // It isn't shown, and later keys can only erase the new answer.

pub type TypedLine {
  view: View,
  pub readonly text: List<u8> = [],
  // How much of that a Ctrl-C has thrown away.
  discarded_bytes: Size = 0,
}
  claim @discarded_bytes <= @text.size

pub fn TypedLine.new(view: View) -> TypedLine { TypedLine { view } }

// Returns what was typed up to the latest Ctrl-C.
pub fn TypedLine.discarded(self) -> [u8] { @text[..@discarded_bytes] }

// Returns what has been typed since then, and not before `start`.
pub fn TypedLine.answer(self, start: Size = 0) -> [u8] {
  @text[min(max(start, @discarded_bytes), @text.size)..]
}

pub fn TypedLine.press(edit self, key: u8) {
  fixed = if @view is :redrawn { @discarded_bytes } else { 0 }
  match key {
    keys.erase => @erase_from(fixed + last_character_start(@text[fixed..]))
    keys.erase_word => @erase_from(fixed + last_word_start(@text[fixed..]))
    keys.erase_line => @erase_from(fixed)
    keys.end_of_input | keys.freeze | keys.unfreeze => {}
    keys.interrupt => {
      if @view is :echoed { add_echo(edit @text, key) }
      @discarded_bytes = @text.size
    }
    else => add_echo(edit @text, key)
  }
}

fn TypedLine.erase_from(edit self, start: Size) {
  @text.truncate(start)
  @discarded_bytes = min(@discarded_bytes, @text.size)
}

// Returns the text, and starts on an empty line.
pub fn TypedLine.end(edit self) -> List<u8> {
  @discarded_bytes = 0
  replace(edit @text, [])
}

// Adds what a terminal shows for this key.
pub fn add_echo(edit text: List<u8>, key: u8) {
  match key {
    '\r' | '\n' => text.extend("\r\n")
    '\t' | ' '..=0xff => text.push(key)
    else => text.extend(['^', key + '@'])
  }
}
