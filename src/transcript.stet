// What a command has written since an answer, from which to tell what it's asking now.
//
// A password may be asked for on a line of its own, or among the errors, where a Dialogue sees no
// question. Few demos have one, so the bytes are only read when there's a need.
import ./escapes
import ./line { Line }
import ./milestones { Piece }
import ./wording { last_question }

const max_read_bytes = 16 << 10

pub type Transcript { section: Size = 0, output: List<u8> = [], errors: List<u8> = [] }

// Some lines as a person reads them. The last that isn't blank may be a question.
pub data Prompt { text: Text = "" }

pub fn Prompt.words(self) -> Str {
  (first, last) = @text.trim().cut_last('\n')
  (last else first).trim()
}

pub fn Prompt.is_unfinished(self) -> Bool {
  not @text.is_blank() and not @text[@text.trim_end().size..].has('\n')
}

pub fn Transcript.new() -> Transcript { Transcript {} }

// Output from before a milestone is forgotten.
pub fn Transcript.add_output(edit self, piece: Piece) {
  if replace(edit @section, piece.section) != piece.section { @output.clear() }
  add(edit @output, piece.bytes)
}

pub fn Transcript.add_errors(edit self, bytes: [u8]) { add(edit @errors, bytes) }

fn add(edit kept: List<u8>, bytes: [u8]) {
  kept.extend(bytes)
  if kept.size > 2 * max_read_bytes { kept.remove_range(0, kept.size - max_read_bytes) }
}

pub fn Transcript.restart(edit self) { self = Transcript { section: @section } }

// Forgets all but the last question on each stream. The `known` words are never split in two.
pub fn Transcript.keep_last_questions(edit self, known: Str) {
  @output = print_last_question(@read_output(), known).into_bytes()
  @errors = print_last_question(@read_errors(), known).into_bytes()
}

// Returns what a command would have written, had it asked only that.
fn print_last_question(prompt: Prompt, known: Str) -> Text {
  words = last_question(prompt.words(), known)
  if not prompt.is_unfinished() { return "{words}\n" }

  // The words have been trimmed, and only a space tells them from a next question on their line.
  "{words} "
}

// With `keeps_redraws`, a line that's drawn again counts as another line.
pub fn Transcript.read_output(self, keeps_redraws: Bool = false) -> Prompt {
  read_lines(if keeps_redraws { @output.replace("\r", "\n") } else { @output })
}

pub fn Transcript.read_errors(self) -> Prompt { read_lines(@errors) }

// Returns both the output and the errors, ending with the one that's likelier to have a question.
pub fn Transcript.prompt(self) -> Prompt {
  (output, errors) = (@read_output(), @read_errors())
  if errors.is_unfinished() and not output.is_unfinished() {
    Prompt { text: "{output.text}\n{errors.text}" }
  } else {
    Prompt { text: "{errors.text}\n{output.text}" }
  }
}

fn read_lines(bytes: [u8]) -> Prompt {
  var parser = escapes.Parser.new(), line = Line.new(), text = List<u8>()
  for byte in bytes.last_items(max_read_bytes) {
    line.add_token(parser.push(byte), byte)
    if byte == '\n' { text.extend(concat([line.end() else [], "\n"])) }
  }

  Prompt { text: concat([text, line.end() else []]).utf8_lossy() }
}
