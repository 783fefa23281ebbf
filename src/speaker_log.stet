// The speaker's own log, speaker.log in the demo's folder. Every line says who wrote it and when.
import io
import time

pub type SpeakerLog {
  file: io.File,
  // Whose line is still waiting for its line feed.
  open_line_author: Text? = none,
  // The first write that failed. A full disk mustn't end the show, so it's reported afterward.
  pub readonly failure: io.Error? = none,
}

pub fn SpeakerLog.open(folder: Path) -> SpeakerLog {
  SpeakerLog { file: io.open_to_write("{folder}/speaker.log", durable: false) }
}

// Adds a message from this program.
pub fn SpeakerLog.note(edit self, message: Str) { @add("spare", "{message}\n") }

// Adds output that may begin or end in the middle of a line.
pub fn SpeakerLog.add(edit self, author: Str, output: [u8]) {
  prefix = "{time.format_ms(Clock.now())} {author}: "
  var lines = List<u8>()
  if @open_line_author is some(other) and other != author {
    lines.push('\n')
    @open_line_author = none
  }

  for byte in output {
    if @open_line_author is none {
      lines.extend(prefix)
      @open_line_author = author
    }

    lines.push(byte)
    if byte == '\n' { @open_line_author = none }
  }

  as_cleanup(() => @file.add(lines)) catch e {
    if @failure is none { @failure = e }
  }
}
