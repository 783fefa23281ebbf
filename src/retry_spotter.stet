// Recognizes a retry among the speaker's answers: a password that's typed at the same words as the
// one before it, with no milestone or other answer between.
import ./keys { ends_answer, interrupt }
import ./typist { Typing }
import ./wording { asks_for_password, is_plain_question, last_question }

// Some typing, and what it was recognized as. It `starts_password` at the first keys of any try.
pub data Entry { typing: Typing, is_retry: Bool, starts_password: Bool }

// The words that an answer was typed at, and the section that the live command was in.
data SectionPrompt { words: Text, section: Size }

pub type RetrySpotter {
  // Where the latest finished answer was typed, if it was a password.
  last_password: SectionPrompt? = none,
  // Where the keys since the last Enter were typed. It's none while they answer nothing.
  current: SectionPrompt? = none,
  is_current_retry: Bool = false,
}

pub fn RetrySpotter.new() -> RetrySpotter { RetrySpotter {} }

pub fn RetrySpotter.classify(edit self, take typing: Typing) -> Entry {
  claim result.typing == old typing

  // A prompt that reads single keys may draw stars, so its words are those at the first key.
  is_first = @current is none
  if is_answer(typing) and (is_first or not typing.is_read_singly) {
    prompt = SectionPrompt { words: typing.prompt.words(), section: typing.live_reached }
    if @last_password is some(earlier) and prompt.repeats(earlier) { @is_current_retry = true }
    @current = prompt
  }

  is_retry = typing.is_password and @is_current_retry
  starts_password = typing.is_password and is_first and @current is not none

  // Any one key may be a whole answer to a command that reads single keys, but for a password's.
  if typing.keys.any(ends_answer) or (typing.is_read_singly and not typing.is_password) {
    @finish_answer(typing)
  }

  Entry { typing, is_retry, starts_password }
}

// An answer that's given up with Ctrl-C doesn't come between two tries, and isn't one.
fn RetrySpotter.finish_answer(edit self, last: Typing) {
  @is_current_retry = false
  prompt = @current.take() else return
  if last.keys.first() == interrupt { return }
  @last_password = if last.is_password { prompt } else { none }
}

// An impatient Enter, while a password is being checked, answers nothing. So an Enter, a space or a
// control key is only an answer at a line that plainly asks for one.
fn is_answer(typing: Typing) -> Bool {
  words = typing.prompt.words()
  is_plain_question(words)
    or (typing.prompt.is_unfinished() and asks_for_password(words))
    or (not words.is_empty() and typing.keys.any(key => key > ' '))
}

// Either one may have shared its line with an earlier question.
fn SectionPrompt.repeats(self, earlier: SectionPrompt) -> Bool {
  @section == earlier.section
    and (last_question(@words, known: earlier.words) == earlier.words
      or last_question(earlier.words, known: @words) == @words)
}
