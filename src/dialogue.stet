// Tells a command's questions, and the echo of the speaker's typing, from the rest of its line.
//
// A terminal echoes keys at once, so if the command is still busy they land at the start of
// whatever it prints next. And a question's line is usually ended by the echo of Enter. If that
// came before the question, or was hidden, whatever the command prints next shares the line.
import ./echo_by_terminal_rules { max_typed_bytes }
import ./typed_line { TypedLine }
import ./wording { is_plain_question }

// A stand-in may never ask a question, and each line that it prints is compared with all of them.
const max_unasked = 1000

// How far back to look for a line that could be mistaken for a question.
const max_recent_lines = 100

pub type Question {
  pub readonly words: List<u8>,
  pub answer: Answer,
  section: Size,
  // Before this section, a line that starts with the words may not be the question itself.
  certain_from: Int,
  // Lines that start like this question, but that the live command printed before it asked. Each
  // is dropped once this command has printed it too, in the same section.
  decoys: List<PastLine>,
  // How much of it the command had printed when the echo of an answer broke its line.
  printed_bytes: Size = 0,
}

// Who shows the answer, on the screen where it's typed.
pub type AnswerEcho = terminal | own | hidden

pub data Answer {
  // How many come between the question's words and the answer.
  spaces: Size,
  // How much of the typed line came before it, as keys that were read singly do.
  start: Size,
  echo: AnswerEcho = :terminal,
  // Until it's entered, this has just the keys that were taken to answer the question.
  text: List<u8> = [],
  is_entered: Bool = false,
}

// An answered question, and where its words end in the line. It `is_late` if the answer was entered
// before they came.
pub data Asked { question: Question, end: Size, is_late: Bool }

// Follows one command's side of the dialogue. Each `line` here is what it has printed of its
// current line, without escape sequences.
pub type Dialogue {
  // The line that the speaker is typing, as a terminal echoes it.
  typed: TypedLine,
  // How much of that belongs to earlier lines.
  spent_bytes: Size = 0,
  // The answered question that the command's own text ends in, if it's known to.
  pub readonly asked: Asked? = none,
  // The questions that have been answered, but that this command hasn't been seen to ask.
  unasked: List<Question> = [],
  // Few questions have decoys, so this saves looking through them all at each line.
  has_had_decoys: Bool = false,
  // The latest lines, apart from milestones and those that were typed on.
  recent_lines: Deque<PastLine> = Deque(),
  // None until a key is typed on the current line.
  exchange: Exchange? = none,
}
  claim @unasked.size <= max_unasked

data PastLine { section: Size, text: List<u8> }

type Exchange {
  // The start of the line, as far as it was questions and echo at the last answer or Enter.
  settled: List<u8> = [],
  // What followed that when the speaker began on their next answer.
  asking: List<u8> = [],
  // None until a question is answered on this line, and then empty until Enter.
  answer: List<u8>? = none,
}

// Where a line's own text may start, from first to last, and which of the unasked questions come
// before that.
data Opening { starts: List<Int>, asked: List<Int> }

pub fn Dialogue.new() -> Dialogue { Dialogue { typed: TypedLine.new(:echoed) } }

// Returns the question that the command is showing, if its line has anything but old ones and echo.
pub fn Dialogue.question(
  self,
  line: [u8],
  section: Size,
  is_milestone: fn([u8]) -> Bool,
) -> Question? {
  prompt = @open_text(line)
  words = prompt.trim()
  if words.is_empty() { return none }
  var certain_from: Int = section, decoys = List<PastLine>()
  for earlier in @recent_lines {
    rest = earlier.text.trim_start().strip_prefix(words) else continue
    if is_milestone(rest) {
      decoys.push(earlier)
    } else if earlier.section == section {
      decoys.push(earlier)
      certain_from = section + 1
    }
  }

  answer = Answer { spaces: prompt.size - words.size, start: @spent_bytes }
  Question { words, answer, section, certain_from, decoys }
}

// Returns the words of the question that's open, and any spaces after them.
fn Dialogue.open_text(self, line: [u8]) -> List<u8> {
  exchange = @exchange else return line.trim_start()
  if exchange.asking.is_empty() { @own_text(line).trim_start() } else { exchange.asking }
}

pub fn Dialogue.count_unasked(self, words: [u8], section: Size) -> Size {
  @unasked.count(question => question.section == section and question.words.contains(words))
}

// Returns what follows the questions and the echo that the line starts with.
pub fn Dialogue.own_text(self, line: [u8]) -> [u8] { line[@opening(line).end()..] }

// Notes keys that were sent to the command, and the question that they finish answering, if any.
pub fn Dialogue.hear_typing(edit self, line: [u8], keys: [u8], answered: Question?) {
  if answered is some(question) {
    @hear_answer(line, question)
  } else if keys.any(key => key is '\r' | '\n') {
    @exchange = Exchange { settled: @settle(line) }
  } else {
    asking = @open_text(line)
    @exchange = Exchange { ..(@exchange.take() else Exchange {}), asking }
  }

  for key in keys {
    if @typed.text.size >= max_typed_bytes {
      _ = @typed.end()
      @spent_bytes = 0
    }

    match key {
      '\r' | '\n' => {
        @update_answer(is_entered: true)
        entered = @typed.end()
        if edit @exchange is some(exchange) and exchange.answer is some([]) {
          exchange.answer = entered
        }
      }
      else => @typed.press(key)
    }

    @spent_bytes = min(@spent_bytes, @typed.text.size)
  }

  if answered is not none { @update_answer(is_entered: false) }
}

fn Dialogue.update_answer(edit self, is_entered: Bool) {
  if edit @asked is some(asked) { asked.question.answer.update(@typed, is_entered) }
  if edit @unasked.last() is some(question) { question.answer.update(@typed, is_entered) }
}

fn Answer.update(edit self, typed: TypedLine, is_entered: Bool) {
  if @is_entered { return }
  @is_entered = is_entered
  if @echo is not :hidden { @text = typed.answer(@start) }
}

// Returns how the unasked questions with such a prompt will end, when they're asked.
pub fn Dialogue.endings(self, is_wanted: fn([u8]) -> Bool) -> List<List<u8>> {
  var found = List<List<u8>>()
  for question in @unasked {
    if not is_wanted(question.prompt()) { continue }
    rest = question.words[question.printed_bytes..].trim_start()
    found.push_unique(if rest.is_empty() { question.words } else { rest })
  }

  found
}

// Notes the unasked question that the line ends in, if it does.
pub fn Dialogue.notice_asked(edit self, line: [u8], section: Size) {
  opening = @opening(line)
  if opening.end() < line.size { return }
  first = opening.asked.last() else return

  // The same words may be left over from an earlier section, if their line was garbled.
  skipped = @unasked[first..].find_where(
    later => later.words == @unasked[first].words and later.section >= section
  )
  @set_asked(@unasked[first + (skipped else 0)], line)
}

pub fn Dialogue.set_asked(edit self, question: Question, line: [u8]) {
  @asked = Asked { question, end: line.size, is_late: question.answer.is_entered }
}

pub fn Dialogue.forget_asked(edit self) { @asked = none }

fn Dialogue.hear_answer(edit self, line: [u8], take answered: Question) {
  open = @open_text(line)
  printed = open.trim()
  for earlier in @recent_lines { answered.drop_decoy(earlier.text, [0], earlier.section) }
  if @unasked.size == max_unasked { _ = @unasked.remove(0) }
  if not answered.decoys.is_empty() { @has_had_decoys = true }
  is_asked = printed == answered.words
  earlier_count = @unasked.size
  @unasked.push(answered)
  @exchange = Exchange { settled: @settle(line), answer: some([]) }

  // Erasing what was typed ahead of a question garbles its line, but it has still been asked.
  if is_asked { @unasked.truncate(earlier_count) }
  for edit question in @unasked {
    if not printed.is_empty() and question.words.starts_with(printed) {
      question.printed_bytes = printed.size
    }
  }
}

// Returns the questions and the echo that the line starts with, and counts those questions as
// asked. It can't wait for the line to end, since Enter forgets the typing that the echo is known
// by.
fn Dialogue.settle(edit self, line: [u8]) -> List<u8> {
  opening = @opening(line)
  for at in reverse opening.asked { _ = @unasked.remove(at) }
  line[..opening.end()]
}

// Returns each place where the command's own text may start, in a line that has ended. The echo of
// an answer isn't its own text, and a decoy is its own text from the start.
pub fn Dialogue.text_starts(self, line: [u8], section: Size) -> List<Int> {
  claim every start in result { 0 <= start <= line.size }

  // A whole line is only ever discounted if a question was answered on it.
  claim if @exchange is none { result.has(0) }
  claim if @exchange is some(exchange) and exchange.answer is none { result.has(0) }

  // With no typing and no question to account for it, no start of a line is read past.
  claim if @exchange is none and @typed.text.is_empty() and @unasked.is_empty() { result == [0] }

  starts = @opening(line).starts
  if @end_before_answer(line) is some(end) { return starts.filter(start => start < end) }
  if @is_decoy(line, section) { [0] } else { starts }
}

pub fn Dialogue.is_decoy(self, line: [u8], section: Size) -> Bool {
  if not @has_had_decoys { return false }
  starts = @opening(line).starts
  @unasked.any(question => question.find_decoy(line, starts, section) is not none)
}

// If the line ends in the echo of an answer, returns where the text before that ends.
fn Dialogue.end_before_answer(self, line: [u8]) -> Size? {
  some(answer) = @exchange?.answer else return none
  (try line.trim_end().strip_suffix(answer.trim())).trim_end().size
}

// Notes that the line has ended, and has left the command in this section.
pub fn Dialogue.end_line(edit self, take line: List<u8>, section: Size, is_milestone: Bool) {
  @asked = none
  if not @unasked.is_empty() {
    opening = @opening(line)
    for at in reverse opening.asked {
      if is_milestone or @unasked[at].is_certain_in(section) { _ = @unasked.remove(at) }
    }

    if @has_had_decoys and not is_milestone and @end_before_answer(line) is none {
      for edit question in @unasked { question.drop_decoy(line, opening.starts, section) }
    }
  }

  if @exchange.take() is none and not is_milestone {
    @recent_lines.push_back(PastLine { section, text: line })
  }

  if @recent_lines.size > max_recent_lines { _ = @recent_lines.pop_front() }
}

// Notes that only this much of the typing may yet be echoed, on the next line.
pub fn Dialogue.start_line(edit self, awaited_bytes: Size) {
  @spent_bytes = max(@typed.text.size - awaited_bytes, 0)
}

// Reads past the questions, in their order, and the echo that the line starts with.
fn Dialogue.opening(self, line: [u8]) -> Opening {
  claim result.starts.first() == 0
  claim every start in result.starts { 0 <= start <= line.size }
  claim if @exchange is none and @typed.text.is_empty() and @unasked.is_empty() {
    result.starts == [0]
  }

  var opening = Opening { starts: [0], asked: [] }
  if @exchange is some(exchange) and line.starts_with(exchange.settled) {
    opening.starts.push(exchange.settled.size)
  }

  var echo_start = opening.end(), next = 0
  loop {
    at = opening.end()
    if @find_question(line[at..], next) is some((found, rest)) {
      next = found + 1
      echo_start = line.size - rest.size
      opening.asked.push(found)
      opening.starts.push(echo_start)
    } else if at < line.size and @typed.text[@spent_bytes..].contains(line[echo_start..at + 1]) {
      opening.starts.push(at + 1)
    } else {
      return opening
    }
  }
}

fn Opening.end(self) -> Int { @starts[@starts.size - 1] }

// Returns the oldest unasked question from `first` on that the text starts with, and what follows.
fn Dialogue.find_question(self, text: [u8], first: Int) -> (Int, [u8])? {
  trimmed = text.trim_start()
  for at in first..@unasked.size {
    if @unasked[at].strip_from(trimmed) is some(rest) { return (at, rest.trim_start()) }
  }

  none
}

// Whether the text ends in this question, and that plainly is one.
pub fn Question.plainly_ends(self, text: [u8]) -> Bool {
  text.trim_end().ends_with(@words) and is_plain_question(@words)
}

pub fn Question.prompt(self) -> List<u8> { concat([@words, " ".repeat(@answer.spaces)]) }

fn Question.strip_from(self, text: [u8]) -> [u8]? {
  if text.strip_prefix(@words) is some(rest) { return rest }
  if not (0 < @printed_bytes < @words.size) { return none }
  text.strip_prefix(@words[@printed_bytes..].trim_start())
}

// Whether a line of this section that starts with the words has to be the question itself.
fn Question.is_certain_in(self, section: Size) -> Bool {
  section >= @certain_from and @decoys.all(decoy => decoy.section != section)
}

// Finds a decoy that the line reads as, from one of these starts.
fn Question.find_decoy(self, line: [u8], starts: [Int], section: Size) -> Int? {
  @decoys.find_where(decoy => {
    decoy.section == section and starts.any(start => line[start..].trim() == decoy.text.trim())
  })
}

fn Question.drop_decoy(edit self, line: [u8], starts: [Int], section: Size) {
  if @find_decoy(line, starts, section) is some(at) { _ = @decoys.remove(at) }
}
