// A milestone such as "Site: *" spells out a question, and its line ends with the answer's echo. If
// a command asks late, that echo has already gone by, so the line is put back together.
part of milestones

// Whether the question on the current line, with its answer, reads as the milestone that's due.
fn Tracker.spells_due_milestone(self) -> Bool {
  asked = @dialogue.asked else return false
  milestone = @milestones.get(@reached) else return false
  shown = @readings().shown else return false
  if @line.echo == Span { start: 0, end: shown.size } { return false }
  prompt = asked.question.prompt()
  line = concat([prompt, asked.question.answer.text])
  echo: Span? = if line == prompt { none } else { Span { start: prompt.size, end: line.size } }
  reads_as(milestone, line, 0, echo)
}

// Whether the line is that milestone's, and only lacks the echo of an Enter that came before it.
// It ends when the command goes on, so call `end_line` if that stays quiet.
pub fn Tracker.is_at_late_milestone(self) -> Bool {
  @dialogue.asked is some(asked) and asked.is_late and @spells_due_milestone()
}

// Looking for every unasked question at every byte would be slow, so this picks the few that
// matter.
fn Tracker.update_cues(edit self) {
  milestone = @milestones.get(@reached) else return @cues.clear()
  @cues = @dialogue.endings(prompt => spells_out(milestone, prompt) or matches(milestone, prompt))
}

// Keeps up with a character of the command's own, which may complete a question or go on from one.
fn Tracker.follow_question(edit self) {
  if @is_at_late_milestone() { return }
  @dialogue.forget_asked()
  line = @line.text else return
  if @cues.any(cue => line.ends_with(cue)) { @dialogue.notice_asked(line, @reached) }
}

// Notes a question that's being answered, if it's all that the command has printed on this line.
fn Tracker.notice_shown(edit self, question: Question) {
  line = @line.text else return
  own = @unbroken?.text else return
  is_shown = own.trim() == question.words
    or (own.trim().ends_with(question.words) and @question()?.words == question.words)
  if is_shown and not @is_at_late_milestone() { @dialogue.set_asked(question, line) }
}

// Ends a late milestone's line here, if the coming output isn't part of it.
fn Tracker.look_ahead(edit self, output: [u8]) {
  claim @reached_before == old @reached_before

  if output.is_empty() or not @is_at_late_milestone() or not @parser.is_at_boundary() { return }
  (line, has_ended) = @preview(output)
  if has_ended and @dialogue.is_decoy(line, @reached) {
    @dialogue.forget_asked()
  } else if not @completes_question(line, has_ended) {
    @end_line()
  }
}

// Returns how the current line reads with this output, and whether that ends it.
fn Tracker.preview(self, output: [u8]) -> (List<u8>, Bool) {
  (rest_of_line, later) = output.cut('\n')
  var parser = copy @parser, line = copy @line
  for byte in rest_of_line { line.add_token(parser.push(byte), byte) }
  (line.end() else [], later is not none)
}

// Whether the line's next output is the spaces after its question, or the echo of the answer. That
// may have been on its way, or the command may do its own echoing.
fn Tracker.completes_question(self, line: [u8], has_ended: Bool) -> Bool {
  asked = @dialogue.asked else return false
  (shown, answer) = (@line.text else [], asked.question.answer)
  rest =
    line.strip_prefix(shown.first_items(asked.end)) else return matches(@milestones[@reached], line)
  if shown.size < asked.end + answer.spaces and line.get(shown.size) == ' ' { return true }
  (text, typed) = (rest.trim(), answer.text.trim())
  if @terminal_echo.awaited_bytes() > 0 and typed.ends_with(text) { return true }
  if not has_ended { return typed.starts_with(text) }
  is_next_milestone = @milestones.get(@reached + 1) is some(next) and matches(next, text)
  text.is_empty() or (text == typed and (answer.echo is :own or not is_next_milestone))
}
