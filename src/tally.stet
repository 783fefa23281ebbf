// Counts the answers that the speaker has finished since the live command's last milestone.
import ./actor { Report }
import ./cast { News }
import ./keys { ends_answer, interrupt }
import ./presses
import ./typist { Typing }

pub type Tally {
  section: Size = 0,
  pub readonly answers: Int = 0,
  // Whether a new line would make the last key an answer.
  is_key_open: Bool = false,
  // Short of another milestone, a switch drops a Ctrl-C and all that's typed after it.
  has_interrupt: Bool = false,
}
  claim not (@has_interrupt and @is_key_open)

pub fn Tally.new() -> Tally { Tally {} }

pub fn Tally.hear(edit self, news: News) {
  if news.live is some(live) { @hear_live(live) }
  for typing in news.typings { @hear_typing(typing) }
}

fn Tally.hear_live(edit self, live: Report) {
  claim if live.progress.reached > old @section { @answers == 0 }

  if live.progress.reached > @section {
    self = Tally { section: live.progress.reached }
  } else if @is_key_open and live.pieces.any(piece => piece.bytes.has('\n')) {
    @answers += 1
    @is_key_open = false
  }
}

fn Tally.hear_typing(edit self, typing: Typing) {
  claim if old @has_interrupt { @answers == old @answers }

  for key in presses.split(typing.keys) {
    @is_key_open = false
    if key[0] == interrupt { @has_interrupt = true }
    if @has_interrupt { return }
    if ends_answer(key[0]) { @answers += 1 } else { @is_key_open = typing.is_read_singly }
  }
}
