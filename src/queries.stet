// A command may ask its terminal about itself, and the reply comes in among the speaker's keys.
//
// The real terminal only hears the command that's on the screen. So the stand-in is given the
// replies to the live command's queries, but only as it asks the same things itself.
import ./characters { escape }

// A query, and how its reply starts and ends. With no end, the reply is a string.
table Topic  | query: Str    | start: Str   | end: Str {
  cursor     | "\u{1b}[6n"   | "\u{1b}["    | "R"
  status     | "\u{1b}[5n"   | "\u{1b}["    | "n"
  features   | "\u{1b}[c"    | "\u{1b}[?"   | "c"
  version    | "\u{1b}[>c"   | "\u{1b}[>"   | "c"
  keyboard   | "\u{1b}[?u"   | "\u{1b}[?"   | "u"
  foreground | "\u{1b}]10;?" | "\u{1b}]10;" | ""
  background | "\u{1b}]11;?" | "\u{1b}]11;" | ""
}

const other_spellings: List<(Topic, Text)> = [(:features, "\u{1b}[0c"), (:version, "\u{1b}[>0c")]
const max_query_bytes = 6

const numbers = ascii_set("0123456789;")
const color = ascii_set("0123456789abcdefABCDEFrg:/")

// The stand-in may never ask.
const max_kept_replies = 1000

pub data Reply { topic: Topic, bytes: List<u8> }

// Returns the terminal's replies in this input, and the rest of it.
pub fn split_replies(input: [u8]) -> (List<Reply>, List<u8>) {
  claim if not input.has(0x1b) { result.0.is_empty() and result.1 == input }

  var replies = List<Reply>(), keys = List<u8>(), rest = input
  while rest.find(escape) is some(at) {
    keys.extend(rest[..at])
    if Topic.all.filter_map(topic => topic.reply_in(rest[at..])).first() is some(reply) {
      rest = rest[at + reply.bytes.size..]
      replies.push(reply)
    } else {
      keys.push(escape)
      rest = rest[at + 1..]
    }
  }

  (replies, concat([keys, rest]))
}

// Returns the reply on this topic that the input starts with.
fn Topic.reply_in(self, input: [u8]) -> Reply? {
  body = try input.strip_prefix(@start)
  size = body.skip(0, if @end.is_empty() { color } else { numbers })
  if size == 0 { return none }
  rest = try if @end.is_empty() {
    body[size..].strip_prefix("\u{7}") else body[size..].strip_prefix("\u{1b}\\")
  } else {
    body[size..].strip_prefix(@end)
  }

  Reply { topic: self, bytes: input[..input.size - rest.size] }
}

// Pairs the stand-in's queries with the terminal's replies, whichever comes first.
pub type Inbox {
  // The end of its output so far, which may be the start of a query.
  tail: List<u8> = [],
  unanswered: Map<Topic, Int> = Map(),
  kept: List<Reply> = [],
}

pub fn Inbox.new() -> Inbox { Inbox {} }

// Reads the stand-in's next output, and returns the replies that are ready for it.
pub fn Inbox.hear_output(edit self, output: [u8]) -> List<u8> {
  text = concat([@tail, output])
  var ready = List<u8>(), done = 0
  for at, byte in text {
    if byte != escape { continue }
    (topic, size) = find_query(text[at..]) else continue
    done = at + size
    if @kept.find_where(reply => reply.topic == topic) is some(found) {
      ready.extend(@kept.remove(found).bytes)
    } else {
      @unanswered.increment(topic)
    }
  }

  @tail = text[done..].last_items(max_query_bytes)
  ready
}

// Returns the topic and the size of the query that the text starts with.
fn find_query(text: [u8]) -> (Topic, Size)? {
  for topic in Topic.all {
    if text.starts_with(topic.query) { return (topic, topic.query.size) }
  }

  for (topic, query) in other_spellings {
    if text.starts_with(query) { return (topic, query.size) }
  }

  none
}

// Returns whether the stand-in was waiting for this reply.
pub fn Inbox.answer(edit self, reply: Reply) -> Bool {
  edit waiting = @unanswered.get_or_insert(reply.topic, 0)
  if waiting == 0 { return false }
  waiting -= 1
  true
}

// Keeps a reply in case the stand-in asks for it later.
pub fn Inbox.keep(edit self, take reply: Reply) {
  if @kept.size == max_kept_replies { _ = @kept.remove(0) }
  @kept.push(reply)
}
