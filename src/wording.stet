// What a line's words alone suggest: that it's a question, or that it asks for a password.

const password_words: List<Text> = ["password", "passphrase"]

// Whether the words read like a question. Any unfinished line may be answered, but it may also be
// one like "Building... ".
pub fn is_plain_question(words: [u8]) -> Bool {
  words.has('?') or (words.last() is some(last) and is_question_ending(last))
}

fn is_question_ending(byte: u8) -> Bool { byte is '?' | ':' | '>' | '$' | '#' | '%' }

// Returns the last of a line's questions. They share a line if no Enter is echoed between them, as
// in "Password: Site:".
//
// A question may have such an ending inside it too, as "Key #1: password:" does. So words that are
// `known` to be one question are never split.
pub fn last_question(line: Str, known: Str) -> Str {
  is_known_twice = line.strip_suffix(known)?.trim_end().ends_with(known) == true
  if line == known or is_known_twice { return known }

  // A line such as "Status: checking" isn't two questions.
  if not (line.bytes.last() is some(last) and is_question_ending(last)) { return line }
  for at in reverse 1..line.size {
    if line[at] == ' ' and is_question_ending(line[at - 1]) { return line[at..].trim() }
  }

  line
}

pub fn names_password(text: [u8]) -> Bool {
  lower = text.lower_ascii()
  password_words.any(word => lower.contains(word))
}

// Whether an unfinished line with these words asks for a password. One such as "Checking
// password..." only tells of it.
pub fn asks_for_password(words: [u8]) -> Bool { names_password(words) and not words.ends_with(".") }

pub fn ends_in_password_word(line: [u8]) -> Bool {
  password_words.any(word => line.last_items(word.size).equals_no_case_ascii(word))
}

test last_question {
  "Password: Site:", "Password:"                             => "Site:"
  "Password:Password:", "Password:"                          => "Password:"
  "Key #1: password: Key #1: password:", "Key #1: password:" => "Key #1: password:"
  "Status: checking", "Password:"                            => "Status: checking"
}

expect asks_for_password("Type the password") and not asks_for_password("Checking password...")
