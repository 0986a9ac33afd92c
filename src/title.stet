// Reads a title as the player suggests it.
import printf
import unicode

pub type Refusal = no_words | too_long

const most_words = 4
const closing_marks = ascii_set(",.:;?!")

// How a word looks in a title. Marks alone come to nothing.
fn in_capitals(word: Str) -> Text {
  unicode.upper(unicode.name_key(word.trim_end_chars(closing_marks)))
}

fn words_in(line: Str) -> List<Text> {
  words = unicode.words(line).map(word => in_capitals(printf.replace_control_chars(word)))
  words.filter(word => not word.is_empty())
}

// Returns the title's words, in capitals.
pub fn read(line: Str) -> List<Text> {
  words = words_in(line)
  if words.is_empty() { fail Refusal.no_words }
  if words.size > most_words { fail Refusal.too_long }
  words
}
