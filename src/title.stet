// Reads a title as the player suggests it. Like the rest of the poem, it has to be made of words
// that were dropped.
import printf
import unicode
import ./cabin
import ./complaint { punctuation }
import ./matching
import ./poem { Poem, Tally, supply }
import ./quarrel { Passenger }

// A word is `used_up` if it was dropped, but too seldom for both the title and the stanzas.
pub type Refusal = no_words | too_long | not_dropped(Text) | used_up(Text)

pub const most_words = 4

// How a word looks in a suggested title, and how it's matched with those that were dropped. A name
// may be in any script, so these are Unicode's capitals. Marks alone come to nothing.
fn in_capitals(word: Str) -> Text {
  unicode.upper(matching.key(word.trim_end_chars(punctuation)))
}

fn words_in(line: Str) -> List<Text> {
  words = unicode.words(line).map(word => in_capitals(printf.replace_control_chars(word)))
  words.filter(word => not word.is_empty())
}

// Counts what the stanzas leave of each dropped word, in capitals. Her own title takes nothing,
// since it would make way.
pub fn spare_words(hers: Poem, passengers: [Passenger]) -> Tally {
  claim every text: Text {
    supply(result, text) == times_adrift(passengers, text) - times_in_stanzas(hers, text)
  }

  var spare = Tally()
  for word in cabin.adrift(passengers) { spare.increment(in_capitals(word)) }
  for word in hers.stanzas { spare.get_or_insert(in_capitals(word.text), 0) -= 1 }
  spare
}

// Returns the title's words, in capitals.
pub fn read(line: Str, spare: Tally) -> List<Text> {
  spec typed = words_in(line)
  claim succeeds
    == (1 <= typed.size <= 4
      and every word in typed { typed.count_of(word) <= supply(spare, word) })
  claim if succeeds { result == typed }

  words = words_in(line)
  if words.is_empty() { fail Refusal.no_words }
  if words.size > most_words { fail Refusal.too_long }
  for word in words {
    if words.count(each => each == word) > supply(spare, word) {
      fail if spare.has(word) { Refusal.used_up(word) } else { Refusal.not_dropped(word) }
    }
  }

  words
}

// Whether the title and the stanzas together use each of the title's words no more often than it
// was dropped.
pub spec fn was_dropped(titled: Poem, passengers: [Passenger]) -> Bool {
  every text in titled.title_words() {
    titled.title_words().count_of(text) + times_in_stanzas(titled, text)
      <= times_adrift(passengers, text)
  }
}

spec fn times_adrift(passengers: [Passenger], text: Text) -> Int {
  cabin.adrift(passengers).count(word => in_capitals(word) == text)
}

spec fn times_in_stanzas(verse: Poem, text: Text) -> Int {
  verse.stanzas.count(word => in_capitals(word.text) == text)
}
