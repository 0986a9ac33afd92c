// A complaint is one fixed row of words, each of which knows how high it gets. Every version is
// read from that row, so no version can add a word, alter one or move one.
import unicode

pub const top = 4

// The ground is stop 0.
pub type Stop = Int where 0 <= it <= top
pub type UpperStop = Int where 1 <= it <= top

pub const punctuation = ascii_set(",.;:?!")

// A word is whatever stands between spaces, and a mark can't hide another one.
pub type Spelling = Text where it.size > 0 and it.bytes.all(byte => not byte.is_space())
pub type Mark = Text where it.is_empty() or (it.size == 1 and punctuation.has(it[0]))

// What separates a word from the next. Only a poem has anything but spaces.
pub table Gap | text: Str {
  space       | " "
  line        | "\n"
  stanza      | "\n\n"
}

// `marks` has the punctuation that follows the word at each stop from the ground up, often "".
// The word is dropped at the first stop that has no entry.
pub data Word { text: Spelling, marks: List<Mark>, gap: Gap = :space }

pub type Complaint { pub readonly words: List<Word> }
  claim every stop in 1..=top { @words.any(word => word.marks.size == stop) }
  claim @words.any(word => word.marks.size > top)

// Returns none unless a word falls at every stop, and a word reaches the top.
pub fn Complaint.of(take words: List<Word>) -> Complaint? {
  for stop in 1..top + 1 {
    if not words.any(word => word.marks.size == stop) { return none }
  }

  if not words.any(word => word.marks.size > top) { return none }
  Complaint { words }
}

fn surviving(words: [Word], stop: Stop) -> List<Text> {
  words.filter(word => word.marks.size > stop).map(word => word.text)
}

fn fallen_between(words: [Word], low: Stop, high: Stop) -> List<Text> {
  words.filter(word => low < word.marks.size <= high).map(word => word.text)
}

pub fn Complaint.version(self, stop: Stop) -> List<Text> { surviving(@words, stop) }

// Counts a version's words without copying them.
pub fn Complaint.word_count(self, stop: Stop) -> Int {
  claim result == @version(stop).size

  @words.count(word => word.marks.size > stop)
}

// Returns the words that are lost on the way up to this stop from the one below.
pub fn Complaint.dropped(self, stop: UpperStop) -> List<Text> {
  fallen_between(@words, stop - 1, stop)
}

// Returns the words that don't reach the top.
pub fn Complaint.all_dropped(self) -> List<Text> {
  claim every text: Text {
    result.count_of(text) == @version(0).count_of(text) - @version(top).count_of(text)
  }

  prove every text: Text {
    fallen_between(@words, 0, top).count_of(text)
      == @version(0).count_of(text) - @version(top).count_of(text)
  } by {
    every_word_stays_or_falls(@words, 0, top, text)
  }

  fallen_between(@words, 0, top)
}

pub fn Complaint.text(self, stop: Stop) -> Text {
  claim reads_as(result.word_list(), @version(stop))

  punctuate(@words, stop)
}

// Writes out the words that are left at a stop, with a capital at the start of each sentence.
pub fn punctuate(words: [Word], stop: Stop) -> Text {
  claim reads_as(result.word_list(), surviving(words, stop))

  var written = "", starts_sentence = true, gap = Gap.space
  for at, word in words {
    invariant reads_as(written.word_list(), surviving(words[..at], stop))

    mark = word.marks.get(stop) else continue
    printed = print_word(word.text, mark, starts_sentence)
    add_word(edit written, gap, printed)
    starts_sentence = mark is "." | "?" | "!" or word.gap == :stanza
    gap = word.gap
  }

  written
}

fn print_word(text: Spelling, mark: Mark, starts_sentence: Bool) -> Spelling {
  claim is_printing_of(result, text)

  with_mark(if starts_sentence { capitalized(text) } else { text }, mark)
}

// A name such as "Bo Jr." or "Yahoo!" closes a sentence by itself, so it takes no full stop, and no
// second mark like its own. In quotes, it still takes no full stop.
pub fn with_mark(text: Str, mark: Mark) -> Text {
  ending = (if mark == "." { before_closing_quotes(text) } else { text }).last_bytes(1)
  is_closed = ending is "." | "?" | "!" and (mark == "." or mark == ending)
  if is_closed { text } else { text + mark }
}

fn before_closing_quotes(text: Str) -> Str {
  unicode.split_suffix_where(text, char => char is '"' | '”' | '\'' | '’').0
}

fn add_word(edit written: Text, gap: Gap, word: Spelling) {
  claim written.word_list() == (old written).word_list() + [word.bytes]

  proof a_word_stands_alone(word)
  proof a_space_parts_words(written, '\n', ['\n'] + word)  // A stanza's gap has two breaks.
  if not written.is_empty() { written.add(gap.text) }
  written.add(word)
}

pub fn starts_with_vowel(word: Str) -> Bool {
  word.first_bytes(1).lower_ascii() is "a" | "e" | "i" | "o" | "u"
}

fn capitalized(text: Spelling) -> Spelling {
  claim is_capitalized(result, text)

  first = text.chars.first() else return text
  "{unicode.title_char(first)}{text[first.utf8_size()..]}"
}

// Whether the printed words are just these words, in this order.
pub spec fn reads_as(printed: [List<u8>], words: [Text]) -> Bool {
  printed.size == words.size and every at, word in words { is_printing_of(printed[at], word) }
}

// A word may gain a capital at its start, and one mark at its end.
pub spec fn is_printing_of(printed: [u8], word: Str) -> Bool {
  is_spelling_of(printed, word)
    or (printed.size > 0
      and printed[printed.size - 1] is ',' | '.' | ';' | ':' | '?' | '!'
      and is_spelling_of(printed[..printed.size - 1], word))
}

spec fn is_spelling_of(printed: [u8], word: Str) -> Bool {
  printed == word or is_capitalized(printed, word)
}

spec fn is_capitalized(printed: [u8], word: Str) -> Bool {
  letters = utf8_chars(word)
  is_utf8(printed)
    and letters.size > 0
    and utf8_chars(printed) == [unicode.title_char_spec(letters[0])] + letters[1..]
}

proof fn a_word_stands_alone(word: [u8]) {
  require word.size > 0, every byte in word { not byte.is_space() }
  claim word.word_list() == [word]
}

proof fn a_space_parts_words(before: [u8], space: u8, after: [u8]) {
  require space.is_space()
  claim (before + [space] + after).word_list() == before.word_list() + after.word_list()
}

// Whether `kept` can be made from `whole` purely by removing words.
spec fn is_left_of(kept: [Text], whole: [Text]) -> Bool {
  if kept.size == 0 { return true }
  if whole.size == 0 { return false }
  is_left_of(kept, whole[..whole.size - 1])
    or (kept[kept.size - 1] == whole[whole.size - 1]
      and is_left_of(kept[..kept.size - 1], whole[..whole.size - 1]))
}

pub proof fn climbing_only_removes_words(complaint: Complaint, stop: UpperStop) {
  claim is_left_of(complaint.version(stop), complaint.version(stop - 1))
  claim 0 < complaint.version(stop).size < complaint.version(stop - 1).size

  survivors_keep_their_order(complaint.words, stop)
  every_word_stays_or_falls(complaint.words, stop - 1, stop, "")
}

proof fn survivors_keep_their_order(words: [Word], stop: UpperStop) {
  claim is_left_of(
    words.filter(word => word.marks.size > stop).map(word => Text(word.text)),
    words.filter(word => word.marks.size > stop - 1).map(word => Text(word.text)),
  )

  if words.size > 0 { survivors_keep_their_order(words[..words.size - 1], stop) }
}

// What's reported as dropped is exactly what went missing from the complaint.
pub proof fn dropped_words_really_fell(complaint: Complaint, stop: UpperStop, text: Text) {
  claim complaint.dropped(stop).count_of(text)
    == complaint.version(stop - 1).count_of(text) - complaint.version(stop).count_of(text)

  every_word_stays_or_falls(complaint.words, stop - 1, stop, text)
}

proof fn every_word_stays_or_falls(words: [Word], low: Stop, high: Stop, text: Text) {
  require low <= high

  spec below = words.filter(word => word.marks.size > low).map(word => Text(word.text))
  spec above = words.filter(word => word.marks.size > high).map(word => Text(word.text))
  spec fallen = words.filter(word => low < word.marks.size <= high).map(word => Text(word.text))
  claim below.size == above.size + fallen.size
  claim below.count_of(text) == above.count_of(text) + fallen.count_of(text)

  if words.size > 0 {
    every_word_stays_or_falls(words[..words.size - 1], low, high, text)
  }
}
