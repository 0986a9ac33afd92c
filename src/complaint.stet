// A complaint is one fixed row of words, each of which knows how high it gets. Every version is
// read from that row, so no version can add a word, alter one or move one.
import unicode

pub const top = 4

// The ground is stop 0.
pub type Stop = Int where 0 <= it <= top
pub type UpperStop = Int where 1 <= it <= top

// `marks` has the punctuation that follows the word at each stop from the ground up, often "".
// The word is dropped at the first stop that has no entry.
pub data Word { text: Text, marks: List<Text> }

pub type Complaint { pub readonly words: List<Word> }
  claim every stop in 1..=top { @words.any(word => word.marks.size == stop) }
  claim @words.any(word => word.marks.size > top)

// Returns none unless a word falls at every stop, and a word reaches the top.
pub fn Complaint.of(take words: List<Word>) -> Complaint? {
  for stop in 1..top + 1 {
    if not words.any(word => word.marks.size == stop) { return none }
  }

  if not words.any(word => word.marks.size > top) { return none }
  Complaint { words }
}

fn surviving(words: [Word], stop: Stop) -> List<Text> {
  words.filter(word => word.marks.size > stop).map(word => word.text)
}

fn fallen_between(words: [Word], low: Stop, high: Stop) -> List<Text> {
  words.filter(word => low < word.marks.size <= high).map(word => word.text)
}

pub fn Complaint.version(self, stop: Stop) -> List<Text> { surviving(@words, stop) }

// Returns the words that are lost on the way up to this stop from the one below.
pub fn Complaint.dropped(self, stop: UpperStop) -> List<Text> {
  fallen_between(@words, stop - 1, stop)
}

// Returns the words that don't reach the top.
pub fn Complaint.all_dropped(self) -> List<Text> {
  claim every text: Text {
    result.count_of(text) == @version(0).count_of(text) - @version(top).count_of(text)
  }

  prove every text: Text {
    fallen_between(@words, 0, top).count_of(text)
      == @version(0).count_of(text) - @version(top).count_of(text)
  } by {
    every_word_stays_or_falls(@words, 0, top, text)
  }

  fallen_between(@words, 0, top)
}

pub fn Complaint.text(self, stop: Stop) -> Text { punctuate(@words, stop) }

// Writes out the words that are left at a stop, with a capital at the start of each sentence.
// In a poem, a mark may end with a line break, or with two for a new stanza.
pub fn punctuate(words: [Word], stop: Stop) -> Text {
  var written = "", starts_sentence = true
  for word in words {
    mark = word.marks.get(stop) else continue
    if not written.is_empty() and not written.ends_with("\n") { written.add(" ") }
    written.add(if starts_sentence { capitalized(word.text) + mark } else { word.text + mark })
    starts_sentence = mark.trim() is "." | "?" | "!" or mark.ends_with("\n\n")
  }

  written
}

pub fn starts_with_vowel(word: Str) -> Bool {
  word.first_bytes(1).lower_ascii() is "a" | "e" | "i" | "o" | "u"
}

fn capitalized(text: Str) -> Text {
  first = text.chars.first() else return ""
  "{unicode.title_char(first)}{text[first.utf8_size()..]}"
}

// Whether `kept` can be made from `whole` purely by removing words.
spec fn is_left_of(kept: [Text], whole: [Text]) -> Bool {
  if kept.size == 0 { return true }
  if whole.size == 0 { return false }
  is_left_of(kept, whole[..whole.size - 1])
    or (kept[kept.size - 1] == whole[whole.size - 1]
      and is_left_of(kept[..kept.size - 1], whole[..whole.size - 1]))
}

pub proof fn climbing_only_removes_words(complaint: Complaint, stop: UpperStop) {
  claim is_left_of(complaint.version(stop), complaint.version(stop - 1))
  claim 0 < complaint.version(stop).size < complaint.version(stop - 1).size

  survivors_keep_their_order(complaint.words, stop)
  every_word_stays_or_falls(complaint.words, stop - 1, stop, "")
}

proof fn survivors_keep_their_order(words: [Word], stop: UpperStop) {
  claim is_left_of(
    words.filter(word => word.marks.size > stop).map(word => word.text),
    words.filter(word => word.marks.size > stop - 1).map(word => word.text),
  )

  if words.size > 0 { survivors_keep_their_order(words[..words.size - 1], stop) }
}

// What's reported as dropped is exactly what went missing from the complaint.
pub proof fn dropped_words_really_fell(complaint: Complaint, stop: UpperStop, text: Text) {
  claim complaint.dropped(stop).count_of(text)
    == complaint.version(stop - 1).count_of(text) - complaint.version(stop).count_of(text)

  every_word_stays_or_falls(complaint.words, stop - 1, stop, text)
}

proof fn every_word_stays_or_falls(words: [Word], low: Stop, high: Stop, text: Text) {
  require low <= high

  spec below = words.filter(word => word.marks.size > low).map(word => word.text)
  spec above = words.filter(word => word.marks.size > high).map(word => word.text)
  spec fallen = words.filter(word => low < word.marks.size <= high).map(word => word.text)
  claim below.size == above.size + fallen.size
  claim below.count_of(text) == above.count_of(text) + fallen.count_of(text)

  if words.size > 0 {
    every_word_stays_or_falls(words[..words.size - 1], low, high, text)
  }
}
