// At the top, a child makes a poem out of the dropped words.
import ./cabin
import ./complaint { Gap, Word, punctuate, reads_as }
import ./dealer { Dealer }
import ./grammar
import ./ladder { Ladder, Token }
import ./outline { Lexicon }
import ./quarrel { Passenger }

// Line breaks are kept as the gaps after words, so these are the poem's words and nothing else.
// The title is kept as it's printed, in capitals, whoever chose it.
pub data Poem { title: List<Word>, stanzas: List<Word> }
  where title.all(word => word.marks.size > 0) and stanzas.all(word => word.marks.size > 0)

// How many of each word there are.
pub type Tally = Map<Text, Int>

const parts: List<Text> = ["title", "opening", "middle", "turn", "ending"]

// Returns the words that she picks for her title and her stanzas, spelled as they were dropped.
pub fn compose(passengers: [Passenger], edit dealer: Dealer) -> List<Word> {
  claim every text: Text {
    result.count(word => word.text == text)
      <= passengers.sum(passenger => cabin.times_dropped(passenger, text))
  }

  adrift = tally(cabin.adrift(passengers))
  vocabulary = vocabulary_for(passengers, adrift, edit dealer)
  var words = List<Word>()
  for part in parts {
    // The poem so far can always be paid for. The prover can find this, but only slowly.
    invariant every text: Text {
      words.count(word => word.text == text) <= supply(adrift, text)
    }

    var stanzas = copy grammar.stanzas[part]
    dealer.rng.shuffle(edit stanzas)
    stanzas.extend(grammar.stanzas["last resort"])
    for stanza in stanzas {
      // A stanza that's passed over costs nothing.
      invariant every text: Text {
        words.count(word => word.text == text) <= supply(adrift, text)
      }

      longer = with_stanza(words, stanza, vocabulary, edit dealer) else continue
      if can_afford(longer, adrift) {
        words = longer
        break
      }
    }
  }

  words
}

pub fn supply(counts: Tally, text: Text) -> Int { counts.get(text) else 0 }

fn tally(words: [Text]) -> Tally {
  claim every text: Text { supply(result, text) == words.count_of(text) }

  var counts = Tally()
  for word in words { counts.increment(word) }

  counts
}

fn can_afford(words: [Word], adrift: Tally) -> Bool {
  words.all(word => words.count(each => each.text == word.text) <= supply(adrift, word.text))
}

// The words that the child both knows and can reach. The subject is a possession that was dropped
// often enough to come round again after the title.
fn vocabulary_for(passengers: [Passenger], adrift: Tally, edit dealer: Dealer) -> Lexicon {
  var vocabulary = copy grammar.vocabulary
  vocabulary["name"] = passengers.map(passenger => passenger.name)
  vocabulary["anything"] = adrift.keys().filter(word => word.size > 4)
  for _, edit known in vocabulary { known.retain(word => adrift.has(word)) }

  var subjects = passengers.map(passenger => Text(passenger.possession.words().last() else ""))
  dealer.rng.shuffle(edit subjects)
  subject = subjects.max_by(each => min(supply(adrift, each), 3)) else panic("the car is empty")
  for _, edit known in vocabulary { known.retain(word => word != subject) }
  vocabulary["subject"] = [subject]
  vocabulary
}

// Returns none if the child has no word for one of the stanza's slots.
fn with_stanza(
  poem: [Word],
  stanza: Ladder,
  vocabulary: Lexicon,
  edit dealer: Dealer,
) -> List<Word>? {
  var words = copy poem
  if not words.is_empty() { break_line(edit words, :stanza) }
  for token in stanza.tokens {
    if token.text == "/" {
      break_line(edit words, :line)
    } else {
      text = try choose_word(token, words, vocabulary, edit dealer)
      words.push(Word { text, marks: token.marks })
    }
  }

  words
}

fn break_line(edit words: List<Word>, gap: Gap) { words[words.size - 1].gap = gap }

fn choose_word(token: Token, so_far: [Word], vocabulary: Lexicon, edit dealer: Dealer) -> Text? {
  kind = token.slot() else return token.text
  follows_a = so_far.last() is some(last) and last.text == "a"
  dealer.rng.choice(vocabulary[kind].filter(word => {
    is_new = kind == "subject" or not so_far.any(used => used.text == word)
    is_new and not (follows_a and complaint.starts_with_vowel(word))
  }))
}

// Her title runs up to the first blank line. Short of a last resort, it has only the grammar's own
// words. ASCII capitals are enough for those, and let the claim say exactly what changes.
pub fn Poem.of(words: [Word]) -> Poem {
  require words.all(word => word.marks.size > 0)
  claim result.title.size <= words.size and result.stanzas == words[result.title.size..]
  claim every at, word in result.title { word.text == words[at].text.upper_ascii() }

  size = words.find_where(word => word.gap == :stanza).map(last => last + 1) else words.size
  title = words[..size].map(word => Word { ..word, text: word.text.upper_ascii() })
  Poem { title, stanzas: words[size..] }
}

pub spec fn Poem.title_words(self) -> [Text] { @title.map(word => Text(word.text)) }

// Takes words that are already in capitals.
pub fn Poem.with_title(self, words: [Text]) -> Poem {
  require words.size > 0
  claim result.title_words() == words and result.stanzas == @stanzas

  var title = words.map(text => Word { text, marks: [""] })
  break_line(edit title, :stanza)
  Poem { title, stanzas: @stanzas }
}

// The title comes first, and there's a blank line between stanzas.
pub fn Poem.text(self) -> Text {
  claim reads_as(result.word_list(), (@title + @stanzas).map(word => Text(word.text)))

  punctuate(@title + @stanzas, 0)
}
