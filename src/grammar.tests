import ./complaint { punctuate, starts_with_vowel, top }
import ./ladder { Slots }
import ./plot { Landing }
import ./written { Choices }

test "every landing is used" {
  landing = each(Landing.all)
  expect (openers + replies + bystanders).any(plot => plot.landing == landing)
}

test "whichever way an exchange opens, it could have got there by another road" {
  for opener in openers {
    expect openers.count(plot => plot.landing == opener.landing) >= 2
  }
}

test "every opener has several replies, and every reply has several bystanders" {
  for opener in openers {
    expect replies.count(plot => plot.answers.has(opener.landing)) >= 3
  }

  for reply in replies {
    expect bystanders.count(plot => plot.answers.has(reply.landing)) >= 2
  }
}

test "every reply and bystander answers things that can be said" {
  for (responses, causes) in [(replies, openers), (bystanders, replies)] {
    for response in responses {
      expect not response.answers.is_empty()
      expect response.answers.all(landing => causes.any(plot => plot.landing == landing))
    }
  }
}

test "a voice's own plots land where there's an answer waiting" {
  for voice in voices {
    for own in voice.openers { expect openers.any(plot => plot.landing == own.landing) }
    for own in voice.replies { expect replies.any(plot => plot.landing == own.landing) }
  }
}

test "every voice fills the same slots, with words that no other voice uses" {
  var heard = Set<Text>()
  for voice in voices {
    expect voice.lexicon.keys() == ["bad", "vile", "dear", "now", "fool", "form"]
    for _, choices in voice.lexicon {
      for phrase in choices { expect heard.add(phrase) }
    }
  }
}

test "every grievance names the possession, and insults it" {
  for possession in possessions {
    expect possession.lexicon.keys() == ["harmed", "handle"]
    for grievance in possession.grievances {
      expect grievance.first_rung().contains("your \{vile} {possession.name}")
    }
  }
}

// What's said before the plot.
fn preambles() -> List<Ladder> {
  retorts.first
    + retorts.replying
    + retorts.butting_in
    + retorts.changing_the_subject
    + voices.flat_map(voice => voice.boasts)
    + possessions.flat_map(possession => possession.grievances)
}

fn ladders_of(plots: [Plot]) -> List<Ladder> { plots.map(each => each.ladder) }

fn spoken_by_passengers() -> List<Ladder> {
  own = voices.flat_map(voice => voice.openers + voice.replies)
  preambles() + ladders_of(openers + replies + bystanders + own)
}

fn all_in(sections: Sections) -> List<Ladder> { sections.values().flat_map(ladders => ladders) }

fn expect_only_slots(ladders: [Ladder], known: Str) {
  for each in ladders {
    for token in each.tokens {
      if token.slot() is some(name) { expect known.words().has(name) }
    }
  }
}

test "each sentence only has slots that are filled where it's spoken" {
  always_known = "bad vile dear now fool harmed handle relative since you thing mine higher"
  after_first = "{always_known} last lower insult"
  expect_only_slots(retorts.first + ladders_of(openers), always_known)
  expect_only_slots(retorts.replying + retorts.changing_the_subject, after_first)
  expect_only_slots(ladders_of(replies), after_first)
  expect_only_slots(retorts.butting_in + ladders_of(bystanders), "{after_first} other")
  for voice in voices {
    expect_only_slots(voice.boasts + ladders_of(voice.openers + voice.replies), always_known)
  }

  for possession in possessions { expect_only_slots(possession.grievances, always_known) }
  expect_only_slots(all_in(commentary), "who words place mine landing form")
  expect_only_slots(all_in(cabin), "word who mine")
  expect_only_slots(all_in(stanzas), "subject name anything {vocabulary.keys().join(" ")}")
}

test "every preamble changes on the way up, and has gone by the top" {
  for preamble in preambles() { expect 2 <= preamble.rungs.size <= top }
}

// These are the slips that leaving words out is likeliest to cause.
test "every rung is a finished sentence, with no stranded article or doubled word" {
  for each in spoken_by_passengers() {
    for rung in 0..each.rungs.size {
      tokens = each.tokens.filter(token => token.marks.size > rung)
      expect tokens[tokens.size - 1].marks[rung] is "." | "?" | "!"
      for at, token in tokens {
        is_mid_phrase = token.marks[rung] == ""
        if token.text is "a" | "an" | "the" | "your" | "my" { expect is_mid_phrase }
        if not is_mid_phrase { continue }
        next = tokens[at + 1]
        expect (each.first_rung(), token.text) != (each.first_rung(), next.text)
        if token.text is "a" | "an" {
          expect next.slot() is none
          expect (next.text, token.text == "an") == (next.text, takes_an(next.text))
        }
      }
    }
  }
}

fn takes_an(word: Str) -> Bool {
  word == "hour" or (starts_with_vowel(word) and word != "union")
}

// Enough verbs to find one in every sentence. A new sentence may need a new one.
const verbs: List<Str> = `
  am is are was were have has had do does did will would shall should can cannot could may must
  accepts ask bite blame breathe buried calls came care charge come count cut dance dare defy
  demand deserve doubt dream dreams eat envy fall find foresaw forgive gave get give go hate help
  hold insist keep keeps kiss know lead let like live lives looks lost love made make marry matter
  mind miss need needs object overpower played plead pray propose prove push put remember remind
  resent run said saw say see sighs sleep smacked spare speak spend stand stay stole take tell
  tells thank think thought took trust try understands visit want wants wish {handle} {harmed}
  `.words()
  .list()

// These are meant to have no verb.
const fragments: List<Str> = [
  "yes",
  "no",
  "never",
  "what",
  "anyone",
  "goodbye",
  "delicious",
  "encore",
  "why not",
  "there there",
  "a thousand times yes",
  "no objection",
  "no further questions",
  "wrong elevator",
  "\{insult}",
  "permission granted",
  "permission to be taken for granted",
  "not in front of my \{mine}",
  "what a beautiful \{thing}",
  "what about me",
  "what about me and my hat",
  "what about \{other} sitting on me and my hat",
]

// The words of every sentence on every rung. A semicolon ends one too.
fn every_sentence() -> List<List<Text>> {
  var sentences = List<List<Text>>(), words = List<Text>()
  for each in spoken_by_passengers() {
    for rung in 0..each.rungs.size {
      for token in each.tokens {
        mark = token.marks.get(rung) else continue
        words.push(token.text)
        if mark is "." | "?" | "!" | ";" { sentences.push(replace(edit words, [])) }
      }
    }
  }

  sentences
}

test "no sentence loses its verb" {
  verbless = every_sentence().filter(words => not words.any(word => verbs.has(word)))
  expect verbless.map(words => words.join(" ")).filter(each => not fragments.has(each)) == []
}

test "I and we are followed by a verb that agrees with them" {
  expect every_sentence().filter(has_stranded_subject).map(words => words.join(" ")) == []
}

fn has_stranded_subject(words: [Text]) -> Bool {
  for at, subject in words {
    if subject is not "I" | "we" { continue }

    // A question puts the verb first.
    if at > 0 and words[at - 1] is "must" | "may" | "can" | "do" { continue }
    verb = words[at + 1..].first_where(word => not asides.has(word)) else return true
    if not verbs.has(verb) or is_third_person(verb) { return true }
    if verb == (if subject == "I" { "are" } else { "am" }) { return true }
  }

  false
}

// What comes between a subject and its verb, as in "I for one" and "I, or anyone of my standing".
const asides: List<Str> =
  "never all distinctly secretly who for one or anyone of my standing".words().list()

fn is_third_person(verb: Str) -> Bool { verb.ends_with("s") and verb is not "was" | "miss" }

// The words of every rung, each with its mark.
fn rungs_of(ladders: [Ladder]) -> List<List<Text>> {
  ladders.flat_map(each => List.filled_by(each.rungs.size, rung => {
    each.tokens.filter_map(token => token.marks.get(rung).map(mark => token.text + mark))
  }))
}

fn is_name(word: Str) -> Bool {
  ["you", "last", "other", "who", "name"].any(slot => word.starts_with("\{{slot}}"))
}

fn has_mark(word: Str) -> Bool { word.last_bytes(1) is "," | "." | ";" | ":" | "?" | "!" }

// Words that any name can follow, even "the Smiths". So there's no article or adjective here, and
// no verb that would have to agree with the name. A new sentence may need a new one.
const before_any_name: List<Str> = `
  about and around at between blame by catching envy for from give if is it's mind on over
  still that to trust what
  `.words()
  .list()

test "any name can follow the word before it" {
  var unfit = List<Text>()
  for words in rungs_of(spoken_by_passengers() + [commentary, cabin, stanzas].flat_map(all_in)) {
    for at in 1..words.size {
      (before, word) = (words[at - 1], words[at])
      if is_name(word) and not has_mark(before) and not before_any_name.has(before) {
        unfit.push_unique("{before} {word}")
      }
    }
  }

  expect unfit == []
}

// Words that read the same after "Ann" as after "the Smiths". So do those that end in -ed or -ing.
const after_any_name: List<Str> = "a and can did from had may said up yet".words().list()

// In a tie, {who} is always several people.
fn about_one_passenger() -> List<Ladder> {
  var calls = copy commentary
  calls.retain((topic, _) => topic is not "share the lead" | "dead heat")
  spoken_by_passengers() + [calls, cabin, stanzas].flat_map(all_in)
}

// Returns the word that would be the verb, if the name at this position were its subject.
fn word_after_name(words: [Text], at: Size) -> Text? {
  if has_mark(words[at]) and words.get(at + 1) != "who" { return none }
  if at >= 2 and words[at - 2..at] == ["you", "and"] { return none }
  next = try words[at + 1..].first_where(word => word != "who" and not word.ends_with("ly"))
  Text(next.trim_chars(ascii_set(",.;:?!")))
}

test "any name, singular or plural, can be followed by the word after it" {
  var unfit = List<Text>()
  for words in rungs_of(about_one_passenger()) {
    for at, name in words {
      if not is_name(name) { continue }
      next = word_after_name(words, at) else continue
      if not (after_any_name.has(next) or next.ends_with("ed") or next.ends_with("ing")) {
        unfit.push_unique("{name} {next}")
      }
    }
  }

  expect unfit == []
}

test "on every rung, at every pace, a name loses the just where it's spoken to" {
  name = each("the Vicar", "THE Old Firm", "The The", "the the Vicar", "the", "Theo the Great")
  var wrong = List<Text>()
  for sentence in spoken_by_passengers() {
    var slots = Slots(), choices = Choices()
    for token in sentence.tokens {
      slot = token.slot() else continue
      slots[slot] = if is_name(token.text) { name } else { "the King" }
      choices[slot] = [slots[slot]]
    }

    for paced in List.filled_by(sentence.rungs.size, rung => sentence.lingering(rung))
        + [sentence] {
      for stop, rung in rungs_of([paced]).first_items(top + 1) {
        said = punctuate(paced.words(slots), stop)
        reading = written.read_sentence(said, rung.join(" "), choices)
        if reading?.rest != "" { wrong.push_unique(said) }
      }
    }
  }

  expect wrong == []
}

test "the child only knows words that somebody can drop" {
  var sayable = Set.of(spoken_by_passengers().flat_map(each => each.tokens).map(each => each.text))
  lexicons = voices.map(each => each.lexicon) + possessions.map(each => each.lexicon) + [phrases]
  slot_phrases = lexicons.flat_map(lexicon => lexicon.values().flat_map(choices => choices))
  for phrase in slot_phrases + retorts.authorities {
    for word in phrase.words() { sayable.add(word) }
  }

  literals = all_in(stanzas).flat_map(each => each.tokens).filter(token => token.slot() is none)
  known = vocabulary.values().flat_map(words => words) + literals.map(token => token.text)
  expect known.filter(word => word != "/" and not sayable.has(word)) == []
}
