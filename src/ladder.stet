// A ladder is a sentence written out in full for each stop, one rung to a stop:
//
//     I would like you removed, along with your {bad} {thing}.
//       I would like your {bad} {thing}.
//         I like your {thing}.
//
// Writing every rung is what keeps them grammatical. Reading a ladder lines each rung up with the
// one before, and refuses it unless it only leaves words out. Sentences are written without their
// opening capitals, so that a word is spelled the same wherever it comes to stand.
//
// An @ marks a name that's being spoken to, which goes without its "the". So "I blame {other}." can
// be followed by "I am single, {@other}.", where the Vicar's "the" falls like any other word.
import ./complaint { Mark, Word }
import ./outline { Entry, Mistake }

// A word, or a slot in braces, with the punctuation after it on each rung that it reaches.
// `text` never has the @. A name is whole on the first `whole_rungs`, and spoken to on the rest.
pub data Token { text: Text, marks: List<Mark>, whole_rungs: Int }

pub type Ladder { pub readonly tokens: List<Token>, pub readonly rungs: Int }

// The phrase that fills each slot, by the slot's name.
pub type Slots = Map<Text, Text>

const punctuation = ascii_set(",.;:?!")

pub fn Token.slot(self) -> Str? { (try @text.strip_prefix("\{")).strip_suffix("}") }

fn read_rung(rung: Str) -> List<Token> {
  var tokens = List<Token>()
  for written in rung.words() {
    at = written.find_in(punctuation) else written.size
    mistake = Mistake { line: rung, problem: "has {written}, which is neither a word nor a slot" }
    mark = Mark.of(written[at..]) else fail mistake
    token = match written[..at].strip_prefix("\{@") {
      some(rest) => Token { text: "\{{rest}", marks: [mark], whole_rungs: 0 }
      none => Token { text: written[..at], marks: [mark], whole_rungs: 1 }
    }

    if at == 0 or (written.has('{') and token.slot() is none) { fail mistake }
    tokens.push(token)
  }

  tokens
}

pub fn Ladder.parse(rungs: [Text]) -> Ladder {
  require rungs.size > 0

  var tokens = read_rung(rungs[0])
  for height in 1..rungs.size {
    kept = read_rung(rungs[height])
    var matched = 0, dropped = 0
    for edit token in tokens {
      if token.marks.size < height { continue }
      if kept.get(matched) is some(next) and next.text == token.text {
        if token.whole_rungs < height and next.whole_rungs > 0 {
          fail Mistake { line: rungs[height], problem: "would give {next.text} back its \"the\"" }
        }

        token.marks.extend(next.marks)
        token.whole_rungs += next.whole_rungs
        matched += 1
      } else {
        dropped += 1
      }
    }

    if kept.get(matched) is some(stray) {
      fail Mistake { line: rungs[height], problem: "adds or moves \"{stray.text}\"" }
    }

    if dropped == 0 {
      fail Mistake { line: rungs[height], problem: "drops nothing" }
    }
  }

  Ladder { tokens, rungs: rungs.size }
}

// Returns a ladder for each way down from each of these entries.
pub fn parse_all(entries: [Entry]) -> List<Ladder> {
  entries.flat_map(entry => entry.paths()).map(rungs => Ladder.parse(rungs))
}

// Ladders that fork from the same sentence have this in common.
pub fn Ladder.first_rung(self) -> Text { @tokens.map(token => token.text).join(" ") }

// Returns the same ladder, but staying on one rung for two stops.
pub fn Ladder.lingering(self, rung: Size) -> Ladder {
  require rung < @rungs

  var tokens = copy @tokens
  for edit token in tokens {
    if rung < token.marks.size { token.marks.insert(rung, copy token.marks[rung]) }
    if rung < token.whole_rungs { token.whole_rungs += 1 }
  }

  Ladder { tokens, rungs: @rungs + 1 }
}

// Fills the slots. A slot's words all fall together, but for the "the" of a name that's spoken to,
// and its punctuation follows the last of them. That one is always said, even if it's "the".
pub fn Ladder.words(self, slots: Slots) -> List<Word> {
  var words = List<Word>()
  for token in @tokens {
    phrase: Str = if token.slot() is some(name) {
      slots.get(name) else panic("nothing fills the slot {name}")
    } else {
      token.text
    }

    parts = phrase.words().list()
    articles = parts.find_where(part => not part.equals_no_case_ascii("the")) else parts.size
    for at, text in parts {
      marks = if at == parts.size - 1 {
        copy token.marks
      } else {
        List.filled(if at < articles { token.whole_rungs } else { token.marks.size }, Mark(""))
      }

      if not marks.is_empty() { words.push(Word { text, marks }) }
    }
  }

  words
}
