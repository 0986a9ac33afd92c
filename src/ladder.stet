// A ladder is a sentence written out in full for each stop, one rung to a stop:
//
//     I would like you removed, along with your {bad} {thing}.
//       I would like your {bad} {thing}.
//         I like your {thing}.
//
// Writing every rung is what keeps them grammatical. Reading a ladder lines each rung up with the
// one before, and refuses it unless it only leaves words out. Sentences are written without their
// opening capitals, so that a word is spelled the same wherever it comes to stand.
//
// An @ marks a name that's being spoken to, which goes without its "the". So "I blame {other}." can
// be followed by "I am single, {@other}.", where the Vicar's "the" falls like any other word.
import ./complaint { Mark, Word, punctuation }
import ./outline { Entry, Mistake }

// A word, or a slot in braces, with the punctuation after it on each rung that it reaches.
// `text` never has the @.
pub data Token { text: Text, marks: List<Mark> }

// Which names a rung speaks to, by their positions among the ladder's tokens.
pub type Rung { spoken_to: List<Size> }

pub type Ladder { pub readonly tokens: List<Token>, pub readonly rungs: List<Rung> }

// A token as it's written on one rung.
data Written { text: Text, mark: Mark, is_spoken_to: Bool }

// The phrase that fills each slot, by the slot's name.
pub type Slots = Map<Text, Text>

fn slot_name(text: Str) -> Str? { (try text.strip_prefix("\{")).strip_suffix("}") }

pub fn Token.slot(self) -> Str? { slot_name(@text) }

fn read_rung(line: Str) -> List<Written> {
  var found = List<Written>()
  for piece in line.words() {
    at = piece.find_in(punctuation) else piece.size
    mistake = Mistake { line, problem: "has {piece}, which is neither a word nor a slot" }
    mark = Mark.of(piece[at..]) else fail mistake
    is_spoken_to = piece.starts_with("\{@")
    text: Text = if is_spoken_to { "\{{piece[2..at]}" } else { piece[..at] }
    if at == 0 or (piece.has('{') and slot_name(text) is none) { fail mistake }
    found.push(Written { text, mark, is_spoken_to })
  }

  found
}

pub fn Ladder.parse(lines: [Text]) -> Ladder {
  require lines.size > 0

  tokens = read_rung(lines[0]).map(written => Token { text: written.text, marks: [] })
  var ladder = Ladder { tokens, rungs: [] }
  for line in lines { ladder.add_rung(line) }
  ladder
}

// Lines a rung up with the tokens that have lasted so far.
fn Ladder.add_rung(edit self, line: Str) {
  kept = read_rung(line)
  var rung = Rung { spoken_to: [] }, matched = 0, dropped = 0
  for at, edit token in @tokens {
    if token.marks.size < @rungs.size { continue }
    if kept.get(matched) is some(next) and next.text == token.text {
      if next.is_spoken_to {
        rung.spoken_to.push(at)
      } else if @rungs.any(earlier => earlier.spoken_to.has(at)) {
        fail Mistake { line, problem: "would give {next.text} back its \"the\"" }
      }

      token.marks.push(next.mark)
      matched += 1
    } else {
      dropped += 1
    }
  }

  if kept.get(matched) is some(stray) {
    fail Mistake { line, problem: "adds or moves \"{stray.text}\"" }
  }

  if dropped == 0 and not @rungs.is_empty() { fail Mistake { line, problem: "drops nothing" } }
  @rungs.push(rung)
}

// Returns a ladder for each way down from each of these entries.
pub fn parse_all(entries: [Entry]) -> List<Ladder> {
  entries.flat_map(entry => entry.paths()).map(lines => Ladder.parse(lines))
}

// Ladders that fork from the same sentence have this in common.
pub fn Ladder.first_rung(self) -> Text { @tokens.map(token => token.text).join(" ") }

// Returns the same ladder, but staying on one rung for two stops.
pub fn Ladder.lingering(self, rung: Size) -> Ladder {
  require rung < @rungs.size

  var slower = copy self
  slower.rungs.insert(rung, @rungs[rung])
  for edit token in slower.tokens {
    if rung < token.marks.size { token.marks.insert(rung, copy token.marks[rung]) }
  }

  slower
}

// Fills the slots. A slot's words all fall together, but for the "the" of a name, which falls at
// the first rung that speaks to him.
pub fn Ladder.words(self, slots: Slots) -> List<Word> {
  var words = List<Word>()
  for at, token in @tokens {
    phrase = token.phrase(slots).words().list()
    if @rungs.find_where(rung => rung.spoken_to.has(at)) is some(rung) {
      articles = leading_articles(phrase)
      add_phrase(edit words, phrase[..articles], List.filled(rung, Mark("")))
      add_phrase(edit words, phrase[articles..], token.marks)
    } else {
      add_phrase(edit words, phrase, token.marks)
    }
  }

  words
}

fn Token.phrase(self, slots: Slots) -> Str {
  name = @slot() else return @text
  slots.get(name) else panic("nothing fills the slot {name}")
}

// How many times a name begins with "the". Its last word is always said, even if it's "the".
fn leading_articles(name: [Str]) -> Size {
  name.find_where(word => not word.equals_no_case_ascii("the")) else name.size - 1
}

// The phrase lasts for as many rungs as it has marks, which follow its last word.
fn add_phrase(edit words: List<Word>, phrase: [Str], marks: [Mark]) {
  if marks.is_empty() { return }
  for at, text in phrase {
    is_last = at == phrase.size - 1
    words.push(Word {
      text,
      marks: if is_last { copy marks } else { List.filled(marks.size, Mark("")) },
    })
  }
}
