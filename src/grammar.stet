// Everything in grammar/, read when the program is built, so a slip in it stops the build.
import ./ladder { Ladder }
import ./outline { Entry, Lexicon }
import ./plot { Plot }

pub data Voice { description: Text, lexicon: Lexicon, boasts: List<Ladder>, openers: List<Plot> }
pub data Possession { name: Text, lexicon: Lexicon, grievances: List<Ladder> }

const openers_file: [u8] = embed "../grammar/openers.txt"
const replies_file: [u8] = embed "../grammar/replies.txt"
const bystanders_file: [u8] = embed "../grammar/bystanders.txt"
const voices_file: [u8] = embed "../grammar/voices.txt"
const possessions_file: [u8] = embed "../grammar/possessions.txt"

pub const openers: List<Plot> = read_file(openers_file, entries => plot.parse_all(entries))
pub const replies: List<Plot> = read_file(replies_file, entries => plot.parse_all(entries))
pub const bystanders: List<Plot> = read_file(bystanders_file, entries => plot.parse_all(entries))
pub const voices: List<Voice> = read_file(voices_file, entries => entries.map(read_voice))

pub const possessions: List<Possession> =
  read_file(possessions_file, entries => entries.map(read_possession))

fn read_voice(entry: Entry) -> Voice {
  Voice {
    description: entry.text,
    lexicon: entry.lexicon(),
    boasts: ladder.parse_all(entry.section("boasts")),
    openers: plot.parse_all(entry.section("openers")),
  }
}

fn read_possession(entry: Entry) -> Possession {
  Possession {
    name: entry.text,
    lexicon: entry.lexicon(),
    grievances: ladder.parse_all(entry.section("grievances")),
  }
}

fn read_file<T: Owned>(file: [u8], parse: fn([Entry]) -> T fails outline.Mistake) -> T {
  text = file.utf8() else panic("the grammar is UTF-8")
  parse(outline.parse(text)) catch mistake { panic("grammar: {mistake.line} {mistake.problem}") }
}
