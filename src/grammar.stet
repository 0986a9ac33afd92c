// Everything in grammar/, read when the program is built, so a slip in it stops the build.
import ./ladder { Ladder }
import ./outline { Entry, Lexicon }
import ./plot { Plot }

pub data Voice {
  description: Text,
  lexicon: Lexicon,
  boasts: List<Ladder>,
  openers: List<Plot>,
  replies: List<Plot>,
}

pub data Possession { name: Text, lexicon: Lexicon, grievances: List<Ladder> }

pub data Retorts {
  authorities: List<Text>,
  first: List<Ladder>,
  replying: List<Ladder>,
  butting_in: List<Ladder>,
  changing_the_subject: List<Ladder>,
}

// Sentences, by the heading that they're listed under.
pub type Sections = Map<Text, List<Ladder>>

const openers_file: [u8] = embed "../grammar/openers.txt"
const replies_file: [u8] = embed "../grammar/replies.txt"
const bystanders_file: [u8] = embed "../grammar/bystanders.txt"
const voices_file: [u8] = embed "../grammar/voices.txt"
const possessions_file: [u8] = embed "../grammar/possessions.txt"
const retorts_file: [u8] = embed "../grammar/retorts.txt"
const phrases_file: [u8] = embed "../grammar/phrases.txt"
const steward_file: [u8] = embed "../grammar/steward.txt"
const cabin_file: [u8] = embed "../grammar/cabin.txt"
const poems_file: [u8] = embed "../grammar/poems.txt"

pub const openers: List<Plot> = read_file(openers_file, entries => plot.parse_all(entries))
pub const replies: List<Plot> = read_file(replies_file, entries => plot.parse_all(entries))
pub const bystanders: List<Plot> = read_file(bystanders_file, entries => plot.parse_all(entries))
pub const voices: List<Voice> = read_file(voices_file, entries => entries.map(read_voice))

pub const possessions: List<Possession> =
  read_file(possessions_file, entries => entries.map(read_possession))

pub const retorts: Retorts = read_file(retorts_file, entries => read_retorts(entries[0]))
pub const phrases: Lexicon = read_file(phrases_file, entries => entries[0].lexicon())
pub const commentary: Sections = read_file(steward_file, entries => read_sections(entries[0]))
pub const cabin: Sections = read_file(cabin_file, entries => read_sections(entries[0]))
pub const stanzas: Sections = read_file(poems_file, entries => read_sections(entries[0]))
pub const vocabulary: Lexicon = read_file(poems_file, entries => entries[1].lexicon())

fn read_voice(entry: Entry) -> Voice {
  Voice {
    description: entry.text,
    lexicon: entry.lexicon(),
    boasts: ladder.parse_all(entry.section("boasts")),
    openers: plot.parse_all(entry.section("openers")),
    replies: plot.parse_all(entry.section("replies")),
  }
}

fn read_possession(entry: Entry) -> Possession {
  Possession {
    name: entry.text,
    lexicon: entry.lexicon(),
    grievances: ladder.parse_all(entry.section("grievances")),
  }
}

fn read_retorts(entry: Entry) -> Retorts {
  Retorts {
    authorities: entry.lexicon()["authority"],
    first: ladder.parse_all(entry.section("first")),
    replying: ladder.parse_all(entry.section("replying")),
    butting_in: ladder.parse_all(entry.section("butting in")),
    changing_the_subject: ladder.parse_all(entry.section("changing the subject")),
  }
}

fn read_sections(entry: Entry) -> Sections {
  Map.of_pairs(entry.children.map(child => (child.text, ladder.parse_all(child.children))))
}

fn read_file<T: Owned>(file: [u8], parse: fn([Entry]) -> T fails outline.Mistake) -> T {
  text = file.utf8() else panic("the grammar is UTF-8")
  parse(outline.parse(text)) catch mistake { panic("grammar: {mistake.line} {mistake.problem}") }
}
