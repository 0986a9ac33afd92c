// Everything in grammar/, read when the program is built, so a slip in it stops the build.
import ./outline { Entry }
import ./plot { Plot }

const openers_file: [u8] = embed "../grammar/openers.txt"
const replies_file: [u8] = embed "../grammar/replies.txt"
const bystanders_file: [u8] = embed "../grammar/bystanders.txt"

pub const openers: List<Plot> = read_file(openers_file, entries => plot.parse_all(entries))
pub const replies: List<Plot> = read_file(replies_file, entries => plot.parse_all(entries))
pub const bystanders: List<Plot> = read_file(bystanders_file, entries => plot.parse_all(entries))

fn read_file<T: Owned>(file: [u8], parse: fn([Entry]) -> T fails outline.Mistake) -> T {
  text = file.utf8() else panic("the grammar is UTF-8")
  parse(outline.parse(text)) catch mistake { panic("grammar: {mistake.line} {mistake.problem}") }
}
