// The passengers' names, as the player gives them.
import printf
import random
import unicode
import ./matching

const strangers: List<Text> = [
  "Agatha", "Barnaby", "Cordelia", "Desmond", "Eudora", "Fitzroy", "Griselda", "Horace",
  "Isolde", "Jocelyn", "Lavinia", "Montague", "Octavia", "Peregrine", "Rosamund", "Tarquin",
]

// How many ride when the steward has to make up the numbers.
const usual_load = 5

// The writing uses a name as subject and object alike, and in the third person, so none of these
// would fit it.
const pronouns: List<Text> = [
  "i", "me", "myself", "you", "yourself", "he", "him", "she", "her", "it", "we", "us", "they",
  "them",
]

pub type Roster { pub readonly names: List<Text>, seats: Map<Text, Size> }
  claim every name in @names { not pronouns.has(matching.key(name)) }

// Why a name didn't board. Each holds the name as it was spelled.
pub type Refusal = pronoun(Text) | already_aboard(Text)

pub fn Roster.new() -> Roster { Roster { names: [], seats: Map() } }

// Spaces a name evenly, and makes it safe to print.
fn tidy(typed: Str) -> Text { printf.replace_control_chars(unicode.words(typed).join(" ")) }

// Commas separate names, and so does the word "and".
fn names_in(line: Str) -> List<Text> {
  var names = List<Text>()
  for piece in line.split(',') {
    for words in unicode.words(piece).split_where(word => word.equals_no_case_ascii("and")) {
      if not words.is_empty() { names.push(tidy(words.join(" "))) }
    }
  }

  names
}

// Seats everybody in a list, and returns those who were refused, in the order typed.
pub fn Roster.board(edit self, line: Str) -> List<Refusal> {
  var refused = List<Refusal>()
  for name in names_in(line) {
    key = matching.key(name)
    if pronouns.has(key) {
      refused.push(:pronoun(name))
    } else if @seats.has(key) {
      refused.push(:already_aboard(name))
    } else {
      @seats[key] = @names.size
      @names.push(name)
    }
  }

  refused
}

// Finds a passenger by name, or else by the number on the card, which counts from 1.
pub fn Roster.find(self, typed: Str) -> Size? {
  runner = tidy(typed)
  if @seats.get(matching.key(runner)) is some(seat) { return seat }
  number = try card_number(runner)
  if 1 <= number <= @names.size { number - 1 } else { none }
}

// The standings print a number as "No. 2", and the card as "2.".
fn card_number(typed: Str) -> Int? {
  lower = typed.lower_ascii()
  digits = lower.strip_prefix("no.") else lower.trim_prefix("no")
  digits.trim_start().trim_suffix(".").to_int()
}

// It takes two to quarrel. Returns the strangers who had to be added.
pub fn Roster.make_up_numbers(edit self, edit rng: random.Rng) -> List<Text> {
  named = @names.size
  if named >= 2 { return [] }
  for stranger in rng.sample(strangers, strangers.size) {
    if @names.size < usual_load { _ = @board(stranger) }
  }

  @names[named..]
}
