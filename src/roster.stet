// The passengers' names, as the player gives them.
import printf
import random
import unicode

const strangers: List<Text> = [
  "Agatha", "Barnaby", "Cordelia", "Desmond", "Eudora", "Fitzroy", "Griselda", "Horace",
  "Isolde", "Jocelyn", "Lavinia", "Montague", "Octavia", "Peregrine", "Rosamund", "Tarquin",
]

// How many ride when the steward has to make up the numbers.
const usual_load = 5

pub type Roster { pub readonly names: List<Text>, seats: Map<Text, Size> }

pub fn Roster.new() -> Roster { Roster { names: [], seats: Map() } }

// Spaces a name evenly, and makes it safe to print.
fn tidy(typed: Str) -> Text { printf.replace_control_chars(unicode.words(typed).join(" ")) }

// Seats everybody in a list with commas, and returns the names that were already taken.
pub fn Roster.board(edit self, line: Str) -> List<Text> {
  var refused = List<Text>()
  for typed in line.split(',') {
    name = tidy(typed)
    if name.is_empty() { continue }
    key = unicode.name_key(name)
    if @seats.has(key) {
      refused.push(name)
    } else {
      @seats[key] = @names.size
      @names.push(name)
    }
  }

  refused
}

// It takes two to quarrel. Returns the strangers who had to be added.
pub fn Roster.make_up_numbers(edit self, edit rng: random.Rng) -> List<Text> {
  named = @names.size
  if named >= 2 { return [] }
  for stranger in rng.sample(strangers, strangers.size) {
    if @names.size < usual_load { _ = @board(stranger) }
  }

  @names[named..]
}

test "names are tidied, and each boards once" {
  var roster = Roster.new()
  expect roster.board("  Lady \t Crumb ,, Bo,\u{1b}[2J").is_empty()
  expect roster.board("BO, Zoë, lady crumb") == ["BO", "lady crumb"]
  expect roster.names == ["Lady Crumb", "Bo", "\u{fffd}[2J", "Zoë"]
}

test "strangers only board when there's nobody to quarrel with" (seed: Int) {
  for (line, added) in [("", 5), ("Horace", 4), ("Ann, Bo", 0)] {
    var roster = Roster.new(), rng = random.new(seed)
    _ = roster.board(line)
    expect roster.make_up_numbers(edit rng).size == added
    expect Set.of(roster.names).size == roster.names.size
  }
}
