// Plays the real main on a simulated machine, for the tests of every subject. page.tests reads what
// it prints, and speeches.tests has what the steward should say.
import unicode
import server/scenarios { run_command }
import ./main
import ./page { Ride, read_ride }

pub fn with_program(scene: fn()) { scenarios.run(main.main, autostart: false, scene) }

pub fn play(ticket: Int, input: Str) -> Text {
  result = run_command("--ticket={ticket}", input: input)
  expect result.exit_code == 0 and result.stderr == ""
  result.stdout
}

pub const five: List<Text> = ["Ann", "Bo", "Cy", "Di", "Ed"]

// The lines that board these passengers, and close the doors.
pub fn boarding(names: [Text]) -> Text { "{names.join(", ")}\n\n" }

// The blank lines that go from the ground to the top.
pub const to_the_top = "\n\n\n\n"

// The blank lines that go from the ground to the top, and hear the poem.
pub const to_the_end = "\n\n\n\n\n"

// Rides with one bet, by name, on the passenger that `pick` counts round to.
pub fn ride_of(ticket: Int, names: [Text], pick: u8 = 0) -> Ride {
  backed = Int(pick) % names.size
  read_ride(play(ticket, "{boarding(names)}{names[backed]}\n"), names, backed)
}

pub type CarSize = Int where 2 <= it <= everybody.size

// There are more of these than voices, possessions or authorities, and many are awkward.
const everybody: List<Text> = [
  "Ann",
  "Lady Agatha Crumb",
  "Zoë",
  "\{thing}",
  "goose",
  "Mr. I",
  "the",
  "émile",
  "2",
  "Bo Jr.",
  "/",
  "a",
  "Who?",
  "Yahoo!",
  "李 白",
  "Cy & Di",
  "Stratford on Avon",
  "The Right Honourable Sir Peregrine Fitzroy of the Isles",
]

// These start anywhere in `everybody`.
pub fn awkward_names(ticket: Int, size: CarSize) -> List<Text> {
  first = ticket.floor_mod(everybody.size)
  List.filled_by(size, at => everybody[(first + at) % everybody.size])
}

// Each bit of `capitals` swaps the case of one letter.
pub fn recased(text: Str, capitals: Int) -> Text {
  var typed = ""
  for at, letter in text.char_list() {
    is_swapped = at < 8 and (capitals >> at) & 1 == 1
    other = if unicode.is_upper(letter) {
      unicode.lower_char(letter)
    } else {
      unicode.upper_char(letter)
    }

    typed.push_char(if is_swapped { other } else { letter })
  }

  typed
}

// Each bit of `curls` curls one of the first eight apostrophes.
pub fn curled(text: Str, curls: u8) -> Text {
  var typed = "", left = curls
  for char in text.chars {
    typed.push_char(if char == '\'' and left % 2 == 1 { '’' } else { char })
    if char == '\'' { left /= 2 }
  }

  typed
}

// These share words with one another, and with the grammar.
pub fn names_with_apostrophes(curls: u8) -> List<Text> {
  listed = curled("O'Brien, Pat O'Brien, m'lud, Almighty's aunt, Rock'n'Roll", curls)
  listed.split_text(", ").map(name => Text(name))
}
