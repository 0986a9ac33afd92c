// Boarding: who gets a seat, examples at the doors, and then a model of typed lists.
import server/scenarios
import ./exchanges
import ./page { at_the_doors, from_the_ground, names_on_card, names_settled, read_ride }
import ./player { names_with_apostrophes, play, recased, to_the_top, with_program }
import ./speeches { aboard, already_aboard, not_a_name, placed }

test "names are tidied, and each boards once" {
  var roster = Roster.new()
  expect roster.board("  Lady \t Crumb ,, Bo,\u{1b}[2J").is_empty()
  expect roster.board("BO, Zoë, lady crumb")
    == [:already_aboard("BO"), :already_aboard("lady crumb")]
  expect roster.names == ["Lady Crumb", "Bo", "\u{fffd}[2J", "Zoë"]
}

test "a passenger is found by name before number" {
  var roster = Roster.new()
  _ = roster.board("Lady Crumb, Bo, 1")
  expect ["lady  CRUMB", "2", "1", "3"].map(typed => roster.find(typed)) == [0, 1, 2, 2]
  expect roster.find(each("0", "4", "-1", "Lady", "99999999999999999999")) is none
}

test "strangers only board when there's nobody to quarrel with" (seed: Int) {
  for (line, added) in [("", 5), ("Horace", 4), ("Ann, Bo", 0)] {
    var roster = Roster.new(), rng = random.new(seed)
    _ = roster.board(line)
    expect roster.make_up_numbers(edit rng).size == added
    expect Set.of(roster.names).size == roster.names.size
  }
}

test "the steward's opening words mention 'and' and '&'" with scenarios {
  with_program(() => {
    opening = play(3, "quit\n")
    expect opening.contains(`"and"`) and opening.contains(`"&"`)
  })
}

test "with no input at all, strangers ride to the top" with scenarios {
  with_program(() => {
    output = play(1, "")
    expect output.contains("In you get") and output.contains("== THE TOP")
  })
}

test "a name that's taken is turned away" with scenarios {
  with_program(() => {
    expect play(1, "Ann, Bo\nann\n").contains("{already_aboard("ann")}\n(2 aboard.")
  })
}

test "a pronoun is refused, and the others ride as if it hadn't been typed" with scenarios {
  with_program(() => {
    (ticket, pronoun) = each((3, "me"), (8, "I"))
    output = play(ticket, "Ann, {pronoun}, Bo, Cy\n\nAnn\n")
    expect at_the_doors(output) == [not_a_name(pronoun), aboard(3)]
    expect from_the_ground(output) == from_the_ground(play(ticket, "Ann, Bo, Cy\n\nAnn\n"))
  })
}

test "the doors stay open after a line of pronouns, and a longer name boards" with scenarios {
  with_program(() => {
    output = play(3, "ME and You\nMr He, my aunt\n\n")
    expect at_the_doors(output) == [not_a_name("ME"), not_a_name("You"), aboard(0), aboard(2)]
    expect names_on_card(output) == ["Mr He", "my aunt"]
  })
}

test "the word 'and' separates names as a comma does" with scenarios {
  with_program(() => {
    typed =
      each("Ann, Bo, and Cy", "Ann, Bo and Cy", "Ann AND Bo and and Cy,", "Ann\nBo and\nand Cy")
    expect names_on_card(play(3, typed)) == ["Ann", "Bo", "Cy"]
  })
}

test "two names with 'and' between them need no strangers, and take a bet" with scenarios {
  with_program(() => {
    output = play(3, "Ann and Bo\n\nAnn\n")
    expect names_on_card(output) == ["Ann", "Bo"] and output.contains("One barley sugar on Ann.")
  })
}

test "'&', or 'and' inside a word, separates nothing" with scenarios {
  with_program(() => {
    output = play(3, "Mum & Dad and Andy, Sandy Band, Rock-and-Roll\n\nmum & dad\n")
    expect names_on_card(output) == ["Mum & Dad", "Andy", "Sandy Band", "Rock-and-Roll"]
    expect output.contains("One barley sugar on Mum & Dad.") and not output.contains("Not a runner")
  })
}

test "a semicolon or a Chinese comma separates nothing" with scenarios {
  with_program(() => {
    output = play(3, "Ann; Bo\n李白，杜甫\n")
    expect at_the_doors(output) == [aboard(1), aboard(2)]
    expect read_ride(output, ["Ann; Bo", "李白，杜甫"]).pages[0].rows
      == [["1.", "Ann; Bo", "72 words", "1 to 1"], ["2.", "李白，杜甫", "76 words", "1 to 1"]]
  })
}

test "a line of separators boards nobody, and leaves the doors open" with scenarios {
  with_program(() => {
    expect at_the_doors(play(3, "{each(" and ", ",", "and,AND")}\nAnn, Bo\n"))
      == [aboard(0), aboard(2)]
  })
}

test "refusals come in the order typed, and strangers fill the places" with scenarios {
  with_program(() => {
    output = play(3, "Ann and ann and I\n\n")
    expect at_the_doors(output)[..3] == [already_aboard("ann"), not_a_name("I"), aboard(1)]
    expect names_on_card(output).size == 5 and names_on_card(output)[0] == "Ann"
  })
}

test "O’Brien and O'Brien are one passenger, who is printed as he boarded" with scenarios {
  with_program(() => {
    output = play(1, "O’Brien, O'Brien, Ann, Bo\n\nO'Brien\n{to_the_top}O'Brien\n")
    expect at_the_doors(output) == [already_aboard("O'Brien"), aboard(3)]
    expect names_on_card(output) == ["O’Brien", "Ann", "Bo"]

    ride = read_ride(output, names_on_card(output))
    expect ride.pages[0].answers == [placed(1, "O’Brien", 2, 9)] and ride.title() == "O'BRIEN"
  })
}

test "on the page, a name is the same with either apostrophe, and is printed as it boarded" (
  ticket: Int,
  boarded: u8,
  retyped: u8,
) with scenarios {
  (names, again) = (names_with_apostrophes(boarded), names_with_apostrophes(retyped))
  with_program(() => {
    output = play(ticket, "{(names + again).join(", ")}\n\n{again.join("\n")}\n")
    expect at_the_doors(output) == again.map(already_aboard) + [aboard(names.size)]
    expect names_on_card(output) == names and names_settled(output) == names
    expect exchanges.read_turns(read_ride(output, names)).size == names.size
  })
}

// These are README.md's, and not the program's own list.
const listed_pronouns: List<Str> =
  "i me myself you yourself he him she her it we us they them".words().list()

test "every pronoun is refused, in every mix of cases" with scenarios {
  typed =
    listed_pronouns.flat_map(word => List.filled_by(1 << word.size, bits => recased(word, bits)))
  with_program(() => {
    output = play(1, "Ann, {typed.join(", ")}, Bo\n")
    expect at_the_doors(output) == typed.map(not_a_name) + [aboard(2)]
    expect names_on_card(output) == ["Ann", "Bo"]
  })
}

// A model of a typed list of names.

// Most of these could be mistaken for something that isn't a name.
const proper_names: List<Str> = [
  "Ann", "the Smiths", "Mum & Dad", "Mr He", "He Ping", "my aunt", "Meg", "Gus", "דנה", "Andy Rand",
  "Rock-and-Roll", "Salt and/or Pepper",
]

const separators: List<Str> = [
  ", ",
  ",",
  " and ",
  ", and ",
  ",and,",
  " and,",
  " AND ",
  " aNd  And ",
  "\tand\u{a0}",
]

type ProperName = Int where 0 <= it < proper_names.size
type Pronoun = Int where 0 <= it < listed_pronouns.size
type Separator = Int where 0 <= it < separators.size
type Meant = passenger(ProperName) | pronoun(Pronoun) | nobody
data Entry { meant: Meant, capitals: u8, separator: Separator }

// A blank line would close the doors, but one of separators alone doesn't.
type TypedLine = List<Entry> where 1 <= it.size <= 6 and (it.size > 1 or it[0].meant != :nobody)
type TypedLines = List<TypedLine> where it.size <= 4

// How an entry should look when it's printed.
fn Entry.spelling(self) -> Text {
  match @meant {
    :passenger(at) => recased(proper_names[at], @capitals)
    :pronoun(at) => recased(listed_pronouns[at], @capitals)
    :nobody => ""
  }
}

fn type_line(entries: [Entry]) -> Text {
  var line = ""
  for at, entry in entries {
    if at > 0 { line.add(separators[entry.separator]) }
    line.add(entry.spelling())
  }

  line
}

// This knows what each entry was meant as, so it needn't read the typed line as the program does.
test "however a list is typed, its passengers board, and ride as those of a plain list do" (
  ticket: Int,
  lines: TypedLines,
) with scenarios {
  var names = List<Text>(), seated = Set<Meant>(), answers = List<Text>()
  for line in lines {
    for entry in line {
      if entry.meant is :nobody { continue }
      if entry.meant is :pronoun(_) {
        answers.push(not_a_name(entry.spelling()))
      } else if seated.add(entry.meant) {
        names.push(entry.spelling())
      } else {
        answers.push(already_aboard(entry.spelling()))
      }
    }

    answers.push(aboard(names.size))
  }

  with_program(() => {
    output = play(ticket, lines.map(type_line).join("\n"))
    expect at_the_doors(output).first_items(answers.size) == answers
    card = names_on_card(output)
    expect card.first_items(names.size) == names
    expect card.size == if names.size < 2 { 5 } else { names.size }
    expect from_the_ground(output) == from_the_ground(play(ticket, names.join(", ")))
  })
}
