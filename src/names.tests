// How a name reads in a sentence: with "the", as a plural, or with a mark at its end.
import server/scenarios
import ./exchanges
import ./page { bare_words, unwrapped }
import ./player { play, recased, ride_of, with_program }
import ./written

test "the Vicar is Vicar to his face, but not in a heading or on the card" with scenarios {
  with_program(() => {
    [ground, first, ..] = ride_of(0, ["Ann", "the Vicar", "Bo"]).pages else panic("no stops")
    expect ground.complaints[2].starts_with("Manky is a fine word from you, Vicar, and")
    expect first.complaints[2].starts_with("Manky is a fine word, Vicar.")
    expect ground.counts()[2] == 80 and first.counts()[2] == 44
    expect first.headings[2] == "Bo, to the Vicar" and ground.rows[1][1] == "the Vicar"
  })
}

test "a name that opens a complaint loses The, but not Theo" with scenarios {
  (name, called, counts) = each(
    ("The Smiths", "Smiths", [76, 58]),
    ("the twins", "Twins", [76, 58]),
    ("Theo the Great", "Theo the Great", [78, 60]),
  )
  with_program(() => {
    ride = ride_of(1, ["Ann", name, "Bo"])
    for stop, count in counts {
      expect ride.pages[stop].complaints[0].starts_with("{called}, I have waited long enough")
      expect ride.pages[stop].counts()[0] == count
    }
  })
}

test "the falls when a sentence turns to speak to the Vicar" with scenarios {
  with_program(() => {
    ride = ride_of(71, ["the Vicar", "Ann", "Bo"])
    expect ride.pages[3].complaints[2].ends_with("I am single, and I blame the Vicar.")
    expect ride.pages[4].complaints[2] == "I am single, Vicar."
    expect ride.row(4, 1)[..3] == ["2nd", "Ann", "4"] and ride.row(4, 2)[..3] == ["2nd", "Bo", "4"]
    ride.expect_number_adrift(4)
  })
}

const beginnings: List<Str> = ["the ", "the the ", "the Very Old ", "Theo the ", "the-", ""]

type Beginning = Int where 0 <= it < beginnings.size
type Beginnings = List<(Beginning, u8)> where 2 <= it.size <= 7

test "on the page, nobody is called the anything to his face, and only printed words count" (
  ticket: Int,
  drawn: Beginnings,
) with scenarios {
  names = List.filled_by(drawn.size, seat => {
    (beginning, capitals) = drawn[seat]
    "{recased(beginnings[beginning], capitals)}Rider{seat}"
  })

  with_program(() => {
    ride = ride_of(ticket, names)
    for speech in ride.pages.flat_map(each => each.complaints) + [Text(ride.stanzas())] {
      for clause in speech.split_in(ascii_set(",.;:?!")).map(bare_words) {
        if names.any(name => bare_words(name) == clause) { expect clause[0] != "the" }
      }
    }

    // Wherever else a name stands, it has to be whole.
    expect exchanges.read_turns(ride).size == names.size
    ride.expect_only_dropped_words()
    for stop in 1..=4 {
      ride.expect_number_adrift(stop)
      for seat, count in ride.pages[stop].counts() { expect ride.row(stop, seat)[2] == "{count}" }
    }
  })
}

test "the steward doesn't say your before a name that begins with the" with scenarios {
  with_program(() => {
    output = unwrapped(play(1, "the Vicar, my boss\n\nthe Vicar\n"))
    expect output.contains("One barley sugar on the Vicar.")
    expect not output.lower_ascii().contains("your the vicar")
  })
}

test "a plural name isn't given a singular verb" with scenarios {
  with_program(() => {
    output = unwrapped(play(3, "the Smiths, Mum & Dad, the twins, Ann\nthe twins\n"))
    expect output.contains("that actionable is a strong word")
    expect not output.contains(each("Mum & Dad thinks", "the twins is"))
  })
}

test "a name that ends in a full stop isn't given another" with scenarios {
  with_program(() => {
    output = unwrapped(play(0, "Ann, Bo Jr., Cy\n\nBo Jr.\n"))
    expect output.contains("Manky is a fine word, Bo Jr. Your umbrella")
    expect output.contains("One barley sugar on Bo Jr. That's at 2 to 1")
  })
}

test "a quoted word is only followed by a full stop if it has no mark of its own" with scenarios {
  (ticket, names, bet, ending) = each(
    (1342, "Yahoo!, Ann", "1", `takes "Yahoo!"`),
    (120, "Acme Corp., Ann, Cy", "1", `takes "Corp."`),
    (3, "Ann, Bo, Cy, Di, Ed", "Ed", `takes "behaved".`),
  )
  with_program(() => {
    paragraphs = play(ticket, "{names}\n\n{bet}\n").split_text("\n\n").map(unwrapped)
    expect paragraphs.any(each => each.ends_with(ending))
  })
}

type ClosingMark = Int where 0 <= it < 3

test "on the page, no sentence is closed twice, however a name ends" (
  ticket: Int,
  marks: [ClosingMark; 3],
) with scenarios {
  names = List.filled_by(3, seat => ["Ann", "Bo", "Cy"][seat] + [".", "?", "!"][marks[seat]])
  with_program(() => {
    printed = play(ticket, "{names.join(",")}\n").words()
    expect printed.filter(word => ["..", "?.", "!.", "??", "!!"].any(end => word.ends_with(end)))
      == []
  })
}

const quotes: List<(Str, Str)> = [("", ""), ("\"", "\""), ("“", "”"), ("'", "'"), ("‘", "’")]

type Quotes = Int where 0 <= it < quotes.size

test "on the page, no full stop follows a quoted word that has closed its sentence" (
  ticket: Int,
  endings: [(ClosingMark, Quotes); 3],
) with scenarios {
  // The names are long, so that the word that's sighted is often one of theirs.
  names = List.filled_by(3, seat => {
    (mark, pair) = endings[seat]
    (open, close) = quotes[pair]
    List.filled_by(20, at => "{open}Rider{seat}x{at}{[".", "?", "!"][mark]}{close}").join(" ")
  })

  with_program(() => {
    printed = play(ticket, "{names.join(",")}\n").words().map(written.unquoted)
    expect printed.filter(word => word.last_bytes(2) is ".." | "?." | "!.") == []
  })
}
