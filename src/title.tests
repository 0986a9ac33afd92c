// Suggesting a title: how it's read, examples at the prompt, and then a model of the rules.
import server/scenarios
import ./complaint { Complaint, Mark, Word, top }
import ./dealer { Dealer }
import ./page { Ride, after_the_poem, bare_words, before_the_poem, read_ride, rides_in }
import ./player {
  CarSize, awkward_names, boarding, curled, five, names_with_apostrophes, play, recased, ride_of,
  to_the_top, with_program,
}
import ./speeches {
  farewell, in_purse, no_words, not_dropped, offer, title_prompt, too_long, used_up,
}

test words_in {
  "Nobody   UNDERSTANDS, bo !" => ["NOBODY", "UNDERSTANDS", "BO"]
  "a, b. c: d; e? f! g?!.."    => ["A", "B", "C", "D", "E", "F", "G"]
  "non-compliant Almighty's"   => ["NON-COMPLIANT", "ALMIGHTY'S"]
  "'tis peaches' well- -"      => ["'TIS", "PEACHES'", "WELL-", "-"]
  "?a b,c"                     => ["?A", "B,C"]
  "a\tb\u{a0}c"                => ["A", "B", "C"]
  "zoë zoe\u{308} straße ΟΔΌΣ" => ["ZOË", "ZOË", "STRASSE", "ΟΔΌΣ"]
  "\u{1b}[2j"                  => ["\u{fffd}[2J"]
}

fn some_spare() -> Tally {
  Map.of_pairs([("A", 5), ("B", 2), ("C", 1), ("D", 1), ("E", 0)])
}

test "a title is one to four words, and marks alone aren't a word" {
  expect read("a", some_spare()) == ["A"]
  expect read("d , b ; c ... a ?!", some_spare()) == ["D", "B", "C", "A"]
  expect read(each("a a a a a", "v w x y z"), some_spare()) fails :too_long
  expect read(each("?!", ", . : ; ? !", "\u{a0}"), some_spare()) fails :no_words
}

test "a word can be used as often as it's spare, and the first that can't is named" {
  expect read("b B.", some_spare()) == ["B", "B"]
  expect read("b a B b!", some_spare()) fails :used_up("B")
  expect read("a e z", some_spare()) fails :used_up("E")
  expect read("a z e", some_spare()) fails :not_dropped("Z")
}

test "the stanzas take their words from what's spare, but her title doesn't" {
  var dealer = Dealer.new(0), passengers = quarrel.compose(["Ann", "Bo"], edit dealer)
  for edit passenger in passengers {
    // The last of these reaches the top.
    words = List.filled_by(top + 1, at => Word {
      text: ["King", "king", "Jr.", "goose", "tuba"][at],
      marks: List.filled(at + 1, Mark("")),
    })

    passenger.complaint = Complaint.of(words) else panic("a word falls at every stop")
  }

  hers = Poem.of([
    Word { text: "King", marks: [""], gap: :stanza },
    Word { text: "goose", marks: ["."], gap: :stanza },
    Word { text: "king", marks: [","] },
    Word { text: "goose", marks: ["."] },
  ])

  expect spare_words(hers, passengers) == Map.of_pairs([("KING", 3), ("JR", 2), ("GOOSE", 0)])
}

// Rides to the top of ticket 3 with a bet on Ed, and then types these lines.
fn suggest(lines: Str) -> Text { play(3, "{boarding(five)}Ed\n{to_the_top}{lines}") }

test "a blank line, or the end of the input, leaves the title to her" with scenarios {
  with_program(() => {
    output = play(3, "{boarding(five)}Ed\n")
    expect read_ride(output, five).title() == "THE GOOSE AND THE KING"
    expect output.count(title_prompt) == 1 and suggest(each("\n", " \t\n")) == output
  })
}

test "my title takes the place of hers, and nothing else changes" with scenarios {
  (typed, printed) = each(
    ("the naughty canoe", "THE NAUGHTY CANOE"),
    ("  Nobody   UNDERSTANDS, bo !  ", "NOBODY UNDERSTANDS BO"),
    ("king goose", "KING GOOSE"),
  )
  with_program(() => {
    output = suggest("{typed}\n")
    ride = read_ride(output, five)
    expect ride.title() == printed
      and output == suggest("").replace("THE GOOSE AND THE KING", printed)
    expect ride.stanzas().starts_with("This is the cheese.")
    expect ride.stanzas().ends_with("It is enough.")
    expect after_the_poem(output) == [offer(14), farewell(14, 1)]
  })
}

test "a title of five words is refused, and I may try again" with scenarios {
  with_program(() => {
    output = suggest("the sticky naughty mucky canoe\nsix hundred non-compliant cows\n")
    expect before_the_poem(output) == [too_long] and output.count(title_prompt) == 2
    expect read_ride(output, five).title() == "SIX HUNDRED NON-COMPLIANT COWS"
  })
}

test "marks alone are refused, and she can still have her own title" with scenarios {
  with_program(() => {
    output = suggest(each("?!\n\n", "?!"))
    expect before_the_poem(output) == [no_words]
      and read_ride(output, five) == read_ride(suggest(""), five)
  })
}

// "wallet" reaches the top, "council" falls twice, "breakfast" once, and the stanzas use one of
// each.
test "a title can't have a word that wasn't dropped, or that the stanzas need" with scenarios {
  with_program(() => {
    output = suggest("the zebra\nwallet\nBreakfast!\ncouncil COUNCIL\nagain\ncouncil\n")
    expect before_the_poem(output) == [
      not_dropped("ZEBRA"),
      not_dropped("WALLET"),
      used_up("BREAKFAST"),
      used_up("COUNCIL"),
      not_dropped("AGAIN"),
    ]
    expect read_ride(output, five).title() == "COUNCIL"
  })
}

test "a title is for one ride, and the next asks afresh" with scenarios {
  with_program(() => {
    [first, second] = rides_in(suggest("cheese\nagain\nEd\n")) else panic("not two rides")
    expect read_ride(first, five).title() == "CHEESE"
      and read_ride(second, five).title() == "TO THE CACTUS"
    expect second.count(title_prompt) == 1 and second == rides_in(suggest("\nagain\nEd\n"))[1]
    expect after_the_poem(second) == [offer(18), farewell(18, 2)]
  })
}

test "a title keeps its apostrophe, and loses its full stop" with scenarios {
  with_program(() => {
    ride =
      read_ride(play(12, "{boarding(five)}Bo\n{to_the_top}The Almighty's tinned peaches.\n"), five)
    expect ride.title() == "THE ALMIGHTY'S TINNED PEACHES"
    expect ride.stanzas().starts_with("In the land of my Minister")
  })
}

test "a title's curly apostrophe is counted and printed as a straight one" with scenarios {
  with_program(() => {
    titles = "Almighty's Almighty’s\nThe Almighty’s tinned peaches.\n"
    output = play(12, "{boarding(five)}Bo\n{to_the_top}{titles}")
    expect before_the_poem(output) == [used_up("ALMIGHTY'S")]
    expect read_ride(output, five).title() == "THE ALMIGHTY'S TINNED PEACHES"
  })
}

test "a dropped name goes into a title in any case, with or without its marks" with scenarios {
  (name, typed, printed) = each(
    ("Bo Jr.", "jr", "JR"),
    ("Bo Jr.", "Bo Jr.", "BO JR"),
    ("Zoë", "zoe\u{308}", "ZOË"),
    ("Strauß", "STRAUSS", "STRAUSS"),
    ("Işık", "IŞIK", "IŞIK"),
    ("quit", "quit!", "QUIT"),
    ("\u{1b}Bo", "\u{1b}b\u{200b}o", "\u{fffd}BO"),
  )
  with_program(() => {
    output = play(3, "Ann, {name}, Cy, Di, Ed\n\nEd\n{to_the_top}{typed}\n")
    expect before_the_poem(output) == [] and read_ride(output, five).title() == printed
  })
}

test "a bet that's typed at the top isn't taken" with scenarios {
  with_program(() => {
    output = play(3, "{boarding(five)}Ann\n\n\n\n\nall on Ed\n")
    refusal = "{not_dropped("ED")}\n{title_prompt}"
    expect output
      == play(3, "{boarding(five)}Ann\n").replace(title_prompt, "{title_prompt}{refusal}")
  })
}

test "a runner's name at the top is a title, and no bet" with scenarios {
  with_program(() => {
    ride = read_ride(suggest("Di\n"), five)
    expect ride.title() == "DI"
    expect ride.bets == ["1 on Ed at 4 to 1 came 1st returns 5"] and ride.purse == in_purse(14)
  })
}

// A model of the rules for a title, which counts the dropped words from the page.

// Where the player finds a word for a title. One from the top may never have fallen.
type Source = fallen | stanzas | her_title | the_top | names | marks_alone
type Copies = Int where 1 <= it <= 2
type Closing = Int where 0 <= it < closings.size
data Pick { source: Source, at: u16, copies: Copies, capitals: u8, closing: Closing }
type Suggestion = List<Pick> where 1 <= it.size <= 4
type Suggestions = List<Suggestion> where it.size <= 6

const closings: List<Str> = ["", " ", ",", ".", ":", ";", "?", "!", "?!", " ..."]

// The word in lower case and without marks, which is "" for marks alone.
fn Pick.word(self, ride: Ride) -> Text {
  words = match @source {
    :fallen => ride.fallen_by(4)
    :stanzas => bare_words(ride.stanzas())
    :her_title => bare_words(ride.title())
    :the_top => bare_words(ride.pages[4].complaints.join(" "))
    :names => bare_words(ride.names.join(" "))
    :marks_alone => return ""
  }

  words[Int(@at) % words.size]
}

fn Pick.typed(self, ride: Ride) -> Text {
  word = if @source == :marks_alone { ";" } else { recased(@word(ride), @capitals) }
  "{word}{closings[@closing]} ".repeat(@copies)
}

// What the steward should say to these words, or none if he should take them.
fn model_refusal(words: [Text], ride: Ride) -> Text? {
  if words.is_empty() { return no_words }
  if words.size >= 5 { return too_long }

  dropped = ride.fallen_by(4)
  whole_poem = words + bare_words(ride.stanzas())
  for word in words {
    if not dropped.has(word) { return not_dropped(unicode.upper(word)) }
    if whole_poem.count(each => each == word) > dropped.count(each => each == word) {
      return used_up(unicode.upper(word))
    }
  }

  none
}

test "on the page, a title is taken just when its words are spare, and changes nothing else" (
  ticket: Int,
  size: CarSize,
  suggestions: Suggestions,
) with scenarios {
  names = awkward_names(ticket, size)
  (climb, next_ride) = ("{boarding(names)}1\n{to_the_top}", "again\n2 on 2\n")
  with_program(() => {
    plain = rides_in(play(ticket, "{climb}\n{next_ride}"))
    hers = read_ride(plain[0], names)

    var lines = "", refusals = List<Text>(), taken: Text? = none
    for picks in suggestions {
      lines.add("{picks.map(pick => pick.typed(hers)).join("")}\n")
      words =
        picks.flat_map(pick => List.filled(pick.copies, pick.word(hers))).filter(word => word != "")
      if model_refusal(words, hers) is some(refusal) {
        refusals.push(refusal)
      } else {
        taken = unicode.upper(words.join(" "))
        break
      }
    }

    if taken is none { lines.add("\n") }
    rides = rides_in(play(ticket, "{climb}{lines}{next_ride}"))
    mine = read_ride(rides[0], names)
    expect before_the_poem(rides[0]) == refusals
    expect rides[0].count(title_prompt) == refusals.size + 1
    expect mine.title() == (taken else hers.title()) and mine.stanzas() == hers.stanzas()
    expect rides[0].cut_text(title_prompt).0 == plain[0].cut_text(title_prompt).0
    expect after_the_poem(rides[0]) == after_the_poem(plain[0]) and rides[1..] == plain[1..]
    mine.expect_only_dropped_words()
  })
}

test "on the page, a title can use a word as often as it's spare, with either apostrophe" (
  ticket: Int,
  boarded: u8,
  typed: u8,
  pick: u8,
) with scenarios {
  names = names_with_apostrophes(boarded)
  with_program(() => {
    hers = ride_of(ticket, names)
    dropped = hers.fallen_by(4).map(each => each.replace("’", "'"))
    choices = dropped.filter(each => each.has('\''))
    if choices.is_empty() { return }  // On a few rides, nobody is named.
    word = choices[Int(pick) % choices.size]
    used = bare_words(hers.stanzas().replace("’", "'"))
    spare = min(dropped.count(each => each == word) - used.count(each => each == word), 4)

    // Ask for it four times over, and then once fewer each time, until it's taken.
    var titles = ""
    for copies in reverse spare..=4 { titles.add(curled("{"{word} ".repeat(copies)}\n", typed)) }
    output = play(ticket, "{boarding(names)}1\n{to_the_top}{titles}")
    capitals = word.upper_ascii()
    expect before_the_poem(output) == List.filled(4 - spare, used_up(capitals))
    expect read_ride(output, names).title()
      == if spare == 0 { Text(hers.title()) } else { List.filled(spare, capitals).join(" ") }
  })
}
