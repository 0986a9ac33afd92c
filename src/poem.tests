// The child's own poem: as it's composed, and then as a player reads it from the page.
import server/scenarios
import ./complaint { Complaint, Mark, top }
import ./page { read_ride }
import ./player { CarSize, awkward_names, play, ride_of, with_program }

type SmallCar = Int where 2 <= it <= 8

fn composed(size: Size, seed: Int) -> (List<Passenger>, List<Word>) {
  var dealer = Dealer.new(seed)
  passengers = quarrel.compose(List.filled_by(size, at => "Rider{at}"), edit dealer)
  words = compose(passengers, edit dealer)
  (passengers, words)
}

test "each word of the poem can be crossed off what was dropped" (size: SmallCar, seed: Int) {
  (passengers, words) = composed(size, seed)
  var dropped = List<Text>()
  for passenger in passengers {
    for stop in 1..=top { dropped.append(passenger.complaint.dropped(stop)) }
  }

  for word in words {
    at = dropped.find(word.text) else panic("{word.text} wasn't dropped")
    _ = dropped.remove(at)
  }
}

test "even two passengers drop enough for a title and four stanzas" {
  for seed in 0..300 {
    expect Poem.of(composed(2, seed).1).text().count("\n\n") == 4
  }
}

test "a child who knows none of the dropped words still finishes the poem" (seed: Int) {
  var dealer = Dealer.new(seed), passengers = composed(2, seed).0
  for seat, edit passenger in passengers {
    words = List.filled_by(5, at => Word {
      text: "blather{seat}{at}",
      marks: List.filled(at + 1, Mark("")),
    })

    passenger.complaint = Complaint.of(words) else panic("a word falls at every stop")
  }

  expect Poem.of(compose(passengers, edit dealer)).text().count("\n\n") == 4
}

test "a stanza is laid out in lines, and a isn't put before a vowel" (seed: Int) {
  var dealer = Dealer.new(seed)
  vocabulary: Lexicon = Map.of_pairs([("noun", ["egg", "hat"])])
  title = Ladder.parse(["to you"]).words(Map())
  stanza = Ladder.parse(["a \{noun}. / the \{noun} / waits."])
  words = with_stanza(title, stanza, vocabulary, edit dealer) else panic("there are enough nouns")
  expect Poem.of(words).text() == "TO YOU\n\nA hat.\nThe egg\nwaits."
  expect with_stanza(words, stanza, vocabulary, edit dealer) is none
}

// This ride's poem once lost its last stanza.
test "a poem is finished even when the child's adjectives run out" with scenarios {
  with_program(() => {
    ride = read_ride(play(48120, "Ann Lee, Bo Po\n"), ["Ann Lee", "Bo Po"])
    expect ride.poem.count("\n\n") == 4
  })
}

test "on the page, each word of the poem can be crossed off what went missing" (
  ticket: Int,
  size: CarSize,
) with scenarios {
  with_program(() => ride_of(ticket, awkward_names(ticket, size)).expect_only_dropped_words())
}
