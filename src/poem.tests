import ./complaint { Complaint, Mark, top }

type CarSize = Int where 2 <= it <= 8

fn ride(size: Size, seed: Int) -> (List<Passenger>, Poem) {
  var dealer = Dealer.new(seed)
  passengers = quarrel.compose(List.filled_by(size, at => "Rider{at}"), edit dealer)
  poem = compose(passengers, edit dealer)
  (passengers, poem)
}

test "each word of the poem can be crossed off what was dropped" (size: CarSize, seed: Int) {
  (passengers, poem) = ride(size, seed)
  var dropped = List<Text>()
  for passenger in passengers {
    for stop in 1..=top { dropped.append(passenger.complaint.dropped(stop)) }
  }

  for word in poem.words {
    at = dropped.find(word.text) else panic("{word.text} wasn't dropped")
    _ = dropped.remove(at)
  }
}

test "even two passengers drop enough for a title and four stanzas" {
  for seed in 0..300 { expect ride(2, seed).1.text().count("\n\n") == 4 }
}

test "a child who knows none of the dropped words still finishes the poem" (seed: Int) {
  var dealer = Dealer.new(seed), passengers = ride(2, seed).0
  for seat, edit passenger in passengers {
    words = List.filled_by(5, at => Word {
      text: "blather{seat}{at}",
      marks: List.filled(at + 1, Mark("")),
    })

    passenger.complaint = Complaint.of(words) else panic("a word falls at every stop")
  }

  expect compose(passengers, edit dealer).text().count("\n\n") == 4
}

test "a stanza is laid out in lines, and a isn't put before a vowel" (seed: Int) {
  var dealer = Dealer.new(seed)
  vocabulary: Lexicon = Map.of_pairs([("noun", ["egg", "hat"])])
  title = Ladder.parse(["to you"]).words(Map())
  stanza = Ladder.parse(["a \{noun}. / the \{noun} / waits."])
  words = with_stanza(title, stanza, vocabulary, edit dealer) else panic("there are enough nouns")
  expect Poem { words }.text() == "TO YOU\n\nA hat.\nThe egg\nwaits."
  expect with_stanza(words, stanza, vocabulary, edit dealer) is none
}
