import ./complaint { Complaint, Mark, Word, top }
import ./dealer { Dealer }

test words_in {
  "Nobody   UNDERSTANDS, bo !" => ["NOBODY", "UNDERSTANDS", "BO"]
  "a, b. c: d; e? f! g?!.."    => ["A", "B", "C", "D", "E", "F", "G"]
  "non-compliant Almighty's"   => ["NON-COMPLIANT", "ALMIGHTY'S"]
  "'tis peaches' well- -"      => ["'TIS", "PEACHES'", "WELL-", "-"]
  "?a b,c"                     => ["?A", "B,C"]
  "a\tb\u{a0}c"                => ["A", "B", "C"]
  "zoë zoe\u{308} straße ΟΔΌΣ" => ["ZOË", "ZOË", "STRASSE", "ΟΔΌΣ"]
  "\u{1b}[2j"                  => ["\u{fffd}[2J"]
}

fn some_spare() -> Tally {
  Map.of_pairs([("A", 5), ("B", 2), ("C", 1), ("D", 1), ("E", 0)])
}

test "a title is one to four words, and marks alone aren't a word" {
  expect read("a", some_spare()) == ["A"]
  expect read("d , b ; c ... a ?!", some_spare()) == ["D", "B", "C", "A"]
  expect read(each("a a a a a", "v w x y z"), some_spare()) fails :too_long
  expect read(each("?!", ", . : ; ? !", "\u{a0}"), some_spare()) fails :no_words
}

test "a word can be used as often as it's spare, and the first that can't is named" {
  expect read("b B.", some_spare()) == ["B", "B"]
  expect read("b a B b!", some_spare()) fails :used_up("B")
  expect read("a e z", some_spare()) fails :used_up("E")
  expect read("a z e", some_spare()) fails :not_dropped("Z")
}

test "the stanzas take their words from what's spare, but her title doesn't" {
  var dealer = Dealer.new(0), passengers = quarrel.compose(["Ann", "Bo"], edit dealer)
  for edit passenger in passengers {
    // The last of these reaches the top.
    words = List.filled_by(top + 1, at => Word {
      text: ["King", "king", "Jr.", "goose", "tuba"][at],
      marks: List.filled(at + 1, Mark("")),
    })

    passenger.complaint = Complaint.of(words) else panic("a word falls at every stop")
  }

  hers = Poem {
    words: [
      Word { text: "King", marks: [""], gap: :stanza },
      Word { text: "goose", marks: ["."], gap: :stanza },
      Word { text: "king", marks: [","] },
      Word { text: "goose", marks: ["."] },
    ],
  }

  expect spare_words(hers, passengers) == Map.of_pairs([("KING", 3), ("JR", 2), ("GOOSE", 0)])
}
