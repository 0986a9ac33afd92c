// Takes (seat, words, place) for each runner.
fn field(rows: [(Size, Int, Int)]) -> List<Runner> {
  rows.map(((seat, words, place)) => Runner { seat, words, place })
}

test "the steward notices a new leader, the biggest move, the straggler and the bet" {
  before = field([(0, 40, 1), (1, 50, 2), (2, 60, 3)])
  now = field([(1, 10, 1), (0, 30, 2), (2, 55, 3)])
  expect remarks(before, now, 2, 0)[1..] == [
    Remark { topic: "takes the lead", seats: [1], words: 10 },
    Remark { topic: "sheds the most", seats: [1], words: 40 },
    Remark { topic: "trails", seats: [2], words: 55 },
    Remark { topic: "bet slips", seats: [0], place: 2 },
  ]
}

test "a tie is a shared lead on the way, and a dead heat at the top" {
  before = field([(0, 9, 1), (1, 12, 2)])
  now = field([(0, 3, 1), (1, 3, 1)])
  expect remarks(before, now, 3, 1).map(remark => remark.topic)
    == ["stop 3", "share the lead", "sheds the most", "bet leads"]
  expect remarks(before, now, 4, 1)[1] == Remark { topic: "dead heat", seats: [0, 1], words: 3 }
}

test "only somebody who led alone keeps the lead" {
  now = field([(0, 3, 1), (1, 8, 2)])
  expect remarks(field([(0, 9, 1), (1, 12, 2)]), now, 1, 1)[1].topic == "keeps the lead"
  expect remarks(field([(0, 9, 1), (1, 9, 1)]), now, 1, 1)[1].topic == "takes the lead"
}

test news_of_bet {
  3, 1 => "bet leads"
  3, 2 => "bet gains"
  3, 3 => "bet holds"
  1, 2 => "bet slips"
}

test ordinal {
  1   => "1st"
  3   => "3rd"
  12  => "12th"
  22  => "22nd"
  111 => "111th"
}

expect listed(["Ann", "Bo", "Cy"]) == "Ann, Bo and Cy"
