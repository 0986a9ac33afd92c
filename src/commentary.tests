// The race call: which remarks are chosen, and then a model of what may be said on the page.
import server/scenarios
import ./exchanges { facts_about }
import ./page { Ride, nth, so_many_words }
import ./player { CarSize, awkward_names, ride_of, with_program }
import ./written { Choices }

// Takes (seat, words, place) for each runner.
fn field(rows: [(Size, Int, Int)]) -> List<Runner> {
  rows.map(((seat, words, place)) => Runner { seat, words, place })
}

test "the steward notices a new leader, the biggest move, the straggler and the bet" {
  before = field([(0, 40, 1), (1, 50, 2), (2, 60, 3)])
  now = field([(0, 30, 2), (1, 10, 1), (2, 55, 3)])
  expect remarks(before, now, 2, 0)[1..] == [
    Remark { topic: "takes the lead", seats: [1], words: 10 },
    Remark { topic: "sheds the most", seats: [1], words: 40 },
    Remark { topic: "trails", seats: [2], words: 55 },
    Remark { topic: "bet slips", seats: [0], place: 2 },
  ]
}

test "a tie is a shared lead on the way, and a dead heat at the top" {
  before = field([(0, 9, 1), (1, 12, 2)])
  now = field([(0, 3, 1), (1, 3, 1)])
  expect remarks(before, now, 3, 1).map(remark => remark.topic)
    == ["stop 3", "share the lead", "sheds the most", "bet leads"]
  expect remarks(before, now, 4, 1)[1] == Remark { topic: "dead heat", seats: [0, 1], words: 3 }
}

test "of those who shed the most, the lightest is named, and then the first seated" {
  before = field([(0, 30, 3), (1, 20, 1), (2, 20, 1)])
  now = field([(0, 25, 3), (1, 15, 1), (2, 15, 1)])
  expect remarks(before, now, 1, 0)[2] == Remark { topic: "sheds the most", seats: [1], words: 5 }
}

test "only somebody who led alone keeps the lead" {
  now = field([(0, 3, 1), (1, 8, 2)])
  expect remarks(field([(0, 9, 1), (1, 12, 2)]), now, 1, 1)[1].topic == "keeps the lead"
  expect remarks(field([(0, 9, 1), (1, 9, 1)]), now, 1, 1)[1].topic == "takes the lead"
}

test news_of_bet {
  3, 1 => "bet leads"
  3, 2 => "bet gains"
  3, 3 => "bet holds"
  1, 2 => "bet slips"
}

// A model of the call, which takes its figures from the words on the page.

// If the speech goes on with a line on this topic that fits the facts, this moves past it.
fn hears(edit speech: Text, topic: Str, facts: Choices) -> Bool {
  reading = written.read_line(speech, ["steward.txt", "steward", topic], facts) else return false
  speech = reading.rest
  true
}

fn hears_count(edit speech: Text, topic: Str, take facts: Choices, count: Int) -> Bool {
  facts["words"] = [so_many_words(count)]
  hears(edit speech, topic, facts)
}

fn expect_call_of_leaders(edit speech: Text, ride: Ride, stop: Int) {
  here = ride.pages[stop]
  leaders = here.seats_in(1)
  var facts = facts_about(ride, leaders[0])
  topic = if leaders.size > 1 {
    names = leaders.map(seat => ride.names[seat])
    facts["who"] = ["{names[..names.size - 1].join(", ")} and {names[names.size - 1]}"]
    if stop == 4 { "dead heat" } else { "share the lead" }
  } else if stop == 4 {
    "wins"
  } else if ride.pages[stop - 1].seats_in(1) == leaders {
    "keeps the lead"
  } else {
    "takes the lead"
  }

  expect hears_count(edit speech, topic, facts, here.counts()[leaders[0]])
}

// Any of those who shed the most may be named. Whoever is last alone may be, too.
fn expect_call_of_field(edit speech: Text, ride: Ride, stop: Int) {
  (before, now) = (ride.pages[stop - 1].counts(), ride.pages[stop].counts())
  shed = List.filled_by(now.size, seat => before[seat] - now[seat])
  var mover: Size? = none
  for seat, count in shed {
    if mover is not none or count != shed.max() { continue }
    if hears_count(edit speech, "sheds the most", facts_about(ride, seat), count) { mover = seat }
  }

  expect mover is not none
  for seat in ride.pages[stop].seats_in(now.size) {
    _ = hears_count(edit speech, "trails", facts_about(ride, seat), now[seat])
  }
}

fn expect_news_of_bet(edit speech: Text, ride: Ride, stop: Int) {
  place = ride.pages[stop].place(ride.backed)
  change = (ride.pages[stop - 1].place(ride.backed) - place).sign()
  topic = if place == 1 { "bet leads" } else { ["bet slips", "bet holds", "bet gains"][change + 1] }
  var facts = facts_about(ride, ride.backed)
  facts["place"] = [nth(place)]
  expect hears(edit speech, topic, facts)
}

test "on the page, everything that the steward calls is true" (ticket: Int, size: CarSize, pick: u8)
    with scenarios {
  with_program(() => {
    ride = ride_of(ticket, awkward_names(ticket, size), pick)
    for stop in 1..=4 {
      var speech = Text(ride.pages[stop].commentary.trim_prefix("STEWARD: "))
      expect hears(edit speech, "stop {stop}", Choices())
      expect_call_of_leaders(edit speech, ride, stop)
      if stop < 4 {
        expect_call_of_field(edit speech, ride, stop)
        expect_news_of_bet(edit speech, ride, stop)
      }

      expect speech == ""
    }
  })
}
