// The steward calls the standings like a horse race, in the words of grammar/steward.txt.
import ./complaint { UpperStop, punctuate, top }
import ./dealer { Dealer }
import ./english { listed, ordinal }
import ./grammar
import ./ladder { Slots }
import ./quarrel { Passenger }
import ./race { Runner, place_of, words_left }

// Something worth saying: a section of grammar/steward.txt, who it's about, and their figures.
data Remark { topic: Text, seats: List<Size>, words: Int = 0, place: Int = 0 }

pub fn speech(passengers: [Passenger], stop: UpperStop, backed: Size, edit dealer: Dealer) -> Text {
  var sentences = List<Text>()
  for remark in call(passengers, stop, backed) {
    sentences.push(say(remark, passengers, edit dealer))
  }

  sentences.join(" ")
}

// What the steward has to say on reaching a stop.
fn call(passengers: [Passenger], stop: UpperStop, backed: Size) -> List<Remark> {
  require backed < passengers.size
  claim every remark in result {
    every seat in remark.seats {
      seat < passengers.size and is_true_of(remark, passengers[seat], passengers, stop)
    }
  }

  // Every leader is named, straight after the stop is announced.
  claim result.size >= 2 and every seat, passenger in passengers {
    result[1].seats.has(seat) == (place_of(passenger, passengers, stop) == 1)
  }

  before = race.field(passengers, stop - 1)
  now = race.field(passengers, stop)
  prove every runner in now {
    if runner.place == 1 {
      every rival in passengers { words_left(rival, stop) >= runner.words }
    }
  }

  prove every runner in now {
    if runner.place == now.size {
      every rival in passengers { words_left(rival, stop) <= runner.words }
    }
  }

  remarks(before, now, stop, backed)
}

// Whether a remark's figures are right for somebody that it names.
spec fn is_true_of(
  remark: Remark,
  named: Passenger,
  passengers: [Passenger],
  stop: UpperStop,
) -> Bool {
  words = words_left(named, stop)
  shed = words_left(named, stop - 1) - words
  is_lightest = every rival in passengers { words_left(rival, stop) >= words }
  is_heaviest = every rival in passengers { words_left(rival, stop) <= words }
  shed_the_most = every rival in passengers {
    words_left(rival, stop - 1) - words_left(rival, stop) <= shed
  }

  match remark.topic {
    "takes the lead" | "keeps the lead" | "share the lead" => is_lightest and remark.words == words
    "wins" | "dead heat" => is_lightest and remark.words == words
    "sheds the most" => shed_the_most and remark.words == shed
    "trails" => is_heaviest and remark.words == words
    "bet leads" | "bet gains" | "bet holds" | "bet slips" =>
      remark.place == place_of(named, passengers, stop)
    else => remark.words == 0 and remark.place == 0  // Announcing the stop takes no figures.
  }
}

// Both fields are in the order of the seats.
fn remarks(before: [Runner], now: [Runner], stop: UpperStop, backed: Size) -> List<Remark> {
  var said: List<Remark> = [Remark { topic: "stop {stop}", seats: [backed] }]
  leaders = seats_in_place(now, 1)
  fewest = now[leaders[0]].words
  if stop == top {
    topic = if leaders.size == 1 { "wins" } else { "dead heat" }
    return said + [Remark { topic, seats: leaders, words: fewest }]
  }

  topic = if leaders.size > 1 {
    "share the lead"
  } else if leaders == seats_in_place(before, 1) {
    "keeps the lead"
  } else {
    "takes the lead"
  }

  said.push(Remark { topic, seats: leaders, words: fewest })

  // Of those who shed the most, he names the lightest.
  mover = now.max_by(runner => (before[runner.seat].words - runner.words, -runner.words))
    else panic("nobody runs")

  shed = before[mover.seat].words - mover.words
  said.push(Remark { topic: "sheds the most", seats: [mover.seat], words: shed })

  if seats_in_place(now, now.size) is [last] and last != backed and last != mover.seat {
    said.push(Remark { topic: "trails", seats: [last], words: now[last].words })
  }

  place = now[backed].place
  said + [Remark { topic: news_of_bet(before[backed].place, place), seats: [backed], place }]
}

fn seats_in_place(runners: [Runner], place: Int) -> List<Size> {
  claim every runner in runners {
    if runner.place == place { result.has(runner.seat) }
  }

  claim every seat in result {
    any runner in runners { runner.seat == seat and runner.place == place }
  }

  runners.filter(runner => runner.place == place).map(runner => runner.seat)
}

fn news_of_bet(was: Int, place: Int) -> Str {
  if place == 1 {
    "bet leads"
  } else if place < was {
    "bet gains"
  } else if place == was {
    "bet holds"
  } else {
    "bet slips"
  }
}

fn say(remark: Remark, passengers: [Passenger], edit dealer: Dealer) -> Text {
  subject = passengers[remark.seats[0]]
  var slots = Slots()
  slots["who"] = listed(remark.seats.map(seat => passengers[seat].name))
  slots["words"] = remark.words.with_noun("word", "words")
  slots["place"] = ordinal(remark.place)
  slots["mine"] = subject.possession
  slots["landing"] = subject.landing.description
  slots["form"] = dealer.deal(subject.form, phrase => phrase)
  punctuate(dealer.ladder(grammar.commentary[remark.topic]).words(slots), 0)
}
