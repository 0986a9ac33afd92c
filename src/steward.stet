// The steward calls the standings like a horse race.
import ./complaint { UpperStop, punctuate, top, with_mark }
import ./dealer { Dealer }
import ./grammar
import ./ladder { Slots }
import ./purse { Bet, Ending, fare_home }
import ./quarrel { Passenger }
import ./race { Runner, place_of, words_left }
import ./slip { Refusal }
import ./title

// Something worth saying: a section of grammar/steward.txt, who it's about, and their figures.
data Remark { topic: Text, seats: List<Size>, words: Int = 0, place: Int = 0 }

pub fn commentary(
  passengers: [Passenger],
  stop: UpperStop,
  backed: Size,
  edit dealer: Dealer,
) -> Text {
  var sentences = List<Text>()
  for remark in call(passengers, stop, backed) {
    sentences.push(say(remark, passengers, edit dealer))
  }

  sentences.join(" ")
}

// What the steward has to say on reaching a stop.
fn call(passengers: [Passenger], stop: UpperStop, backed: Size) -> List<Remark> {
  require backed < passengers.size
  claim every remark in result {
    every seat in remark.seats {
      seat < passengers.size and is_true_of(remark, passengers[seat], passengers, stop)
    }
  }

  // Every leader is named, straight after the stop is announced.
  claim result.size >= 2 and every seat, passenger in passengers {
    result[1].seats.has(seat) == (place_of(passenger, passengers, stop) == 1)
  }

  before = race.standings(passengers, stop - 1)
  now = race.standings(passengers, stop)
  proof race.the_ends_are_lightest_and_heaviest(now, passengers, stop)
  spec was = race.by_seat(before)
  prove every seat in 0..passengers.size {
    was[seat].words == words_left(passengers[seat], stop - 1)
  }

  prove every seat, passenger in passengers {
    any runner in now {
      runner.seat == seat
        and runner.words == words_left(passenger, stop)
        and runner.place == place_of(passenger, passengers, stop)
    }
  }

  remarks(before, now, stop, backed)
}

// Whether a remark's figures are right for somebody that it names.
spec fn is_true_of(
  remark: Remark,
  named: Passenger,
  passengers: [Passenger],
  stop: UpperStop,
) -> Bool {
  words = words_left(named, stop)
  shed = words_left(named, stop - 1) - words
  is_lightest = every rival in passengers { words_left(rival, stop) >= words }
  is_heaviest = every rival in passengers { words_left(rival, stop) <= words }
  shed_the_most = every rival in passengers {
    words_left(rival, stop - 1) - words_left(rival, stop) <= shed
  }

  match remark.topic {
    "takes the lead" | "keeps the lead" | "share the lead" => is_lightest and remark.words == words
    "wins" | "dead heat" => is_lightest and remark.words == words
    "sheds the most" => shed_the_most and remark.words == shed
    "trails" => is_heaviest and remark.words == words
    "bet leads" | "bet gains" | "bet holds" | "bet slips" =>
      remark.place == place_of(named, passengers, stop)
    else => remark.words == 0 and remark.place == 0  // Announcing the stop takes no figures.
  }
}

fn remarks(before: [Runner], now: [Runner], stop: UpperStop, backed: Size) -> List<Remark> {
  var said: List<Remark> = [Remark { topic: "stop {stop}", seats: [backed] }]
  leaders = seats_in_place(now, 1)
  if stop == top {
    topic = if leaders.size == 1 { "wins" } else { "dead heat" }
    return said + [Remark { topic, seats: leaders, words: now[0].words }]
  }

  topic = if leaders.size > 1 {
    "share the lead"
  } else if leaders == seats_in_place(before, 1) {
    "keeps the lead"
  } else {
    "takes the lead"
  }

  said.push(Remark { topic, seats: leaders, words: now[0].words })

  was = race.by_seat(before)
  mover = now.max_by(runner => was[runner.seat].words - runner.words) else panic("nobody runs")
  shed = was[mover.seat].words - mover.words
  said.push(Remark { topic: "sheds the most", seats: [mover.seat], words: shed })

  last = now[now.size - 1]
  if last.place == now.size and last.seat != backed and last.seat != mover.seat {
    said.push(Remark { topic: "trails", seats: [last.seat], words: last.words })
  }

  place = race.runner_in(now, backed).place
  said + [Remark { topic: news_of_bet(was[backed].place, place), seats: [backed], place }]
}

fn seats_in_place(runners: [Runner], place: Int) -> List<Size> {
  claim every runner in runners {
    if runner.place == place { result.has(runner.seat) }
  }

  claim every seat in result {
    any runner in runners { runner.seat == seat and runner.place == place }
  }

  runners.filter(runner => runner.place == place).map(runner => runner.seat)
}

fn news_of_bet(was: Int, place: Int) -> Str {
  if place == 1 {
    "bet leads"
  } else if place < was {
    "bet gains"
  } else if place == was {
    "bet holds"
  } else {
    "bet slips"
  }
}

fn say(remark: Remark, passengers: [Passenger], edit dealer: Dealer) -> Text {
  subject = passengers[remark.seats[0]]
  var slots = Slots()
  slots["who"] = listed(remark.seats.map(seat => passengers[seat].name))
  slots["words"] = remark.words.with_noun("word", "words")
  slots["place"] = ordinal(remark.place)
  slots["mine"] = subject.possession
  slots["landing"] = subject.landing.description
  slots["form"] = dealer.deal(subject.form, phrase => phrase)
  punctuate(dealer.ladder(grammar.commentary[remark.topic]).words(slots), 0)
}

pub fn sugars(count: Int) -> Text { count.with_noun("barley sugar") }

pub fn invite_first_bet(left: Int) -> Text {
  "You have {sugars(left)}, and the fare home is {fare_home}. Who will end up with the fewest "
    + "words? A name or a number stakes one, and \"3 on\" or \"all on\" before it stakes more. A "
    + "blank line puts one on my tip."
}

pub fn refuse_bet(refusal: Refusal, runners: Size, left: Int) -> Text {
  match refusal {
    :unknown_runner =>
      "Not a runner, I'm afraid. A name from the card, or a number from 1 to {runners}."
    :bad_stake if left == 0 => "Not a stake I can take. Your purse is empty."
    :bad_stake => "Not a stake I can take. A whole number from 1 to {left}, if you please."
  }
}

pub fn repeat_bet(bet: Bet, name: Str, left: Int) -> Text {
  stake = if bet.stake == 1 { "One barley sugar" } else { sugars(bet.stake) }
  "{with_mark("{stake} on {name}", ".")} That's at {bet.odds} to 1, and leaves you {left}."
}

pub fn refuse_title(refusal: title.Refusal) -> Text {
  match refusal {
    :no_words => "A title needs a word in it, I'm afraid."
    :too_long => "That's too long for her, as she can only hold {title.most_words} words at once."
    :not_dropped(word) => "Nobody dropped \"{word}\", and she has only the words that fell."
    :used_up(word) => "She hasn't enough of \"{word}\" for both that title and her poem."
  }
}

pub fn offer_ride(left: Int) -> Text {
  "You are {fare_home - left} short of the fare home. Say again for another ride, or give me a "
    + "blank line to call it a day."
}

pub fn farewell(ending: Ending, rides: Int, left: Int) -> Text {
  tally = "{sugars(left)} after {rides.with_noun("ride")}"
  match ending {
    :fare_home =>
      "{tally}, and you have made the fare home! Do sit down before we land. Everything that you "
        + "didn't say up here will weigh a ton."
    :stairs =>
      "{tally}, so you must take the stairs. There are two hundred million of them, but the first "
        + "few are no effort at all."
    :called_it_a_day =>
      "{tally}, and you are calling it a day. Up here it is always day, so I shall put you down as "
        + "lost property. Somebody may claim you."
  }
}

pub fn listed(names: [Text]) -> Text {
  require names.size > 0

  last = names[names.size - 1]
  if names.size == 1 { last } else { "{names[..names.size - 1].join(", ")} and {last}" }
}

pub fn ordinal(place: Int) -> Text {
  suffix = match place % 10 {
    _ if place % 100 is 11..=13 => "th"
    1 => "st"
    2 => "nd"
    3 => "rd"
    else => "th"
  }

  "{place}{suffix}"
}
