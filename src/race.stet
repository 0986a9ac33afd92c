// The race to end up with the fewest words.
import ./complaint { Stop, top }
import ./quarrel { Passenger }

// Runners with the same number of words share a place.
pub data Runner { seat: Size, words: Int, place: Int }

pub spec fn words_left(passenger: Passenger, stop: Stop) -> Int {
  passenger.complaint.version(stop).size
}

// One more than the number of passengers who have fewer words.
pub spec fn place_of(passenger: Passenger, passengers: [Passenger], stop: Stop) -> Int {
  1 + passengers.count(rival => words_left(rival, stop) < words_left(passenger, stop))
}

// Everybody is listed once, lightest first, with their own count and place.
pub spec fn are_standings(runners: [Runner], passengers: [Passenger], stop: Stop) -> Bool {
  runners.size == passengers.size
    and every seat in 0..passengers.size {
      any runner in runners { runner.seat == seat }
    }
    and every runner in runners {
      runner.seat < passengers.size
        and runner.words == words_left(passengers[runner.seat], stop)
        and runner.place == place_of(passengers[runner.seat], passengers, stop)
    }
    and every at in 1..runners.size { runners[at - 1].words <= runners[at].words }
}

// Returns everybody's count and place, in the order of their seats.
pub fn field(passengers: [Passenger], stop: Stop) -> List<Runner> {
  claim result.size == passengers.size
  claim every seat, runner in result {
    runner.seat == seat
      and runner.words == words_left(passengers[seat], stop)
      and runner.place == place_of(passengers[seat], passengers, stop)
  }

  rank(passengers.map(passenger => passenger.complaint.word_count(stop)))
}

fn rank(word_counts: [Int]) -> List<Runner> {
  claim result.size == word_counts.size
  claim every seat, runner in result {
    runner.seat == seat
      and runner.words == word_counts[seat]
      and runner.place == 1 + word_counts.count(each => each < runner.words)
  }

  sorted = word_counts.sorted()
  List.filled_by(word_counts.size, seat => Runner {
    seat,
    words: word_counts[seat],
    place: 1 + sorted.partition_point(each => each < word_counts[seat]),
  })
}

// Returns the lightest first, and ties in the order of their seats.
pub fn standings(passengers: [Passenger], stop: Stop) -> List<Runner> {
  claim are_standings(result, passengers, stop)

  field(passengers, stop).sorted_by(runner => runner.words)
}

// How many have nobody ahead of them at the top.
pub spec fn winners(passengers: [Passenger]) -> Int {
  passengers.count(passenger => place_of(passenger, passengers, top) == 1)
}

// How many share a win. It's more than one in a dead heat.
pub type Sharing = Int where it >= 1
pub type Outcome = won(sharing: Sharing) | lost(place: Int)

pub fn outcome(passengers: [Passenger], seat: Size) -> Outcome {
  require seat < passengers.size
  spec mine = passengers[seat]
  claim (result is :lost(_))
    == any rival in passengers { words_left(rival, top) < words_left(mine, top) }
  claim if result is :won(sharing) { sharing == winners(passengers) }
  claim if result is :lost(place) { place == place_of(mine, passengers, top) }

  // Nobody is told that they lost by coming first.
  claim if result is :lost(place) { place >= 2 }

  finish = field(passengers, top)
  if finish[seat].place > 1 { return :lost(finish[seat].place) }
  :won(finish.count(runner => runner.place == 1))
}

// No bet is taken at the top.
pub type BettingStop = Int where 0 <= it < top

// This many to 1.
pub type Odds = Int where it >= 1

// Returns each runner's odds, in the order of their seats.
pub fn prices(passengers: [Passenger], stop: BettingStop) -> List<Odds> {
  require passengers.size >= 2
  spec rivals = passengers.size - 1
  claim result.size == passengers.size
  claim every seat, passenger in passengers {
    result[seat]
      == if stop == 0 or place_of(passenger, passengers, stop) > 1 {
        rivals
      } else if stop == 3 {
        max(rivals / 2, 1)
      } else {
        max(rivals - 1, 1)
      }
  }

  // The odds never run backwards, and the card gives nothing away.
  claim every seat, passenger in passengers {
    every other, rival in passengers {
      if stop == 0 or words_left(passenger, stop) <= words_left(rival, stop) {
        result[seat] <= result[other]
      }
    }
  }

  field(passengers, stop).map(runner => odds_against(passengers.size - 1, runner.place == 1, stop))
}

table odds_against(rivals: Odds, leads: Bool, stop: BettingStop) -> Odds {
  _ | true | 1 or 2 => max(rivals - 1, 1)
  _ | true | 3      => max(rivals / 2, 1)
  _ | _    | _      => rivals
}
