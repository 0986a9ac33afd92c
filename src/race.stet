// The race to end up with the fewest words.
import ./complaint { Stop, top }
import ./quarrel { Passenger }

// Runners with the same number of words share a place.
pub data Runner { seat: Size, words: Int, place: Int }

pub fn weight(passenger: Passenger, stop: Stop) -> Int { passenger.complaint.version(stop).size }

// Returns the lightest first, and ties in the order of their seats.
pub fn standings(passengers: [Passenger], stop: Stop) -> List<Runner> {
  rank(passengers.map(passenger => weight(passenger, stop)))
}

fn rank(weights: [Int]) -> List<Runner> {
  sorted = weights.sorted()
  List
    .filled_by(weights.size, seat => Runner {
      seat,
      words: weights[seat],
      place: 1 + sorted.partition_point(each => each < weights[seat]),
    })
    .sorted_by(runner => runner.words)
}

pub fn runner_in(runners: [Runner], seat: Size) -> Runner {
  runners.first_where(runner => runner.seat == seat) else panic("every seat has a runner")
}

pub fn wins(passengers: [Passenger], seat: Size) -> Bool {
  require seat < passengers.size
  claim result == not any rival in passengers {
    rival.complaint.version(top).size < passengers[seat].complaint.version(top).size
  }

  to_beat = weight(passengers[seat], top)
  passengers.all(rival => weight(rival, top) >= to_beat)
}

// The favourite is 2 to 1, and the odds lengthen by one for each place on the ground.
pub fn Runner.odds(self) -> Int { @place + 1 }

test "ties share a place, and the next place is skipped" {
  expect rank([5, 2, 9, 2]).map(runner => (runner.seat, runner.place))
    == [(1, 1), (3, 1), (0, 3), (2, 4)]
}
