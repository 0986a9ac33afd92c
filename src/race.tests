// Places and odds: as they're worked out, and then as a player reads them from the page.
import server/scenarios
import ./page { nth }
import ./player { CarSize, awkward_names, ride_of, with_program }

test "ties share a place, and the next place is skipped" {
  expect rank([5, 2, 9, 2]).map(runner => (runner.seat, runner.place))
    == [(0, 3), (1, 1), (2, 4), (3, 1)]
}

test odds_against {
  4, true, 0  => 4
  4, true, 1  => 3
  4, true, 2  => 3
  4, true, 3  => 2
  4, false, 3 => 4
  5, true, 3  => 2
  1, true, 1  => 1
  1, true, 3  => 1
}

test "on the page, the standings count the words, give the odds and mark the bet" (
  ticket: Int,
  size: CarSize,
  pick: u8,
) with scenarios {
  with_program(() => {
    ride = ride_of(ticket, awkward_names(ticket, size), pick)
    for stop in 1..=4 {
      here = ride.pages[stop]
      counts = here.counts()
      expect here.rows.size == size
      for at, seat in List.filled_by(size, seat => seat).sorted_by(seat => counts[seat]) {
        row = here.rows[at]
        expect row[..3] == [nth(here.place(seat)), ride.names[seat], "{counts[seat]}"]

        // At the top, the landing takes the place of the number and the odds.
        if stop < 4 {
          expect row[3..5] == ["No. {seat + 1}", "{ride.fair_odds(stop, seat)} to 1"]
        }

        ride.expect_stake_shown(stop, seat, if seat == ride.backed { 1 } else { 0 })
      }
    }
  })
}
