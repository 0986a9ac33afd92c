// The drifting words: as they're chosen, and then as a player reads them from the page.
import server/scenarios
import ./exchanges
import ./page { bare_words }
import ./player { CarSize, awkward_names, ride_of, with_program }
import ./written

test "only words that have just fallen are in view, and all are counted" (
  seed: Int,
  stop: UpperStop,
) {
  var dealer = Dealer.new(seed)
  passengers = quarrel.compose(["Ann", "Bo", "Cy"], edit dealer)
  glimpse = view(passengers, stop, edit dealer)
  expect glimpse.words.all(word => passengers.any(each => each.complaint.dropped(stop).has(word)))
  expect glimpse.total
    == passengers.sum(each => each.complaint.version(0).size - each.complaint.version(stop).size)
}

test "on the page, the words adrift are the ones that went missing" (ticket: Int, size: CarSize)
    with scenarios {
  with_program(() => {
    ride = ride_of(ticket, awkward_names(ticket, size))
    for stop in 1..=4 {
      ride.expect_number_adrift(stop)

      (here, fallen) = (ride.pages[stop], ride.fallen(stop))
      expect not here.in_view.is_empty()
      for word in here.in_view { expect fallen.has(bare_words(word)[0]) }
    }
  })
}

test "on the page, a word that's sighted is in view, and a possession is its owner's" (
  ticket: Int,
  size: CarSize,
) with scenarios {
  with_program(() => {
    ride = ride_of(ticket, awkward_names(ticket, size))
    for here in ride.pages[1..] {
      sighting = here.cabin.cut_text("adrift. ").1 else ""
      expect List.filled_by(size, seat => seat).any(seat => {
        var facts = exchanges.facts_about(ride, seat)
        facts["word"] = here.in_view.map(word => "\"{word}\"")
        written.read_line(sighting, ["cabin.txt", "cabin", "sightings"], facts)?.rest == ""
      })
    }
  })
}
