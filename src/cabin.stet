// The dropped words, which drift about the cabin.
import unicode
import ./complaint { UpperStop, punctuate, top }
import ./dealer { Dealer }
import ./grammar
import ./ladder { Slots }
import ./quarrel { Passenger }

// A glimpse of the words that have just been dropped.
pub data View { total: Int, words: List<Text>, sighting: Text }

const words_in_view = 12

fn dropped_at(passengers: [Passenger], stop: UpperStop) -> List<Text> {
  passengers.flat_map(passenger => passenger.complaint.dropped(stop))
}

// Returns every word that has been dropped by the top.
pub fn adrift(passengers: [Passenger]) -> List<Text> {
  claim every text: Text {
    result.count_of(text) == passengers.sum(passenger => times_dropped(passenger, text))
  }

  var words = List<Text>()
  for passenger in passengers { words.append(passenger.complaint.all_dropped()) }

  words
}

// How many more times a word is in the complaint on the ground than at the top.
pub spec fn times_dropped(passenger: Passenger, text: Text) -> Int {
  passenger.complaint.version(0).count_of(text) - passenger.complaint.version(top).count_of(text)
}

pub fn view(passengers: [Passenger], stop: UpperStop, edit dealer: Dealer) -> View {
  var total = 0
  for below in 1..=stop { total += dropped_at(passengers, below).size }

  // The long words catch the eye.
  var words = Set.of(dropped_at(passengers, stop)).keys()
  dealer.rng.shuffle(edit words)
  words.sort_by(word => unicode.grapheme_count(word) < 5)
  words.truncate(words_in_view)

  bystander = passengers[dealer.rng.below(passengers.size)]
  var slots = Slots()
  slots["word"] = "\"{words[0]}\""
  slots["who"] = bystander.name
  slots["mine"] = bystander.possession
  sighting = punctuate(dealer.ladder(grammar.cabin["sightings"]).words(slots), 0)
  dealer.rng.shuffle(edit words)
  View { total, words, sighting }
}
