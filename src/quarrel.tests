// The complaints: as they're composed, and then as a player reads them from the page.
import server/scenarios
import ./exchanges
import ./page { bare_words, removed }
import ./player { CarSize, awkward_names, ride_of, with_program }

fn quarrel_of(size: Size, seed: Int) -> List<Passenger> {
  var dealer = Dealer.new(seed)
  compose(List.filled_by(size, at => "Rider{at}"), edit dealer)
}

test "on the ground, each complaint is about somebody else's possession" (
  size: CarSize,
  seed: Int,
) {
  passengers = quarrel_of(size, seed)
  for speaker in passengers {
    target = passengers.first_where(each => each.name == speaker.addressee) else panic("nobody")
    expect target.name != speaker.name
    expect speaker.complaint.text(0).contains(target.possession)
  }
}

// Reading the page only checks the slots that a sentence has. This also catches a retort that's
// written without the last insult or authority.
test "each complaint quotes the last one's insult, and goes over its head" (
  size: CarSize,
  seed: Int,
) {
  ranks = grammar.retorts.authorities + ["Court 1", "Court 2", "Court 3", "Court 4"]
  passengers = quarrel_of(size, seed)
  var last_rank = -1, last_insults = List<Text>()
  for speaker in passengers {
    text = speaker.complaint.text(0).lower_ascii()
    rank = ranks.find_last_where(each => text.contains(each.lower_ascii())) else panic("no appeal")
    expect rank > last_rank
    if last_rank >= 0 {
      expect text.contains(ranks[last_rank].lower_ascii())
      expect last_insults.any(insult => text.contains(insult))
    }

    voice = grammar.voices.first_where(each => each.description == speaker.voice) else panic("mute")
    last_insults = voice.lexicon["vile"].filter(insult => text.contains("your {insult}"))
    last_rank = rank
  }
}

test "a dozen passengers have a dozen voices and possessions" (seed: Int) {
  passengers = quarrel_of(12, seed)
  expect Set.of(passengers.map(each => each.voice)).size == 12
  expect Set.of(passengers.map(each => each.possession)).size == 12
}

test "rides reach every landing, and no landing crowds out the rest" {
  var landings = List<Landing>()
  for seed in 0..300 {
    landings.append(quarrel_of(5, seed).map(each => each.landing))
  }

  for landing in Landing.all {
    expect 0 < landings.count(each => each == landing) < landings.size / 10
  }
}

test "every voice is heard in an opener and a reply of its own" {
  var heard = Set<(Text, Text)>()
  for seed in 0..300 {
    for speaker in quarrel_of(12, seed) {
      heard.add((speaker.voice, speaker.complaint.version(top).join(" ")))
    }
  }

  for voice in grammar.voices {
    for plots in [voice.openers, voice.replies] {
      expect plots.any(plot => heard.has((voice.description, last_rung(plot))))
    }
  }
}

fn last_rung(plot: Plot) -> Text {
  plot.ladder.tokens.filter(token => token.marks.size > top).map(token => token.text).join(" ")
}

test "a sentence is sometimes held back for a stop" {
  var dealer = Dealer.new(0)
  sentence = Ladder.parse(["I do not care.", "I care."])
  expect Set.of(List.filled_by(50, _ => pace(sentence, edit dealer).rungs.size)) == Set.of([2, 3])
}

test "on the page, each version is the last one with words removed" (ticket: Int, size: CarSize)
    with scenarios {
  with_program(() => {
    ride = ride_of(ticket, awkward_names(ticket, size))
    for stop, title in ["GROUND LEVEL", "STOP 1", "STOP 2", "STOP 3", "THE TOP"] {
      expect ride.pages[stop].title.starts_with(title)
      if stop == 0 { continue }
      for seat, complaint in ride.pages[stop].complaints {
        before = bare_words(ride.pages[stop - 1].complaints[seat])
        after = bare_words(complaint)
        expect removed(before, after) is not none and 0 < after.size < before.size
      }
    }
  })
}

// Reading the turns fails unless every version is made of written rungs, with the right people and
// things in their slots, and with the last speaker's own insult and authority taken up.
test "on the page, each complaint answers the last, and lands where the steward says" (
  ticket: Int,
  size: CarSize,
) with scenarios {
  with_program(() => {
    ride = ride_of(ticket, awkward_names(ticket, size))
    ranks = exchanges.authorities()
    turns = exchanges.read_turns(ride)
    for seat, turn in turns {
      expect Landing.from_name(turn.landing)?.description == ride.row(4, seat)[3]
      address = "{ride.names[seat]}, to {ride.names[ride.introduction(seat).addressee]}"
      expect ride.pages[1..].all(each => each.headings[seat] == address)
      if seat == 0 { continue }

      last = turns[seat - 1]
      expect (ranks.find(turn.authority) else 0) > (ranks.find(last.authority) else ranks.size)
      if turn.part != :opens { expect turn.answers.has(last.landing) }
    }
  })
}
