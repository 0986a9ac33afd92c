type CarSize = Int where 2 <= it <= 18

fn quarrel_of(size: Size, seed: Int) -> List<Passenger> {
  var dealer = Dealer.new(seed)
  compose(List.filled_by(size, at => "Rider{at}"), edit dealer)
}

test "on the ground, each complaint is about somebody else's possession" (
  size: CarSize,
  seed: Int,
) {
  passengers = quarrel_of(size, seed)
  for speaker in passengers {
    target = passengers.first_where(each => each.name == speaker.addressee) else panic("nobody")
    expect target.name != speaker.name
    expect speaker.complaint.text(0).contains(target.possession)
  }
}

// Reading the page only checks the slots that a sentence has. This also catches a retort that's
// written without the last insult or authority.
test "each complaint quotes the last one's insult, and goes over its head" (
  size: CarSize,
  seed: Int,
) {
  ranks = grammar.retorts.authorities + ["Court 1", "Court 2", "Court 3", "Court 4"]
  passengers = quarrel_of(size, seed)
  var last_rank = -1, last_insults = List<Text>()
  for speaker in passengers {
    text = speaker.complaint.text(0).lower_ascii()
    rank = ranks.find_last_where(each => text.contains(each.lower_ascii())) else panic("no appeal")
    expect rank > last_rank
    if last_rank >= 0 {
      expect text.contains(ranks[last_rank].lower_ascii())
      expect last_insults.any(insult => text.contains(insult))
    }

    voice = grammar.voices.first_where(each => each.description == speaker.voice) else panic("mute")
    last_insults = voice.lexicon["vile"].filter(insult => text.contains("your {insult}"))
    last_rank = rank
  }
}

test "a dozen passengers have a dozen voices and possessions" (seed: Int) {
  passengers = quarrel_of(12, seed)
  expect Set.of(passengers.map(each => each.voice)).size == 12
  expect Set.of(passengers.map(each => each.possession)).size == 12
}

test "rides reach every landing, and no landing crowds out the rest" {
  var landings = List<Landing>()
  for seed in 0..300 {
    landings.append(quarrel_of(5, seed).map(each => each.landing))
  }

  for landing in Landing.all {
    expect 0 < landings.count(each => each == landing) < landings.size / 10
  }
}

test "every voice is heard in an opener and a reply of its own" {
  var heard = Set<(Text, Text)>()
  for seed in 0..300 {
    for speaker in quarrel_of(12, seed) {
      heard.add((speaker.voice, speaker.complaint.version(top).join(" ")))
    }
  }

  for voice in grammar.voices {
    for plots in [voice.openers, voice.replies] {
      expect plots.any(plot => heard.has((voice.description, last_rung(plot))))
    }
  }
}

fn last_rung(plot: Plot) -> Text {
  plot.ladder.tokens.filter(token => token.marks.size > top).map(token => token.text).join(" ")
}

test "a sentence is sometimes held back for a stop" {
  var dealer = Dealer.new(0)
  sentence = Ladder.parse(["I do not care.", "I care."])
  expect Set.of(List.filled_by(50, _ => pace(sentence, edit dealer).rungs)) == Set.of([2, 3])
}
