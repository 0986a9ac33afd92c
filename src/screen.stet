// Lays out what the player reads. Each function returns whole lines, without the last newline.
import random
import unicode
import unicode/wrapping
import ./cabin
import ./complaint { Stop }
import ./english { ordinal }
import ./poem { Poem }
import ./purse { Purse, Settled }
import ./quarrel { Passenger }
import ./race { BettingStop }
import ./steward

const width = 78

// The gravity is what a passenger would feel at that height, over the equator.
table station(stop: Stop) -> Str {
  0 => "GROUND LEVEL, gravity 100%"
  1 => "STOP 1: HABERDASHERY, 1,000 km, gravity 75%"
  2 => "STOP 2: LOST PROPERTY, 2,600 km, gravity 50%"
  3 => "STOP 3: THE TEA ROOMS, 6,300 km, gravity 25%"
  4 => "THE TOP, 35,786 km, gravity 0%"
}

// Wraps at spaces. A word that's wider than the screen gets a line of its own.
pub fn paragraph(text: Str, indent: Str = "") -> Text {
  rows =
    wrapping.at_spaces(text, F64(width - indent.size), word => F64(unicode.display_width(word)))
  rows.map(row => "{indent}{row}").join("\n")
}

pub fn steward_says(speech: Str) -> Text { paragraph("STEWARD: {speech}") }

pub fn banner(title: Str) -> Text { "== {title} ".pad_end(width, '=') }

fn with_article(noun: Str) -> Text {
  if complaint.starts_with_vowel(noun) { "an {noun}" } else { "a {noun}" }
}

// The whole quarrel, as it stands at one stop.
pub fn quarrel(passengers: [Passenger], stop: Stop) -> Text {
  var blocks: List<Text> = [banner(station(stop))]
  for passenger in passengers {
    heading = if stop == 0 {
      "{passenger.name}, {passenger.voice} with {with_article(passenger.possession)}, to {passenger.addressee}:"
    } else {
      "{passenger.name}, to {passenger.addressee}:"
    }

    blocks.push("{paragraph(heading)}\n{paragraph(passenger.complaint.text(stop), indent: "    ")}")
  }

  blocks.join("\n\n")
}

// Scatters the words in view across a few lines.
pub fn drifting(view: cabin.View, edit rng: random.Rng) -> Text {
  var rows = List<Text>(), row = ""
  for word in view.words {
    gap = " ".repeat(rng.between(3, 16))
    if not row.is_empty() and unicode.display_width("{row}{gap}{word}") > width {
      rows.push(replace(edit row, ""))
    }

    row.add("{gap}{word}")
  }

  rows.push(row)
  "{paragraph("{view.total} words are adrift. {view.sighting}")}\n\n{rows.join("\n")}"
}

pub fn recital(poem: Poem) -> Text {
  entrance = paragraph(
    "A child, whom nobody had noticed, floats out from under the bench with both hands full of "
      + "words, lays some of them in rows on the air, and reads."
  )
  verses = poem.text().lines().map(line => if line.is_empty() { "" } else { "        {line}" })
  "{entrance}\n\n{verses.join("\n")}\n\nNobody complains. The doors open."
}

fn indented_table(rows: [List<Text>], alignments: [unicode.Align]) -> Text {
  unicode.format_table(rows, alignments).lines().map(line => "    {line}").join("\n")
}

// The runners and their odds, in the order of their seats.
pub fn race_card(passengers: [Passenger]) -> Text {
  odds = race.prices(passengers, 0)
  var rows = List<List<Text>>()
  for runner in race.field(passengers, 0) {
    words = runner.words.with_noun("word", "words")
    rows.push([
      "{runner.seat + 1}.",
      passengers[runner.seat].name,
      words,
      "{odds[runner.seat]} to 1",
    ])
  }

  indented_table(rows, [:right, :left, :right, :right])
}

// Below the top, these have what's needed to place a bet.
pub fn standings(passengers: [Passenger], stop: Stop, purse: Purse) -> Text {
  odds = BettingStop.of(stop).map(below => race.prices(passengers, below))
  var rows = List<List<Text>>()
  for runner in race.standings(passengers, stop) {
    passenger = passengers[runner.seat]
    var row: List<Text> = [ordinal(runner.place), passenger.name, "{runner.words}"]
    if odds is some(offered) {
      row.append(["No. {runner.seat + 1}", "{offered[runner.seat]} to 1"])
    } else {
      row.push(passenger.landing.description)
    }

    staked = purse.staked_on(runner.seat)
    if staked > 0 { row.push("<- your bet: {staked}") }
    rows.push(row)
  }

  indented_table(rows, [:right, :left, :right])
}

// The bets in the order placed, and then the purse.
pub fn reckoning(passengers: [Passenger], results: [Settled], sugars: Int) -> Text {
  rows: List<List<Text>> = results.map(result => {
    bet = result.bet
    finish = match result.outcome {
      :won(1) => "came 1st"
      :won(sharing) => "came 1st, in a dead heat of {sharing}"
      :lost(place) => "came {ordinal(place)}"
    }

    name = passengers[bet.seat].name
    ["{bet.stake} on", name, "at {bet.odds} to 1", finish, "returns {result.returned}"]
  })

  [
    steward_says(steward.introduce_bets()),
    indented_table(rows, [:right, :left, :right]),
    steward_says(steward.report_purse(sugars)),
  ].join("\n\n")
}
