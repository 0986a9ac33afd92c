// These tests run the real main on a simulated machine.
import crc
import server/scenarios { run_command }
import ./exchanges
import ./page {
  Ride, after_the_poem, at_the_doors, bare_words, names_on_card, names_settled, nth, read_ride,
  removed, rides_in, so_many_words, unwrapped,
}
import ./player {
  CarSize, awkward_names, boarding, five, play, recased, ride_of, to_the_end, to_the_top,
  with_program,
}
import ./plot { Landing }
import ./speeches {
  aboard, answer_to_quit, farewell, in_purse, no_words, not_a_name, not_a_runner, not_a_stake,
  offer, placed, title_prompt,
}
import ./written { Choices }

test "a ticket always gives the same ride, and another gives another" with scenarios {
  with_program(() => {
    expect play(7, "Ann, Bo\n") == play(7, "Ann, Bo\n")
    expect play(7, "Ann, Bo\n").lines()[1..] != play(8, "Ann, Bo\n").lines()[1..]
  })
}

// The fingerprints were taken from the program as it was before there was a purse. Only a change to
// the writing should alter them.
test "a ticket keeps the complaints, drifting words, commentary and poem that it had"
    with scenarios {
  (ticket, names, bet, fingerprint) = each(
    (3, "Ann, Bo, Cy, Di, Ed", "Ann", "d59bc17e"),
    (3, "Ann, Bo, Cy, Di, Ed", "Ed", "13bb4d85"),
    (4, "Ann, Bo, Cy, Di, Ed", "Ed", "ae47dc06"),
    (12, "Ann, Bo, Cy, Di, Ed", "Bo", "6848fe96"),
    (6, "Ann, Bo, Cy", "Ann", "12122050"),
    (-5, "Ann, Bo", "", "188a817d"),
    (Int.max_value(), "Ann", "", "644a2760"),
  )
  with_program(() => {
    expect crc.crc32(0, page.story(play(ticket, "{names}\n\n{bet}\n"))).hex(8) == fingerprint
  })
}

test "the steward asks again until the bet is on a runner" with scenarios {
  with_program(() => {
    output = play(1, "Ann, Bo\n\nCy\n3\nbo\n")
    expect output.count("Not a runner") == 2 and names_settled(output) == ["Bo"]
  })
}

test "a bet by number is on that line of the card" with scenarios {
  with_program(() => {
    (number, name) = each((1, "Ann"), (2, "Bo"), (3, "Cy"))
    output = play(1, "Ann, Bo, Cy\n\n{number}\n")
    expect output.contains("    {number}.  {name} ")
    expect output.contains("One barley sugar on {name}.") and names_settled(output) == [name]
  })
}

test "the steward's tip can be anybody, and is the bet that's settled" with scenarios {
  with_program(() => {
    outputs = List.filled_by(12, ticket => play(ticket, "Ann, Bo, Cy\n"))
    for name in ["Ann", "Bo", "Cy"] {
      tipped = outputs.filter(output => output.contains("One barley sugar on {name}."))
      expect not tipped.is_empty() and tipped.all(output => names_settled(output) == [name])
    }
  })
}

test "the car waits at each stop, and quit leaves it" with scenarios {
  with_program(() => {
    output = play(1, "Ann, Bo\n\nAnn\n\nQuit\n")
    expect output.contains("== STOP 1") and not output.contains("== STOP 2")
    expect output.ends_with(answer_to_quit)
  })
}

test "quit leaves at any prompt" with scenarios {
  with_program(() => {
    answers: List<Str> = ["Ann, Bo\n", "\n", "nobody\n", "Ann\n", "\n", "\n", "\n", "\n"]
    whole = play(1, answers.join(""))
    for given in 0..=answers.size {
      output = play(1, "{answers[..given].join("")} quit \n")
      before = output.strip_suffix(answer_to_quit) else panic("stuck")
      expect whole.starts_with(before) and before.count("\n== STOP") == (given - 4).clamp(0, 3)
    }
  })
}

test "the ticket that's printed gives the same ride, however the bet is placed" with scenarios {
  with_program(() => {
    first = run_command("", input: "Ann, Bo\n").stdout
    ticket = first.words().get(6)?.to_int() else panic("no ticket is printed")
    bet = if names_settled(first) == ["Ann"] { each("Ann", "1") } else { each("Bo", "2") }
    expect play(ticket, "Ann, Bo\n\n{bet}\n") == first
  })
}

// This ride's poem once lost its last stanza.
test "a poem is finished even when the child's adjectives run out" with scenarios {
  with_program(() => {
    ride = read_ride(play(48120, "Ann Lee, Bo Po\n"), ["Ann Lee", "Bo Po"])
    expect ride.poem.count("\n\n") == 4
  })
}

test "a name that ends in a full stop isn't given another" with scenarios {
  with_program(() => {
    output = unwrapped(play(0, "Ann, Bo Jr., Cy\n\nBo Jr.\n"))
    expect output.contains("Manky is a fine word, Bo Jr. Your umbrella")
    expect output.contains("One barley sugar on Bo Jr. That's at 2 to 1")
  })
}

test "a quoted word is only followed by a full stop if it has no mark of its own" with scenarios {
  (ticket, names, bet, ending) = each(
    (1342, "Yahoo!, Ann", "1", `takes "Yahoo!"`),
    (120, "Acme Corp., Ann, Cy", "1", `takes "Corp."`),
    (3, "Ann, Bo, Cy, Di, Ed", "Ed", `takes "behaved".`),
  )
  with_program(() => {
    paragraphs = play(ticket, "{names}\n\n{bet}\n").split_text("\n\n").map(unwrapped)
    expect paragraphs.any(each => each.ends_with(ending))
  })
}

test "the steward doesn't say your before a name that begins with the" with scenarios {
  with_program(() => {
    output = unwrapped(play(1, "the Vicar, my boss\n\nthe Vicar\n"))
    expect output.contains("One barley sugar on the Vicar.")
    expect not output.lower_ascii().contains("your the vicar")
  })
}

test "the Vicar is Vicar to his face, but not in a heading or on the card" with scenarios {
  with_program(() => {
    [ground, first, ..] = ride_of(0, ["Ann", "the Vicar", "Bo"]).pages else panic("no stops")
    expect ground.complaints[2].starts_with("Manky is a fine word from you, Vicar, and")
    expect first.complaints[2].starts_with("Manky is a fine word, Vicar.")
    expect ground.counts()[2] == 80 and first.counts()[2] == 44
    expect first.headings[2] == "Bo, to the Vicar" and ground.rows[1][1] == "the Vicar"
  })
}

test "a name that opens a complaint loses The, but not Theo" with scenarios {
  (name, called, counts) = each(
    ("The Smiths", "Smiths", [76, 58]),
    ("the twins", "Twins", [76, 58]),
    ("Theo the Great", "Theo the Great", [78, 60]),
  )
  with_program(() => {
    ride = ride_of(1, ["Ann", name, "Bo"])
    for stop, count in counts {
      expect ride.pages[stop].complaints[0].starts_with("{called}, I have waited long enough")
      expect ride.pages[stop].counts()[0] == count
    }
  })
}

test "the falls when a sentence turns to speak to the Vicar" with scenarios {
  with_program(() => {
    ride = ride_of(71, ["the Vicar", "Ann", "Bo"])
    expect ride.pages[3].complaints[2].ends_with("I am single, and I blame the Vicar.")
    expect ride.pages[4].complaints[2] == "I am single, Vicar."
    expect ride.row(4, 1)[..3] == ["2nd", "Ann", "4"] and ride.row(4, 2)[..3] == ["2nd", "Bo", "4"]
    ride.expect_number_adrift(4)
  })
}

test "a plural name isn't given a singular verb" with scenarios {
  with_program(() => {
    output = unwrapped(play(3, "the Smiths, Mum & Dad, the twins, Ann\nthe twins\n"))
    expect output.contains("that actionable is a strong word")
    expect not output.contains(each("Mum & Dad thinks", "the twins is"))
  })
}

test "a ticket has to be a number" with scenarios {
  with_program(() => { expect run_command("--ticket goose").exit_code == 2 })
}

// These tests are about the purse.

test "the steward explains the purse, the fare and the stakes" with scenarios {
  with_program(() => {
    said = unwrapped(play(3, "{boarding(five)}quit\n"))
    expect said.contains(each("10 barley sugars", "the fare home is 30", `"3 on"`, `"all on"`))
  })
}

test "a bet at the card's odds wins, while the leaders' odds shorten" with scenarios {
  with_program(() => {
    output = play(3, "{boarding(five)}Ed\n")
    ride = read_ride(output, five)
    expect ride.pages[0].rows.map(row => row[3]) == List.filled(5, "4 to 1")
    for (stop, leader, odds) in [(1, "Cy", "3 to 1"), (2, "Ed", "3 to 1"), (3, "Di", "2 to 1")] {
      for row in ride.pages[stop].rows {
        expect row[4] == if row[1] == leader { odds } else { "4 to 1" }
      }
    }

    expect ride.bets == ["1 on Ed at 4 to 1 came 1st returns 5"] and ride.purse == in_purse(14)
    expect after_the_poem(output) == [offer(14), farewell(14, 1)]
  })
}

test "a bad bet takes nothing, and the steward says what's wrong with it" with scenarios {
  with_program(() => {
    stakes = "0 on Ann\n11 on Ann\n-1 on Ann\n1.5 on Ann\n{"9".repeat(30)} on Ann"
    output = play(3, "{boarding(five)}{stakes}\n2 on Zed\n2 on 6\nAll on Ann\n\nEd\nall on Ed\n")
    ride = read_ride(output, five)
    expect ride.pages[0].answers
      == List.filled(5, not_a_stake(10))
        + List.filled(2, not_a_runner(5))
        + [placed(10, "Ann", 4, 0)]
    expect ride.pages[1].answers == [not_a_stake(0), not_a_stake(0)]
    expect ride.bets == ["10 on Ann at 4 to 1 came 5th returns 0"] and ride.purse == in_purse(0)
    expect after_the_poem(output) == [farewell(0, 1)]
  })
}

test "bets are taken at every stop, each at that stop's odds" with scenarios {
  with_program(() => {
    output = play(3, "{boarding(five)}2 on Ann\n\nCy\n\n3 ON 5\n\n2 on ed\nDi\n")
    ride = read_ride(output, five)
    expect ride.pages[..4].map(each => each.answers) == [
      [placed(2, "Ann", 4, 8)],
      [placed(1, "Cy", 3, 7)],
      [placed(3, "Ed", 3, 4)],
      [placed(2, "Ed", 4, 2), placed(1, "Di", 2, 1)],
    ]
    expect ride.bets == [
      "2 on Ann at 4 to 1 came 5th returns 0",
      "1 on Cy at 3 to 1 came 3rd returns 0",
      "3 on Ed at 3 to 1 came 1st returns 12",
      "2 on Ed at 4 to 1 came 1st returns 10",
      "1 on Di at 2 to 1 came 3rd returns 0",
    ]
    expect ride.purse == in_purse(23)
    ride.expect_stake_shown(4, 4, 5)
    expect page.story(output) == page.story(play(3, "{boarding(five)}Ann\n"))
  })
}

test "leaders share the short odds, and a dead heat divides each return" with scenarios {
  with_program(() => {
    ride = read_ride(play(12, "{boarding(five)}3 on Bo\nAnn\n\n\n\n3 on Ed\n"), five)
    expect List.filled_by(5, seat => ride.row(1, seat)[4])
      == ["4 to 1", "4 to 1", "4 to 1", "3 to 1", "3 to 1"]
    expect ride.bets == [
      "3 on Bo at 4 to 1 came 1st, in a dead heat of 2 returns 7",
      "1 on Ann at 4 to 1 came {nth(ride.pages[4].place(0))} returns 0",
      "3 on Ed at 2 to 1 came 1st, in a dead heat of 2 returns 4",
    ]
    expect ride.purse == in_purse(14)
  })
}

test "a winning bet returns at least one, however many tie" with scenarios {
  with_program(() => {
    output = play(6, "Ann, Bo, Cy\n\nAnn\n\n\n\nCy\n5 on Cy\n")
    ride = read_ride(output, ["Ann", "Bo", "Cy"])
    expect ride.bets == [
      "1 on Ann at 2 to 1 came 1st, in a dead heat of 3 returns 1",
      "1 on Cy at 1 to 1 came 1st, in a dead heat of 3 returns 1",
      "5 on Cy at 1 to 1 came 1st, in a dead heat of 3 returns 3",
    ]
    expect ride.purse == in_purse(8)
  })
}

test "a name that looks like a bet is a name" with scenarios {
  with_program(() => {
    names: List<Text> = ["Ann", "2 on Ann", "Stratford on Avon"]
    output = play(3, "{boarding(names)}2 on Ann\n3 on Stratford on Avon\n2 on 1\n")
    expect read_ride(output, names, 1).pages[0].answers
      == [placed(1, names[1], 2, 9), placed(3, names[2], 2, 6), placed(2, "Ann", 2, 4)]
  })
}

test "a number is taken as the steward prints it, for a runner but not for a stake" with scenarios {
  with_program(() => {
    ride = read_ride(play(3, "{boarding(five)}3 on No. 2\nno 2\nNO.2\n2.\nNo. 6\n2. on Bo\n"), five)
    expect ride.pages[0].answers == [
      placed(3, "Bo", 4, 7),
      placed(1, "Bo", 4, 6),
      placed(1, "Bo", 4, 5),
      placed(1, "Bo", 4, 4),
      not_a_runner(5),
      not_a_stake(4),
    ]
    expect names_settled(play(3, "No. 2, Ann, Bo\n\nNo. 2\n")) == ["No. 2"]
  })
}

test "a passenger called quit can be backed, but quit alone still leaves" with scenarios {
  with_program(() => {
    output = play(3, "Ann, quit\n\n{each("1 on quit", "2")}\n\n\n\n\nQUIT\n")
    expect names_settled(output) == ["quit"] and not output.contains("A child,")
    expect output.ends_with(answer_to_quit)
    expect not play(3, "Ann, quit\n\nquit\n").contains("One barley sugar on")
  })
}

test "the car waits for a blank line, even with nothing left to stake" with scenarios {
  with_program(() => {
    output = play(3, "{boarding(five)}all on Ann\n\nEd\nall on Ed\nquit\n")
    expect output.contains("== STOP 1") and not output.contains("== STOP 2")
    expect output.ends_with(
      "(More bets, one to a line, or a blank line to go up.)\n{answer_to_quit}"
    )
  })
}

test "with short names, every line fits the page" (ticket: Int) with scenarios {
  with_program(() => {
    output = play(ticket, "Montague, Rosamund, Peregrine, Cordelia, Ed\n\nall on 3\n")
    expect output.lines().filter(line => unicode.display_width(line) > 78) == []
  })
}

test "the purse carries over to the next ticket, and exactly 30 is the fare home" with scenarios {
  with_program(() => {
    output = play(3, "{boarding(five)}Ed\n{to_the_end}what\nAGAIN\n4 on Ed\n{to_the_end}again\n")
    [first, second] = rides_in(output) else panic("not two rides")
    expect after_the_poem(first) == [offer(14), offer(14)]
    expect second.starts_with("4 =") and not second.contains("Who is travelling?")
    expect read_ride(second, five).bets == ["4 on Ed at 4 to 1 came 1st returns 20"]
    expect after_the_poem(second) == [farewell(30, 2)]
    expect page.story(second) == page.story(play(4, "{boarding(five)}Ed\n"))
  })
}

test "29 is short of the fare, and 1 is enough for another ride" with scenarios {
  with_program(() => {
    (bets, left) = each(("5 on Ed\nAnn", 29), ("9 on Ann", 1))
    expect after_the_poem(play(3, "{boarding(five)}{bets}\n")) == [offer(left), farewell(left, 1)]
  })
}

test "strangers ride again, and after the largest ticket comes 0" with scenarios {
  with_program(() => {
    output = play(Int.max_value(), "Ann\n\n\n{to_the_end}again\n")
    [first, second] = rides_in(output) else panic("not two rides")
    names = names_on_card(first)
    expect names.size == 5 and names_on_card(second) == names
    expect second.starts_with("0 =") and not second.contains("In you get")

    fresh = play(0, names.join(", "))
    expect names_settled(second) == names_settled(fresh) and page.story(second) == page.story(fresh)
  })
}

test "quit leaves from the offer of another ride, and from that ride" with scenarios {
  with_program(() => {
    answers = "{boarding(five)}Ed\n{to_the_end}{each("", "what\n", "again\n", "again\nAnn\nBo\n")}"
    output = play(3, "{answers}QUIT\nagain\n")
    before = output.strip_suffix(answer_to_quit) else panic("stuck")
    expect play(3, answers).starts_with(before) and before.count("\n== STOP") == 3
    expect not before.contains("after 1 ride")
  })
}

// A model of a whole day, from the rules alone. It knows what each line was meant as, and takes the
// word counts from a ride on the same ticket with no bet but the tip.

type SmallCar = Int where 2 <= it <= 7
type TypedStake = Int where -1 <= it <= 12
type Amount = unsaid | number(TypedStake) | all
type Fancy = seat(u8) | winner | nobody
data Wager { amount: Amount, fancy: Fancy, by_number: Bool }

// What's typed on the ground and at stops 1 to 3, on each ride that the player means to take.
type Wagers = List<Wager> where it.size <= 3
type Plan = List<[Wagers; 4]> where 1 <= it.size <= 3

data ModelBet { stop: Int, seat: Size, stake: Int, odds: Int }

// `answers` has what the steward should say at each stop, and `left` is the purse after settling.
data ModelRide { typed: Text, answers: List<List<Text>>, bets: List<ModelBet>, left: Int }

fn Wager.seat(self, race: Ride) -> Size? {
  match @fancy {
    :seat(pick) => Int(pick) % race.names.size
    :winner => race.pages[4].seats_in(1)[0]
    :nobody => none
  }
}

fn Wager.line(self, race: Ride) -> Text {
  seat = @seat(race) else race.names.size
  runner = if @by_number { "{seat + 1}" } else { race.names.get(seat) else "Zed" }
  match @amount {
    :unsaid => "{runner}\n"
    :number(stake) => "{stake} on {runner}\n"
    :all => "all on {runner}\n"
  }
}

fn ModelRide.bet(edit self, race: Ride, stop: Int, seat: Size, amount: Amount) {
  stake = match amount {
    :unsaid => 1
    :number(typed) => typed
    :all => @left
  }

  if stake < 1 or stake > @left {
    @answers[stop].push(not_a_stake(@left))
    return
  }

  odds = race.fair_odds(stop, seat)
  @left -= stake
  @bets.push(ModelBet { stop, seat, stake, odds })
  @answers[stop].push(placed(stake, race.names[seat], odds, @left))
}

// The tip is `race.backed`.
fn model_ride(race: Ride, wagers: [Wagers], left: Int) -> ModelRide {
  var model = ModelRide { typed: "", answers: [[], [], [], []], bets: [], left }
  for stop, here in wagers {
    for wager in here {
      model.typed.add(wager.line(race))
      if wager.seat(race) is some(seat) {
        model.bet(race, stop, seat, wager.amount)
      } else {
        model.answers[stop].push(not_a_runner(race.names.size))
      }
    }

    if model.bets.is_empty() {
      model.typed.add("\n")
      model.bet(race, stop, race.backed, :unsaid)
    }

    model.typed.add("\n")
  }

  model.left += model.bets.sum(bet => race.fair_return(bet.seat, bet.stake, bet.odds))
  model
}

fn expect_as_modelled(ride: Ride, model: ModelRide) {
  expect ride.pages[..4].map(each => each.answers) == model.answers
  expect ride.bets == model.bets.map(bet => ride.fair_listing(bet.seat, bet.stake, bet.odds))
  expect ride.purse == in_purse(model.left)
  for bet in model.bets {
    shown = if bet.stop == 0 {
      ride.pages[0].rows[bet.seat][3]
    } else {
      ride.row(bet.stop, bet.seat)[4]
    }

    expect shown == "{bet.odds} to 1"
  }

  for stop in 1..=4 {
    for seat in 0..ride.names.size {
      staked = model.bets.filter(bet => bet.seat == seat and bet.stop < stop).sum(bet => bet.stake)
      ride.expect_stake_shown(stop, seat, staked)
    }
  }
}

test "a day of any bets goes as the model says, and they change nothing in the story" (
  first_ticket: i32,
  size: SmallCar,
  plan: Plan,
) with scenarios {
  names = List.filled_by(size, seat => Text(["Ann", "Bo", "Cy", "Di", "Ed", "Flo", "Gus"][seat]))
  with_program(() => {
    var models = List<ModelRide>(), left = 10
    for at, wagers in plan {
      if left == 0 or left >= 30 { break }
      tipped = play(Int(first_ticket) + at, boarding(names))
      tip = names.find(names_settled(tipped)[0]) else panic("the tip isn't aboard")
      model = model_ride(read_ride(tipped, names, tip), wagers, left)
      left = model.left
      models.push(model)
    }

    rides = rides_in(
      play(first_ticket, boarding(names) + models.map(each => each.typed).join("\nagain\n"))
    )
    expect rides.size == models.size
    for at, model in models {
      (ticket, first) = (Int(first_ticket) + at, model.bets[0].seat)
      expect rides[at].starts_with("{ticket} =")
      expect_as_modelled(read_ride(rides[at], names, first), model)
      expect page.story(rides[at]) == page.story(play(ticket, boarding(names) + names[first]))

      var closing = List<Text>()
      if 0 < model.left < 30 { closing.push(offer(model.left)) }
      if at == models.size - 1 { closing.push(farewell(model.left, models.size)) }
      expect after_the_poem(rides[at]) == closing
    }
  })
}

test "quit leaves after a title is refused, and no poem is read" with scenarios {
  with_program(() => {
    expect play(3, "{boarding(five)}Ed\n{to_the_top}?!\nQuit\ncheese\n")
      .ends_with("{no_words}\n{title_prompt}{answer_to_quit}")
  })
}

test "pasted names board as they look, and can be backed" with scenarios {
  with_program(() => {
    output = play(3, "\u{200e}Ann\u{200e}, \u{200b}, דנה\u{200f}\n\n\u{202a}Ann\u{202c}\n")
    expect names_on_card(output) == ["Ann", "דנה"] and not output.contains("\u{fffd}")
    expect output.contains("One barley sugar on Ann.") and not output.contains("Not a runner")
  })
}

test "an unseen mark doesn't disguise a pronoun, or a blank line" with scenarios {
  with_program(() => {
    output = play(3, "Ann, m\u{200b}e, Bo\n\u{200b}\nBo\n")
    expect at_the_doors(output) == [not_a_name("me"), aboard(2)]
    expect output.contains("One barley sugar on Bo.")
  })
}

test "a joiner is kept, and an escape is replaced" with scenarios {
  with_program(() => {
    expect names_on_card(play(3, "👩\u{200d}🚀, \u{1b}Bo\n\n")) == ["👩\u{200d}🚀", "\u{fffd}Bo"]
  })
}

fn chars_with(property: Str) -> List<Char> {
  ranges = unicode.property_ranges(property) else panic("Unicode has no {property}")
  var chars = List<Char>()
  for run in ranges.chunks(2) {
    for code in run[0]..=run[1] { chars.push(Char(u32(code))) }
  }

  chars
}

// The marks of text direction come from Unicode's own list, and not from the program's.
const unseen: List<Char> = chars_with("Bidi_Control") + ['\u{200b}', '\u{2060}', '\u{feff}']

test "each control or format character in a name is dropped, replaced or kept" with scenarios {
  var typed = List<Text>(), shown = List<Text>()
  for char in chars_with("Cc") + chars_with("Cf") {
    if char.is_space() { continue }
    look = if unseen.has(char) {
      ""
    } else if unicode.category(char) is :control {
      "\u{fffd}"
    } else {
      "{char}"
    }

    typed.push("A{Int(char)}{char}z")
    shown.push("A{Int(char)}{look}z")
  }

  with_program(() => { expect names_on_card(play(1, typed.join(","))) == shown })
}

type UnseenMark = Int where 0 <= it < unseen.size

test "unseen marks change nothing, wherever they are in whatever is typed" (
  ticket: Int,
  marks: List<(u16, UnseenMark)>,
) with scenarios {
  // These have blank lines, bets by name and by number, and a quit at each kind of prompt.
  typed = each(
    "Ann and me, Bo Po, ann\n \nCy\n bo po \n",
    "Ann,Bo\r\n\r\n2\r\n\r\n quit\r\n",
    "Ann\n\n\n\n\n\n\nQUIT\n",
    "Ann,Bo\n\n2 on Bo\n1 on 1\n\n\n\n\n\nagain\nall on Ann\nquit\n",
    "\nquit\n",
    "quit\n",
  )
  var marked = typed.char_list()
  for (at, mark) in marks { marked.insert(Int(at) % (marked.size + 1), unseen[mark]) }
  everywhere = typed.char_list().map(char => "{unseen[ticket.floor_mod(unseen.size)]}{char}")
  with_program(() => {
    plain = play(ticket, typed)
    expect play(ticket, marked.map(char => "{char}").join("")) == plain
    expect play(ticket, everywhere.join("")) == plain
  })
}

// These come from Unicode's own list, and not from the program's.
const spaces: List<Char> = chars_with("White_Space").filter(char => char != '\n')

test "quit leaves at each kind of prompt, with any space beside it" with scenarios {
  names = each("Ann, Bo, Cy, Di, Ed", "Ann, quit")
  answers = each(
    "",
    "{names}\n\n",
    "{names}\n\n1\n",
    "{names}\n\n1\n{to_the_top}",
    "{names}\n\n1\n{to_the_end}",
  )
  with_program(() => {
    plain = play(3, "{answers}quit\n")
    expect plain.ends_with(answer_to_quit)
    for space in spaces {
      expect play(3, "{answers}quit{space}\n") == plain
      expect play(3, "{answers}{space}quit\n") == plain
    }
  })
}

test "whatever parts a name's words is a space at either end of every line" with scenarios {
  space = each(spaces)

  // The first ride has a blank line at every prompt, and the second has bets and a title.
  day = "Ann Lee, Bo\n\n\n{to_the_end}again\n2\n2 on 1\n{to_the_top}your\n\nagain"
  spaced = day.split('\n').map(line => " {line} ".replace(" ", "{space}"))
  with_program(() => {
    plain = play(3, day)
    expect rides_in(plain).size == 2 and rides_in(plain)[1].starts_with("4 =")
    expect play(3, spaced.join("\n")) == plain
  })
}

// The rest of this file checks the rules as a player would, from the printed page alone.

test "on the page, each version is the last one with words removed" (ticket: Int, size: CarSize)
    with scenarios {
  with_program(() => {
    ride = ride_of(ticket, awkward_names(ticket, size))
    for stop, title in ["GROUND LEVEL", "STOP 1", "STOP 2", "STOP 3", "THE TOP"] {
      expect ride.pages[stop].title.starts_with(title)
      if stop == 0 { continue }
      for seat, complaint in ride.pages[stop].complaints {
        before = bare_words(ride.pages[stop - 1].complaints[seat])
        after = bare_words(complaint)
        expect removed(before, after) is not none and 0 < after.size < before.size
      }
    }
  })
}

test "on the page, each word of the poem can be crossed off what went missing" (
  ticket: Int,
  size: CarSize,
) with scenarios {
  with_program(() => ride_of(ticket, awkward_names(ticket, size)).expect_only_dropped_words())
}

type ClosingMark = Int where 0 <= it < 3

test "on the page, no sentence is closed twice, however a name ends" (
  ticket: Int,
  marks: [ClosingMark; 3],
) with scenarios {
  names = List.filled_by(3, seat => ["Ann", "Bo", "Cy"][seat] + [".", "?", "!"][marks[seat]])
  with_program(() => {
    printed = play(ticket, "{names.join(",")}\n").words()
    expect printed.filter(word => ["..", "?.", "!.", "??", "!!"].any(end => word.ends_with(end)))
      == []
  })
}

const quotes: List<(Str, Str)> = [("", ""), ("\"", "\""), ("“", "”"), ("'", "'"), ("‘", "’")]

type Quotes = Int where 0 <= it < quotes.size

test "on the page, no full stop follows a quoted word that has closed its sentence" (
  ticket: Int,
  endings: [(ClosingMark, Quotes); 3],
) with scenarios {
  // The names are long, so that the word that's sighted is often one of theirs.
  names = List.filled_by(3, seat => {
    (mark, pair) = endings[seat]
    (open, close) = quotes[pair]
    List.filled_by(20, at => "{open}Rider{seat}x{at}{[".", "?", "!"][mark]}{close}").join(" ")
  })

  with_program(() => {
    printed = play(ticket, "{names.join(",")}\n").words().map(written.unquoted)
    expect printed.filter(word => word.last_bytes(2) is ".." | "?." | "!.") == []
  })
}

// Reading the turns fails unless every version is made of written rungs, with the right people and
// things in their slots, and with the last speaker's own insult and authority taken up.
test "on the page, each complaint answers the last, and lands where the steward says" (
  ticket: Int,
  size: CarSize,
) with scenarios {
  with_program(() => {
    ride = ride_of(ticket, awkward_names(ticket, size))
    ranks = exchanges.authorities()
    turns = exchanges.read_turns(ride)
    for seat, turn in turns {
      expect Landing.from_name(turn.landing)?.description == ride.row(4, seat)[3]
      address = "{ride.names[seat]}, to {ride.names[ride.introduction(seat).addressee]}"
      expect ride.pages[1..].all(each => each.headings[seat] == address)
      if seat == 0 { continue }

      last = turns[seat - 1]
      expect (ranks.find(turn.authority) else 0) > (ranks.find(last.authority) else ranks.size)
      if turn.part != :opens { expect turn.answers.has(last.landing) }
    }
  })
}

const beginnings: List<Str> = ["the ", "the the ", "the Very Old ", "Theo the ", "the-", ""]

type Beginning = Int where 0 <= it < beginnings.size
type Beginnings = List<(Beginning, u8)> where 2 <= it.size <= 7

test "on the page, nobody is called the anything to his face, and only printed words count" (
  ticket: Int,
  drawn: Beginnings,
) with scenarios {
  names = List.filled_by(drawn.size, seat => {
    (beginning, capitals) = drawn[seat]
    "{recased(beginnings[beginning], capitals)}Rider{seat}"
  })

  with_program(() => {
    ride = ride_of(ticket, names)
    for speech in ride.pages.flat_map(each => each.complaints) + [Text(ride.stanzas())] {
      for clause in speech.split_in(ascii_set(",.;:?!")).map(bare_words) {
        if names.any(name => bare_words(name) == clause) { expect clause[0] != "the" }
      }
    }

    // Wherever else a name stands, it has to be whole.
    expect exchanges.read_turns(ride).size == names.size
    ride.expect_only_dropped_words()
    for stop in 1..=4 {
      ride.expect_number_adrift(stop)
      for seat, count in ride.pages[stop].counts() { expect ride.row(stop, seat)[2] == "{count}" }
    }
  })
}

test "on the page, the words adrift are the ones that went missing" (ticket: Int, size: CarSize)
    with scenarios {
  with_program(() => {
    ride = ride_of(ticket, awkward_names(ticket, size))
    for stop in 1..=4 {
      ride.expect_number_adrift(stop)

      (here, fallen) = (ride.pages[stop], ride.fallen(stop))
      expect not here.in_view.is_empty()
      for word in here.in_view { expect fallen.has(bare_words(word)[0]) }
    }
  })
}

test "on the page, the standings count the words, give the odds and mark the bet" (
  ticket: Int,
  size: CarSize,
  pick: u8,
) with scenarios {
  with_program(() => {
    ride = ride_of(ticket, awkward_names(ticket, size), pick)
    for stop in 1..=4 {
      here = ride.pages[stop]
      counts = here.counts()
      expect here.rows.size == size
      for at, seat in List.filled_by(size, seat => seat).sorted_by(seat => counts[seat]) {
        row = here.rows[at]
        expect row[..3] == [nth(here.place(seat)), ride.names[seat], "{counts[seat]}"]

        // At the top, the landing takes the place of the number and the odds.
        if stop < 4 {
          expect row[3..5] == ["No. {seat + 1}", "{ride.fair_odds(stop, seat)} to 1"]
        }

        ride.expect_stake_shown(stop, seat, if seat == ride.backed { 1 } else { 0 })
      }
    }
  })
}

test "on the page, the bet is settled at the odds on the card" (
  ticket: Int,
  size: CarSize,
  pick: u8,
) with scenarios {
  with_program(() => {
    ride = ride_of(ticket, awkward_names(ticket, size), pick)
    ground = ride.pages[0]
    expect ground.rows.size == size
    for seat, count in ground.counts() {
      odds = "{size - 1} to 1"
      expect ground.rows[seat] == ["{seat + 1}.", ride.names[seat], so_many_words(count), odds]
    }

    offered = ground.rows[ride.backed][3].trim_suffix(" to 1").to_int() else panic("no odds")
    expect ride.bets == [ride.fair_listing(ride.backed, 1, offered)]
    expect ride.purse == in_purse(9 + ride.fair_return(ride.backed, 1, offered))
  })
}

test "on the page, whatever a table calls a runner can be typed to back him" (
  ticket: Int,
  size: CarSize,
  pick: u8,
) with scenarios {
  with_program(() => {
    ride = ride_of(ticket, awkward_names(ticket, size), pick)
    (card, standing) = (ride.pages[0].rows[ride.backed], ride.row(1, ride.backed))
    bets = [card[0], card[1], standing[1], standing[3]].map(label => "{label}\n1 on {label}\n")
    output = play(ticket, "{boarding(ride.names)}{bets.join("")}")
    expect names_settled(output) == List.filled(8, ride.names[ride.backed])
  })
}

// What the steward may say of a passenger.
fn facts_about(ride: Ride, seat: Size) -> Choices {
  introduction = ride.introduction(seat)
  var facts = Choices()
  written.add_phrases(edit facts, ["voices.txt", introduction.voice])
  facts["who"] = [ride.names[seat]]
  facts["mine"] = [introduction.possession]
  facts["landing"] = [ride.row(4, seat)[3]]
  facts
}

// If the speech goes on with a line on this topic that fits the facts, this moves past it.
fn hears(edit speech: Text, topic: Str, facts: Choices) -> Bool {
  reading = written.read_line(speech, ["steward.txt", "steward", topic], facts) else return false
  speech = reading.rest
  true
}

fn hears_count(edit speech: Text, topic: Str, take facts: Choices, count: Int) -> Bool {
  facts["words"] = [so_many_words(count)]
  hears(edit speech, topic, facts)
}

fn expect_call_of_leaders(edit speech: Text, ride: Ride, stop: Int) {
  here = ride.pages[stop]
  leaders = here.seats_in(1)
  var facts = facts_about(ride, leaders[0])
  topic = if leaders.size > 1 {
    names = leaders.map(seat => ride.names[seat])
    facts["who"] = ["{names[..names.size - 1].join(", ")} and {names[names.size - 1]}"]
    if stop == 4 { "dead heat" } else { "share the lead" }
  } else if stop == 4 {
    "wins"
  } else if ride.pages[stop - 1].seats_in(1) == leaders {
    "keeps the lead"
  } else {
    "takes the lead"
  }

  expect hears_count(edit speech, topic, facts, here.counts()[leaders[0]])
}

// Any of those who shed the most may be named. Whoever is last alone may be, too.
fn expect_call_of_field(edit speech: Text, ride: Ride, stop: Int) {
  (before, now) = (ride.pages[stop - 1].counts(), ride.pages[stop].counts())
  shed = List.filled_by(now.size, seat => before[seat] - now[seat])
  var mover: Size? = none
  for seat, count in shed {
    if mover is not none or count != shed.max() { continue }
    if hears_count(edit speech, "sheds the most", facts_about(ride, seat), count) { mover = seat }
  }

  expect mover is not none
  for seat in ride.pages[stop].seats_in(now.size) {
    _ = hears_count(edit speech, "trails", facts_about(ride, seat), now[seat])
  }
}

fn expect_news_of_bet(edit speech: Text, ride: Ride, stop: Int) {
  place = ride.pages[stop].place(ride.backed)
  change = (ride.pages[stop - 1].place(ride.backed) - place).sign()
  topic = if place == 1 { "bet leads" } else { ["bet slips", "bet holds", "bet gains"][change + 1] }
  var facts = facts_about(ride, ride.backed)
  facts["place"] = [nth(place)]
  expect hears(edit speech, topic, facts)
}

test "on the page, everything that the steward calls is true" (ticket: Int, size: CarSize, pick: u8)
    with scenarios {
  with_program(() => {
    ride = ride_of(ticket, awkward_names(ticket, size), pick)
    for stop in 1..=4 {
      var speech = Text(ride.pages[stop].commentary.trim_prefix("STEWARD: "))
      expect hears(edit speech, "stop {stop}", Choices())
      expect_call_of_leaders(edit speech, ride, stop)
      if stop < 4 {
        expect_call_of_field(edit speech, ride, stop)
        expect_news_of_bet(edit speech, ride, stop)
      }

      expect speech == ""
    }
  })
}

test "on the page, a word that's sighted is in view, and a possession is its owner's" (
  ticket: Int,
  size: CarSize,
) with scenarios {
  with_program(() => {
    ride = ride_of(ticket, awkward_names(ticket, size))
    for here in ride.pages[1..] {
      sighting = here.cabin.cut_text("adrift. ").1 else ""
      expect List.filled_by(size, seat => seat).any(seat => {
        var facts = facts_about(ride, seat)
        facts["word"] = here.in_view.map(word => "\"{word}\"")
        written.read_line(sighting, ["cabin.txt", "cabin", "sightings"], facts)?.rest == ""
      })
    }
  })
}
