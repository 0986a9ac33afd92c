// Stakes, returns and endings: the purse alone, examples of days, and then a model of a day.
import server/scenarios
import ./page {
  Ride, after_the_poem, names_settled, nth, read_ride, rides_in, so_many_words, unwrapped,
}
import ./player { CarSize, awkward_names, boarding, five, play, ride_of, to_the_end, with_program }
import ./speeches { answer_to_quit, farewell, in_purse, not_a_runner, not_a_stake, offer, placed }

test "a dead heat divides a return, and rounds it down, but never to nothing" {
  (stake, odds, outcome, returned) = each(
    (3, 4, Outcome.won(1), 15),
    (3, 4, Outcome.won(2), 7),
    (5, 1, Outcome.won(3), 3),
    (1, 1, Outcome.won(3), 1),
    (3, 4, Outcome.lost(2), 0),
  )
  expect payout(Bet { seat: 0, stake, odds }, outcome) == returned
}

test "a stake leaves the purse at once, unless it's more than there is" {
  var purse = Purse.new()
  expect not purse.place_bet(Bet { seat: 0, stake: 11, odds: 1 }) and purse.sugars == 10
  expect purse.place_bet(Bet { seat: 0, stake: 10, odds: 1 }) and purse.sugars == 0
  expect not purse.place_bet(Bet { seat: 0, stake: 1, odds: 1 }) and purse.open.size == 1
}

test "the steward explains the purse, the fare and the stakes" with scenarios {
  with_program(() => {
    said = unwrapped(play(3, "{boarding(five)}quit\n"))
    expect said.contains(each("10 barley sugars", "the fare home is 30", `"3 on"`, `"all on"`))
  })
}

test "a bet at the card's odds wins, while the leaders' odds shorten" with scenarios {
  with_program(() => {
    output = play(3, "{boarding(five)}Ed\n")
    ride = read_ride(output, five)
    expect ride.pages[0].rows.map(row => row[3]) == List.filled(5, "4 to 1")
    for (stop, leader, odds) in [(1, "Cy", "3 to 1"), (2, "Ed", "3 to 1"), (3, "Di", "2 to 1")] {
      for row in ride.pages[stop].rows {
        expect row[4] == if row[1] == leader { odds } else { "4 to 1" }
      }
    }

    expect ride.bets == ["1 on Ed at 4 to 1 came 1st returns 5"] and ride.purse == in_purse(14)
    expect after_the_poem(output) == [offer(14), farewell(14, 1)]
  })
}

test "a bad bet takes nothing, and the steward says what's wrong with it" with scenarios {
  with_program(() => {
    stakes = "0 on Ann\n11 on Ann\n-1 on Ann\n1.5 on Ann\n{"9".repeat(30)} on Ann"
    output = play(3, "{boarding(five)}{stakes}\n2 on Zed\n2 on 6\nAll on Ann\n\nEd\nall on Ed\n")
    ride = read_ride(output, five)
    expect ride.pages[0].answers
      == List.filled(5, not_a_stake(10))
        + List.filled(2, not_a_runner(5))
        + [placed(10, "Ann", 4, 0)]
    expect ride.pages[1].answers == [not_a_stake(0), not_a_stake(0)]
    expect ride.bets == ["10 on Ann at 4 to 1 came 5th returns 0"] and ride.purse == in_purse(0)
    expect after_the_poem(output) == [farewell(0, 1)]
  })
}

test "bets are taken at every stop, each at that stop's odds" with scenarios {
  with_program(() => {
    output = play(3, "{boarding(five)}2 on Ann\n\nCy\n\n3 ON 5\n\n2 on ed\nDi\n")
    ride = read_ride(output, five)
    expect ride.pages[..4].map(each => each.answers) == [
      [placed(2, "Ann", 4, 8)],
      [placed(1, "Cy", 3, 7)],
      [placed(3, "Ed", 3, 4)],
      [placed(2, "Ed", 4, 2), placed(1, "Di", 2, 1)],
    ]
    expect ride.bets == [
      "2 on Ann at 4 to 1 came 5th returns 0",
      "1 on Cy at 3 to 1 came 3rd returns 0",
      "3 on Ed at 3 to 1 came 1st returns 12",
      "2 on Ed at 4 to 1 came 1st returns 10",
      "1 on Di at 2 to 1 came 3rd returns 0",
    ]
    expect ride.purse == in_purse(23)
    ride.expect_stake_shown(4, 4, 5)
    expect page.story(output) == page.story(play(3, "{boarding(five)}Ann\n"))
  })
}

test "leaders share the short odds, and a dead heat divides each return" with scenarios {
  with_program(() => {
    ride = read_ride(play(12, "{boarding(five)}3 on Bo\nAnn\n\n\n\n3 on Ed\n"), five)
    expect List.filled_by(5, seat => ride.row(1, seat)[4])
      == ["4 to 1", "4 to 1", "4 to 1", "3 to 1", "3 to 1"]
    expect ride.bets == [
      "3 on Bo at 4 to 1 came 1st, in a dead heat of 2 returns 7",
      "1 on Ann at 4 to 1 came {nth(ride.pages[4].place(0))} returns 0",
      "3 on Ed at 2 to 1 came 1st, in a dead heat of 2 returns 4",
    ]
    expect ride.purse == in_purse(14)
  })
}

test "a winning bet returns at least one, however many tie" with scenarios {
  with_program(() => {
    output = play(6, "Ann, Bo, Cy\n\nAnn\n\n\n\nCy\n5 on Cy\n")
    ride = read_ride(output, ["Ann", "Bo", "Cy"])
    expect ride.bets == [
      "1 on Ann at 2 to 1 came 1st, in a dead heat of 3 returns 1",
      "1 on Cy at 1 to 1 came 1st, in a dead heat of 3 returns 1",
      "5 on Cy at 1 to 1 came 1st, in a dead heat of 3 returns 3",
    ]
    expect ride.purse == in_purse(8)
  })
}

test "on the page, the bet is settled at the odds on the card" (
  ticket: Int,
  size: CarSize,
  pick: u8,
) with scenarios {
  with_program(() => {
    ride = ride_of(ticket, awkward_names(ticket, size), pick)
    ground = ride.pages[0]
    expect ground.rows.size == size
    for seat, count in ground.counts() {
      odds = "{size - 1} to 1"
      expect ground.rows[seat] == ["{seat + 1}.", ride.names[seat], so_many_words(count), odds]
    }

    offered = ground.rows[ride.backed][3].trim_suffix(" to 1").to_int() else panic("no odds")
    expect ride.bets == [ride.fair_listing(ride.backed, 1, offered)]
    expect ride.purse == in_purse(9 + ride.fair_return(ride.backed, 1, offered))
  })
}

test "the car waits for a blank line, even with nothing left to stake" with scenarios {
  with_program(() => {
    output = play(3, "{boarding(five)}all on Ann\n\nEd\nall on Ed\nquit\n")
    expect output.contains("== STOP 1") and not output.contains("== STOP 2")
    expect output.ends_with(
      "(More bets, one to a line, or a blank line to go up.)\n{answer_to_quit}"
    )
  })
}

test "the purse carries over to the next ticket, and exactly 30 is the fare home" with scenarios {
  with_program(() => {
    output = play(3, "{boarding(five)}Ed\n{to_the_end}what\nAGAIN\n4 on Ed\n{to_the_end}again\n")
    [first, second] = rides_in(output) else panic("not two rides")
    expect after_the_poem(first) == [offer(14), offer(14)]
    expect second.starts_with("4 =") and not second.contains("Who is travelling?")
    expect read_ride(second, five).bets == ["4 on Ed at 4 to 1 came 1st returns 20"]
    expect after_the_poem(second) == [farewell(30, 2)]
    expect page.story(second) == page.story(play(4, "{boarding(five)}Ed\n"))
  })
}

test "29 is short of the fare, and 1 is enough for another ride" with scenarios {
  with_program(() => {
    (bets, left) = each(("5 on Ed\nAnn", 29), ("9 on Ann", 1))
    expect after_the_poem(play(3, "{boarding(five)}{bets}\n")) == [offer(left), farewell(left, 1)]
  })
}

// A model of a whole day, from the rules alone. It knows what each line was meant as, and takes the
// word counts from a ride on the same ticket with no bet but the tip.

type SmallCar = Int where 2 <= it <= 7
type TypedStake = Int where -1 <= it <= 12
type Amount = unsaid | number(TypedStake) | all
type Fancy = seat(u8) | winner | nobody
data Wager { amount: Amount, fancy: Fancy, by_number: Bool }

// What's typed on the ground and at stops 1 to 3, on each ride that the player means to take.
type Wagers = List<Wager> where it.size <= 3
type Plan = List<[Wagers; 4]> where 1 <= it.size <= 3

data ModelBet { stop: Int, seat: Size, stake: Int, odds: Int }

// `answers` has what the steward should say at each stop, and `left` is the purse after settling.
data ModelRide { typed: Text, answers: List<List<Text>>, bets: List<ModelBet>, left: Int }

fn Wager.seat(self, race: Ride) -> Size? {
  match @fancy {
    :seat(pick) => Int(pick) % race.names.size
    :winner => race.pages[4].seats_in(1)[0]
    :nobody => none
  }
}

fn Wager.line(self, race: Ride) -> Text {
  seat = @seat(race) else race.names.size
  runner = if @by_number { "{seat + 1}" } else { race.names.get(seat) else "Zed" }
  match @amount {
    :unsaid => "{runner}\n"
    :number(stake) => "{stake} on {runner}\n"
    :all => "all on {runner}\n"
  }
}

fn ModelRide.bet(edit self, race: Ride, stop: Int, seat: Size, amount: Amount) {
  stake = match amount {
    :unsaid => 1
    :number(typed) => typed
    :all => @left
  }

  if stake < 1 or stake > @left {
    @answers[stop].push(not_a_stake(@left))
    return
  }

  odds = race.fair_odds(stop, seat)
  @left -= stake
  @bets.push(ModelBet { stop, seat, stake, odds })
  @answers[stop].push(placed(stake, race.names[seat], odds, @left))
}

// The tip is `race.backed`.
fn model_ride(race: Ride, wagers: [Wagers], left: Int) -> ModelRide {
  var model = ModelRide { typed: "", answers: [[], [], [], []], bets: [], left }
  for stop, here in wagers {
    for wager in here {
      model.typed.add(wager.line(race))
      if wager.seat(race) is some(seat) {
        model.bet(race, stop, seat, wager.amount)
      } else {
        model.answers[stop].push(not_a_runner(race.names.size))
      }
    }

    if model.bets.is_empty() {
      model.typed.add("\n")
      model.bet(race, stop, race.backed, :unsaid)
    }

    model.typed.add("\n")
  }

  model.left += model.bets.sum(bet => race.fair_return(bet.seat, bet.stake, bet.odds))
  model
}

fn expect_as_modelled(ride: Ride, model: ModelRide) {
  expect ride.pages[..4].map(each => each.answers) == model.answers
  expect ride.bets == model.bets.map(bet => ride.fair_listing(bet.seat, bet.stake, bet.odds))
  expect ride.purse == in_purse(model.left)
  for bet in model.bets {
    shown = if bet.stop == 0 {
      ride.pages[0].rows[bet.seat][3]
    } else {
      ride.row(bet.stop, bet.seat)[4]
    }

    expect shown == "{bet.odds} to 1"
  }

  for stop in 1..=4 {
    for seat in 0..ride.names.size {
      staked = model.bets.filter(bet => bet.seat == seat and bet.stop < stop).sum(bet => bet.stake)
      ride.expect_stake_shown(stop, seat, staked)
    }
  }
}

test "a day of any bets goes as the model says, and they change nothing in the story" (
  first_ticket: i32,
  size: SmallCar,
  plan: Plan,
) with scenarios {
  names = List.filled_by(size, seat => Text(["Ann", "Bo", "Cy", "Di", "Ed", "Flo", "Gus"][seat]))
  with_program(() => {
    var models = List<ModelRide>(), left = 10
    for at, wagers in plan {
      if left == 0 or left >= 30 { break }
      tipped = play(Int(first_ticket) + at, boarding(names))
      tip = names.find(names_settled(tipped)[0]) else panic("the tip isn't aboard")
      model = model_ride(read_ride(tipped, names, tip), wagers, left)
      left = model.left
      models.push(model)
    }

    rides = rides_in(
      play(first_ticket, boarding(names) + models.map(each => each.typed).join("\nagain\n"))
    )
    expect rides.size == models.size
    for at, model in models {
      (ticket, first) = (Int(first_ticket) + at, model.bets[0].seat)
      expect rides[at].starts_with("{ticket} =")
      expect_as_modelled(read_ride(rides[at], names, first), model)
      expect page.story(rides[at]) == page.story(play(ticket, boarding(names) + names[first]))

      var closing = List<Text>()
      if 0 < model.left < 30 { closing.push(offer(model.left)) }
      if at == models.size - 1 { closing.push(farewell(model.left, models.size)) }
      expect after_the_poem(rides[at]) == closing
    }
  })
}
