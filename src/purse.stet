// The player's barley sugars, and the bets that they're riding on.
import ./complaint { top }
import ./quarrel { Passenger }
import ./race { Odds, Outcome, place_of, winners }

pub const opening_sugars = 10
pub const fare_home = 30

pub type Stake = Int where it >= 1

// A bet keeps the odds at which it was placed.
pub data Bet { seat: Size, stake: Stake, odds: Odds }
pub data Settled { bet: Bet, outcome: Outcome, returned: Int }

pub type Ending = fare_home | stairs | called_it_a_day

// `open` has this ride's bets in the order placed, and `settled` has those of earlier rides.
pub type Purse {
  pub readonly sugars: Int,
  pub readonly open: List<Bet>,
  settled: ProofOnly<List<Settled>>,
}
  claim @sugars >= 0
  claim @sugars
    == opening_sugars
      - @open.sum(bet => bet.stake)
      - @settled.sum(each => each.bet.stake)
      + @settled.sum(each => each.returned)

pub fn Purse.new() -> Purse {
  claim result.sugars == 10 and result.open.is_empty()

  Purse { sugars: opening_sugars, open: [], settled: proof_only([]) }
}

// Returns false, and takes nothing, if the stake is more than there is.
pub fn Purse.place_bet(edit self, bet: Bet) -> Bool {
  claim result == (bet.stake <= old @sugars)
  claim @sugars == if result { old @sugars - bet.stake } else { old @sugars }
  claim @open == if result { old @open + [bet] } else { old @open }
  claim @settled == old @settled

  if bet.stake > @sugars { return false }
  @sugars -= bet.stake
  @open.push(bet)
  true
}

// The total of this ride's stakes on one runner.
pub fn Purse.staked_on(self, seat: Size) -> Int {
  @open.filter(bet => bet.seat == seat).sum(bet => bet.stake)
}

// Pays out on every open bet, and returns them in the order placed.
pub fn Purse.settle(edit self, passengers: [Passenger]) -> List<Settled> {
  claim result.map(each => each.bet) == old @open and @open.is_empty()
  claim every each in result { is_fairly_settled(each, passengers) }
  claim @sugars == old @sugars + result.sum(each => each.returned)
  claim @settled == old @settled + result

  results = @open.map(bet => settle_bet(bet, passengers))
  @sugars += results.sum(each => each.returned)
  @open.clear()
  @settled = proof_only(@settled + results)
  results
}

// How the day has to end after a ride. Returns none if that's up to the player.
pub fn Purse.ending(self) -> Ending? {
  claim (result == :fare_home) == (@sugars >= 30)
  claim (result == :stairs) == (@sugars == 0)
  claim (result is none) == (1 <= @sugars <= 29)

  if @sugars >= fare_home { :fare_home } else if @sugars == 0 { :stairs } else { none }
}

spec fn is_fairly_settled(settled: Settled, passengers: [Passenger]) -> Bool {
  bet = settled.bet
  bet.seat < passengers.size
    and settled.returned
      == if place_of(passengers[bet.seat], passengers, top) == 1 {
        max(bet.stake * (bet.odds + 1) / max(winners(passengers), 1), 1)
      } else {
        0
      }
}

fn settle_bet(bet: Bet, passengers: [Passenger]) -> Settled {
  require bet.seat < passengers.size
  claim result.bet == bet and is_fairly_settled(result, passengers)

  outcome = race.outcome(passengers, bet.seat)
  Settled { bet, outcome, returned: payout(bet, outcome) }
}

fn payout(bet: Bet, outcome: Outcome) -> Int {
  // A winner never goes away with nothing, a clear winner at least doubles the stake, and a dead
  // heat never pays more than a clear win would.
  claim (result > 0) == (outcome is :won(_))
  claim if outcome == :won(1) { result >= 2 * bet.stake }
  claim 0 <= result <= bet.stake * (bet.odds + 1)

  match outcome {
    :won(sharing) => max(bet.stake * (bet.odds + 1) / sharing, 1)
    :lost(_) => 0
  }
}
