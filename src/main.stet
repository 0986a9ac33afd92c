// The conversation with the player. This is the only module that reads or prints.
import cli
import io
import unicode
import ./cabin
import ./commentary
import ./complaint { top }
import ./dealer { Dealer }
import ./poem { Poem }
import ./purse { Bet, Purse }
import ./quarrel { Passenger }
import ./race { Odds }
import ./roster { Roster }
import ./screen
import ./slip { Slip }
import ./steward
import ./title

// Passengers on a space elevator complain, until only what they really meant is left.
data Options {
  ticket: Int?,  // start on this ticket: the same names give the same quarrel
}

Options is cli.Cli { ticket as "--ticket N" }

type Quit {}

// Ends each block with a blank line.
fn show(block: Str) { Console.print("{block}\n") }

// Pasted text often carries these. The joiners, U+200C and U+200D, aren't among them, since some
// scripts and emoji need those.
table is_unseen_mark(char: Char) -> Bool {
  '\u{061c}' or '\u{200e}' or '\u{200f}' => true  // marks of direction
  '\u{202a}'..='\u{202e}'                => true  // embeddings and overrides of direction
  '\u{2066}'..='\u{2069}'                => true  // isolates of direction
  '\u{200b}' or '\u{2060}' or '\u{feff}' => true  // spaces with no width
  else                                   => false
}

// Returns the next line as it looks, trimmed. After the end of the input, every line is blank.
fn listen(edit input: io.Reader) -> Text {
  bytes = input.read_line() else return ""
  visible = unicode.split_where(bytes.utf8_lossy(), is_unseen_mark).join("")
  line = Text(unicode.trim(visible))
  if line.equals_no_case_ascii("quit") { fail Quit {} }
  line
}

fn board(edit input: io.Reader, edit dealer: Dealer) -> Roster {
  Console.print(screen.steward_says(steward.invite_names()))
  var roster = Roster.new()
  loop {
    line = listen(edit input)
    if line.is_empty() { break }
    for refusal in roster.board(line) {
      Console.print(screen.steward_says(steward.refuse_name(refusal)))
    }

    Console.print("({roster.names.size} aboard. More names, or a blank line to close the doors.)")
  }

  strangers = roster.make_up_numbers(edit dealer.rng)
  if not strangers.is_empty() {
    show(screen.steward_says(steward.board_strangers(strangers)))
  }

  roster
}

// Places the bet on a line and repeats it, or else says what's wrong.
fn take_bet(line: Str, roster: Roster, odds: [Odds], edit purse: Purse) {
  place_bet(slip.read(line, roster, purse.sugars), roster, odds, edit purse) catch refusal {
    Console.print(screen.steward_says(steward.refuse_bet(refusal, roster.names.size, purse.sugars)))
  }
}

fn place_bet(wanted: Slip, roster: Roster, odds: [Odds], edit purse: Purse) {
  bet = Bet { seat: wanted.seat, stake: wanted.stake, odds: odds[wanted.seat] }
  if not purse.place_bet(bet) { fail slip.Refusal.bad_stake }
  show(screen.steward_says(steward.repeat_bet(bet, roster.names[bet.seat], purse.sugars)))
}

// Returns the seat of the runner that the player backs first.
fn take_first_bet(
  roster: Roster,
  odds: [Odds],
  edit purse: Purse,
  edit input: io.Reader,
  edit dealer: Dealer,
) -> Size {
  // This is drawn even if it isn't needed, so that how the bet is placed doesn't change the ride.
  tip = dealer.rng.below(roster.names.size)
  Console.print(screen.steward_says(steward.invite_first_bet(purse.sugars)))
  while purse.open.is_empty() {
    line = listen(edit input)
    if line.is_empty() {
      place_bet(Slip { seat: tip, stake: 1 }, roster, odds, edit purse) catch _ {
        panic("nobody rides with an empty purse")
      }
    } else {
      take_bet(line, roster, odds, edit purse)
    }
  }

  purse.open[0].seat
}

fn take_more_bets(roster: Roster, odds: [Odds], edit purse: Purse, edit input: io.Reader) {
  loop {
    Console.print("(More bets, one to a line, or a blank line to go up.)")
    line = listen(edit input)
    if line.is_empty() { return }
    take_bet(line, roster, odds, edit purse)
  }
}

fn ask_for_title(edit input: io.Reader) -> Text {
  Console.print("(Suggest a title in dropped words, or give a blank line to leave it to her.)")
  listen(edit input)
}

// Returns the poem that she'll read.
fn take_title(take hers: Poem, passengers: [Passenger], edit input: io.Reader) -> Poem {
  claim if succeeds { result.stanzas == hers.stanzas }
  claim if succeeds { result == hers or title.was_dropped(result, passengers) }

  var line = ask_for_title(edit input)
  if line.is_empty() { return hers }

  // This is slow in a crowd, so it's done once, and only if there's a suggestion.
  spare = title.spare_words(hers, passengers)
  while not line.is_empty() {
    words = title.read(line, spare) catch refusal {
      Console.print(screen.steward_says(steward.refuse_title(refusal)))
      line = ask_for_title(edit input)
      continue
    }

    return hers.with_title(words)
  }

  hers
}

fn ride(roster: Roster, edit purse: Purse, edit input: io.Reader, edit dealer: Dealer) {
  // No bet is left over, to be settled on the next ride's race.
  claim if succeeds { purse.open.is_empty() }

  passengers = quarrel.compose(roster.names, edit dealer)
  show(screen.quarrel(passengers, 0))
  show(screen.race_card(passengers))
  backed = take_first_bet(roster, race.prices(passengers, 0), edit purse, edit input, edit dealer)

  for stop in 1..=top {
    take_more_bets(roster, race.prices(passengers, stop - 1), edit purse, edit input)
    show(screen.quarrel(passengers, stop))
    view = cabin.view(passengers, stop, edit dealer)
    show(screen.drifting(view, edit dealer.rng))
    show(screen.steward_says(commentary.speech(passengers, stop, backed, edit dealer)))
    show(screen.standings(passengers, stop, purse))
  }

  results = purse.settle(passengers)
  show(screen.reckoning(passengers, results, purse.sugars))
  Console.print("(Somebody small has a poem to read.)")
  hers = Poem.of(poem.compose(passengers, edit dealer))
  show(screen.recital(take_title(hers, passengers, edit input)))
}

fn wants_another_ride(purse: Purse, edit input: io.Reader) -> Bool {
  loop {
    Console.print(screen.steward_says(steward.offer_ride(purse.sugars)))
    line = listen(edit input)
    if line.is_empty() { return false }
    if line.equals_no_case_ascii("again") { return true }
  }
}

// Each ride has a dealer of its own, so that it's the ride that a fresh start would get.
fn issue_ticket(ticket: Int) -> Dealer {
  show(screen.banner("COMPLAINTS OF DECREASING WEIGHT, ticket {ticket}"))
  Dealer.new(ticket)
}

fn spend_day(first_ticket: Int) {
  var input = io.stdin(), purse = Purse.new(), ticket = first_ticket, rides = 0
  var dealer = issue_ticket(ticket)
  roster = board(edit input, edit dealer)
  loop {
    ride(roster, edit purse, edit input, edit dealer)
    rides += 1
    if purse.ending() is not none or not wants_another_ride(purse, edit input) { break }
    ticket = ticket.checked_add(1) else 0
    dealer = issue_ticket(ticket)
  }

  ending = purse.ending() else :called_it_a_day
  Console.print(screen.steward_says(steward.farewell(ending, rides, purse.sugars)))
}

fn main() -> u8 {
  options = cli.read<Options>("complaints") catch e { return cli.report(e) }
  spend_day(options.ticket else Random.below(1_000_000)) catch e {
    match e {
      Quit(_) => Console.print(screen.steward_says(steward.answer_quit()))
      io.Error(reason) => return io.report(1, "complaints: {reason}")
    }
  }

  0
}
