// The conversation with the player. This is the only module that reads or prints.
import cli
import io
import unicode
import ./cabin
import ./complaint { top }
import ./dealer { Dealer }
import ./poem
import ./purse { Bet, Purse }
import ./quarrel
import ./race
import ./roster { Roster }
import ./screen
import ./steward

// Passengers on a space elevator complain, until only what they really meant is left.
data Options {
  ticket: Int?,  // ride this ticket again: the same names give the same quarrel
}

Options is cli.Cli { ticket as "--ticket N" }

type Quit {}

// Ends each block with a blank line.
fn show(block: Str) { Console.print("{block}\n") }

// Pasted text often carries these. The joiners, U+200C and U+200D, aren't among them, since some
// scripts and emoji need those.
table is_unseen_mark(char: Char) -> Bool {
  '\u{061c}' or '\u{200e}' or '\u{200f}' => true  // marks of direction
  '\u{202a}'..='\u{202e}'                => true  // embeddings and overrides of direction
  '\u{2066}'..='\u{2069}'                => true  // isolates of direction
  '\u{200b}' or '\u{2060}' or '\u{feff}' => true  // spaces with no width
  else                                   => false
}

// Returns the next line as it looks, trimmed. After the end of the input, every line is blank.
fn listen(edit input: io.Reader) -> Text {
  bytes = input.read_line() else return ""
  visible = unicode.split_where(bytes.utf8_lossy(), is_unseen_mark).join("")
  line = Text(visible.trim())
  if line.equals_no_case_ascii("quit") { fail Quit {} }
  line
}

fn board(edit input: io.Reader, edit dealer: Dealer) -> Roster {
  Console.print(
    screen.steward_says(
      "Who is travelling? Give me names, with commas, \"and\" or a line each, and then a blank line "
        + "to close the doors. A couple joined by \"&\" ride as one. Four to six is a good crush. Say "
        + "quit at any time to take the stairs."
    )
  )

  var roster = Roster.new()
  loop {
    line = listen(edit input)
    if line.is_empty() { break }
    for refusal in roster.board(line) {
      Console.print(screen.steward_says(match refusal {
        :pronoun(name) => "I can't put \"{name}\" on the card. A name, if you please."
        :already_aboard(name) => "We already have {name} aboard."
      }))
    }

    Console.print("({roster.names.size} aboard. More names, or a blank line to close the doors.)")
  }

  strangers = roster.make_up_numbers(edit dealer.rng)
  if not strangers.is_empty() {
    show(screen.steward_says("We can't go up half empty. In you get: {steward.listed(strangers)}."))
  }

  roster
}

// Returns the seat of the passenger that the player backs.
fn take_bet(roster: Roster, edit input: io.Reader, edit dealer: Dealer) -> Size {
  // This is drawn even if it isn't needed, so that how the bet is placed doesn't change the ride.
  tip = dealer.rng.below(roster.names.size)
  Console.print(
    screen.steward_says(
      "Who will end up with the fewest words? The stake is one barley sugar. Give me a name or a "
        + "number, or a blank line for my tip."
    )
  )

  loop {
    line = listen(edit input)
    if line.is_empty() { return tip }
    if roster.find(line) is some(seat) { return seat }
    Console.print(
      screen.steward_says(
        "Not a runner, I'm afraid. A name from the card, or a number from 1 to {roster.names.size}."
      )
    )
  }
}

fn ride(ticket: Int) {
  var input = io.stdin(), dealer = Dealer.new(ticket), purse = Purse.new()
  show(screen.banner("COMPLAINTS OF DECREASING WEIGHT, ticket {ticket}"))
  roster = board(edit input, edit dealer)
  passengers = quarrel.compose(roster.names, edit dealer)
  show(screen.quarrel(passengers, 0))
  show(screen.race_card(passengers))
  backed = take_bet(roster, edit input, edit dealer)
  bet = Bet { seat: backed, stake: 1, odds: race.prices(passengers, 0)[backed] }
  if not purse.place(bet) { panic("the purse starts full") }
  show(screen.steward_says(steward.repeat_bet(bet, roster.names[backed], purse.sugars)))

  for stop in 1..=top {
    Console.print("(Press Enter to go up.)")
    _ = listen(edit input)
    show(screen.quarrel(passengers, stop))
    view = cabin.view(passengers, stop, edit dealer)
    show(screen.drifting(view, edit dealer.rng))
    show(screen.steward_says(steward.commentary(passengers, stop, backed, edit dealer)))
    show(screen.standings(passengers, stop, backed))
  }

  results = purse.settle(passengers)
  show(screen.reckoning(passengers, results, purse.sugars))
  Console.print("(Press Enter. Somebody small has something to say.)")
  _ = listen(edit input)
  Console.print(screen.recital(poem.compose(passengers, edit dealer)))
}

fn main() -> u8 {
  options = cli.read<Options>("complaints") catch e { return cli.report(e) }
  ride(options.ticket else Random.below(1_000_000)) catch e {
    match e {
      Quit(_) => Console.print(screen.steward_says("Mind the step. It is a long one."))
      io.Error(reason) => return io.report(1, "complaints: {reason}")
    }
  }

  0
}
