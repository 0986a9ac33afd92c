// Composes the quarrel. The passengers speak in the order of their seats, in exchanges of two or
// three: one opens, the next replies, and a third may butt in.
import ./complaint { Complaint, Word, top }
import ./dealer { Dealer }
import ./grammar { Possession, Voice }
import ./ladder { Ladder, Slots }
import ./plot { Landing, Plot }

pub data Passenger {
  name: Text,
  voice: Text,
  possession: Text,
  form: List<Text>,  // The steward's ways to say that this passenger is going well.
  addressee: Text,
  complaint: Complaint,
  landing: Landing,
}

type Role = opener | replier | bystander

data Seat { name: Text, voice: Voice, possession: Possession, role: Role, authority: Text }

// What the next speaker has to answer.
data LastWord { insult: Text, landing: Landing }

pub fn compose(names: [Text], edit dealer: Dealer) -> List<Passenger> {
  require names.size >= 2

  seats = assign_seats(names, edit dealer)
  var passengers = List<Passenger>(), last: LastWord? = none
  for at, seat in seats {
    target = seats[if seat.role == :opener { at + 1 } else { at - 1 }]
    slots = choose_slots(seats, at, target, last, edit dealer)
    plot = choose_plot(seat, last, edit dealer)

    var words = List<Word>()
    for ladders in [retorts(seat.role, at), target.possession.grievances, seat.voice.boasts] {
      words.append(pace(dealer.ladder(ladders), edit dealer).words(slots))
    }

    words.append(plot.ladder.words(slots))
    passengers.push(Passenger {
      name: seat.name,
      voice: seat.voice.description,
      possession: seat.possession.name,
      form: seat.voice.lexicon["form"],
      addressee: target.name,
      complaint: Complaint.of(words) else panic("a plot loses words at every stop"),
      landing: plot.landing,
    })

    last = LastWord { insult: slots["vile"], landing: plot.landing }
  }

  passengers
}

fn assign_seats(names: [Text], edit dealer: Dealer) -> List<Seat> {
  roles = assign_roles(names.size, edit dealer)
  authorities = rising_authorities(names.size, edit dealer)
  List.filled_by(names.size, at => Seat {
    name: names[at],
    voice: dealer.deal(grammar.voices, voice => voice.description),
    possession: dealer.deal(grammar.possessions, possession => possession.name),
    role: roles[at],
    authority: authorities[at],
  })
}

// Nobody is left over to quarrel alone.
fn assign_roles(count: Size, edit dealer: Dealer) -> List<Role> {
  var roles = List<Role>()
  while roles.size < count {
    roles.push(:opener)
    roles.push(:replier)
    left = count - roles.size
    if left == 1 or (left >= 3 and dealer.rng.chance(0.6)) { roles.push(:bystander) }
  }

  roles
}

// Each speaker outdoes the last by appealing to somebody grander.
fn rising_authorities(count: Size, edit dealer: Dealer) -> List<Text> {
  known = grammar.retorts.authorities
  ranks = dealer.rng.sample(List.filled_by(known.size, rank => rank), count).sorted()
  var authorities = ranks.map(rank => known[rank])
  for level in 1..=count - known.size { authorities.push("Celestial Appeal Court {level}") }
  authorities
}

fn retorts(role: Role, at: Int) -> List<Ladder> {
  match role {
    :opener if at == 0 => grammar.retorts.first
    :opener => grammar.retorts.changing_the_subject
    :replier => grammar.retorts.replying
    :bystander => grammar.retorts.butting_in
  }
}

fn choose_slots(
  seats: [Seat],
  at: Int,
  target: Seat,
  last: LastWord?,
  edit dealer: Dealer,
) -> Slots {
  seat = seats[at]
  var slots = Slots()
  dealer.fill(edit slots, grammar.phrases)
  dealer.fill(edit slots, seat.voice.lexicon)
  dealer.fill(edit slots, target.possession.lexicon)
  slots["you"] = target.name
  slots["thing"] = target.possession.name
  slots["mine"] = seat.possession.name
  slots["higher"] = seat.authority
  if last is some(word) {
    slots["last"] = seats[at - 1].name
    slots["lower"] = seats[at - 1].authority
    slots["insult"] = word.insult
  }

  if seat.role == :bystander { slots["other"] = seats[at - 2].name }
  slots
}

fn choose_plot(seat: Seat, last: LastWord?, edit dealer: Dealer) -> Plot {
  prefers_own = dealer.rng.chance(0.35)
  match seat.role {
    :opener if prefers_own => deal_plot(seat.voice.openers, edit dealer)
    :opener => deal_plot(grammar.openers, edit dealer)
    :replier => {
      own = answering(seat.voice.replies, last)
      if prefers_own and not own.is_empty() { return deal_plot(own, edit dealer) }
      deal_plot(answering(grammar.replies, last), edit dealer)
    }
    :bystander => deal_plot(answering(grammar.bystanders, last), edit dealer)
  }
}

// The landing is dealt first, so that one ride ends up in as many places as it can.
fn deal_plot(plots: [Plot], edit dealer: Dealer) -> Plot {
  landing = dealer.deal(plots, each => "landing {each.landing}").landing
  dealer.deal(plots.filter(each => each.landing == landing), each => each.ladder.first_rung())
}

fn answering(plots: [Plot], last: LastWord?) -> List<Plot> {
  word = last else panic("only an opener speaks first")
  plots.filter(each => each.answers.has(word.landing))
}

// Sometimes holds a sentence back for a stop, which keeps the race open. It's still gone by the
// top.
fn pace(take ladder: Ladder, edit dealer: Dealer) -> Ladder {
  if ladder.rungs.size < top and dealer.rng.chance(0.3) {
    ladder.lingering(dealer.rng.below(ladder.rungs.size))
  } else {
    ladder
  }
}
