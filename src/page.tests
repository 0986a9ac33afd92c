// Reads a ride from what was printed, as a player would. This shares no code with the program, so
// that the other tests can judge the program by it.
import unicode

// One stop as it's printed, with each paragraph joined into one line. On the ground, `rows` is the
// race card, and nothing is adrift or called yet. `answers` has what the steward says to each bet.
pub data Page {
  title: Text,
  headings: List<Text>,
  complaints: List<Text>,
  rows: List<List<Text>>,
  cabin: Text = "",
  in_view: List<Text> = [],
  commentary: Text = "",
  answers: List<Text> = [],
}

// `names` and `backed` are what the player asked for, and the rest is what came back. `bets` has
// the steward's list of them, a line each, and `purse` has what he says after it.
pub data Ride {
  names: List<Text>,
  backed: Size,
  pages: List<Page>,
  bets: List<Text>,
  purse: Text,
  poem: Text,
}

pub fn read_ride(output: Str, names: [Text], backed: Size = 0) -> Ride {
  (climb, some(recital)) = output.cut_text("reads.\n") else panic("there's no poem")
  stops = climb.split_text("\n== ").list()[1..].map(stop => stop.split_text("\n\n").list())
  expect stops.size == 5

  Ride {
    names,
    backed,
    pages: List.filled_by(5, stop => read_page(stops[stop], stop, names.size)),
    bets: stops[4][names.size + 6].lines().map(unwrapped),
    purse: unwrapped(stops[4][names.size + 7]),
    poem: recital.lines().filter(line => line.starts_with(" ") or line == "").join("\n").trim(),
  }
}

fn read_page(blocks: [Str], stop: Int, speakers: Size) -> Page {
  var page = Page { title: blocks[0], headings: [], complaints: [], rows: [] }
  for block in blocks[1..1 + speakers] {
    (heading, some(speech)) = block.cut_text(":\n    ") else panic("somebody has no complaint")
    page.headings.push(unwrapped(heading))
    page.complaints.push(unwrapped(speech))
  }

  rest = blocks[1 + speakers..]
  page.rows = rest[if stop == 0 { 0 } else { 3 }].lines().map(cells)
  if stop > 0 {
    page.cabin = unwrapped(rest[0])
    page.in_view = rest[1].words().map(word => Text(word))
    page.commentary = unwrapped(rest[2])
  }

  if stop < 4 {
    speeches = read_speeches(rest[if stop == 0 { 1 } else { 4 }..].join("\n"))
    page.answers = speeches.filter(speech => not speech.contains("the fare home is"))
  }

  page
}

// What the steward says in a stretch of output, leaving out the prompts in brackets.
pub fn read_speeches(printed: Str) -> List<Text> {
  spoken = printed.lines().filter(line => not line.starts_with("(")).join("\n")
  spoken.split_text("STEWARD:").list()[1..].map(speech => unwrapped("STEWARD:{speech}"))
}

// The lines between the steward's opening words and the ground level.
pub fn at_the_doors(output: Str) -> List<Text> {
  (_, some(rest)) = output.cut_text("stairs.\n") else panic("nobody is welcomed")
  rest.cut_text("== GROUND LEVEL").0.lines().map(line => Text(line))
}

// The complaints, drifting words, commentary and poem of one ride, exactly as they're printed.
pub fn story(output: Str) -> Text {
  (climb, some(recital)) = from_the_ground(output).cut_text("A child,") else panic("no poem")
  speakers = names_on_card(output).size
  var told = ""
  for stop, printed in climb.split_text("\n== ").list() {
    blocks = printed.split_text("\n\n").list()
    told.add(blocks[..1 + speakers + if stop == 0 { 0 } else { 3 }].join("\n\n"))
  }

  told + recital.cut_text("Nobody complains.").0
}

// Cuts a day into its rides, each of which begins with its ticket number.
pub fn rides_in(output: Str) -> List<Text> {
  output.split_text("== COMPLAINTS OF DECREASING WEIGHT, ticket ").map(ride => Text(ride))[1..]
}

// What the steward says to each title that's suggested on a ride.
pub fn before_the_poem(output: Str) -> List<Text> {
  (_, some(rest)) = output.cut_text("(Somebody small") else panic("there's no child")
  read_speeches(rest.cut_text("A child,").0)
}

// What the steward says after a ride's poem.
pub fn after_the_poem(output: Str) -> List<Text> {
  read_speeches(output.cut_text("The doors open.\n").1 else panic("the doors stay shut"))
}

pub fn from_the_ground(output: Str) -> Text {
  output.cut_text("== GROUND LEVEL").1 else panic("the doors never close")
}

pub fn names_on_card(output: Str) -> List<Text> {
  below_first_stop = output.cut_text("== STOP 1").0
  below_first_stop.lines().filter(line => line.ends_with(" to 1")).map(row => cells(row)[1])
}

pub fn unwrapped(paragraph: Str) -> Text { paragraph.words().list().join(" ") }

fn cells(row: Str) -> List<Text> {
  row.split_text("  ").map(cell => Text(cell.trim())).filter(cell => not cell.is_empty())
}

// The printed words, without their capitals or their punctuation.
pub fn bare_words(text: Str) -> List<Text> {
  text.words().map(word => unicode.lower(word.trim_chars(ascii_set(",.;:?!"))))
}

// Returns what has to be removed from `before` to leave `after`, or none if that can't be done.
pub fn removed(before: [Text], after: [Text]) -> List<Text>? {
  var fallen = List<Text>(), matched = 0
  for word in before {
    if matched < after.size and after[matched] == word { matched += 1 } else { fallen.push(word) }
  }

  if matched == after.size { fallen } else { none }
}

pub fn Ride.title(self) -> Str { @poem.cut_text("\n\n").0 }

pub fn Ride.stanzas(self) -> Str { (@poem.cut_text("\n\n").1 else panic("only a title")).trim() }

// The words that went missing on the way up to this stop from the one below.
pub fn Ride.fallen(self, stop: Int) -> List<Text> {
  var fallen = List<Text>()
  for seat, complaint in @pages[stop].complaints {
    before = bare_words(@pages[stop - 1].complaints[seat])
    fallen.append(removed(before, bare_words(complaint)) else panic("not just removed"))
  }

  fallen
}

// The words that went missing on the way up to this stop from the ground.
pub fn Ride.fallen_by(self, stop: Int) -> List<Text> {
  List.filled_by(stop, below => below + 1).flat_map(each => @fallen(each))
}

pub fn Ride.expect_number_adrift(self, stop: Int) {
  expect @pages[stop].cabin.starts_with("{@fallen_by(stop).size} words are adrift. ")
}

// Crosses each word of the poem off what went missing.
pub fn Ride.expect_only_dropped_words(self) {
  var dropped = @fallen_by(4)
  expect @poem.count("\n\n") == 4 and bare_words(@poem).size >= 5
  for word in bare_words(@poem) {
    at = dropped.find(word) else panic("{word} wasn't dropped that often")
    _ = dropped.remove(at)
  }
}

// Who a passenger is said to be on the ground, and who they're speaking to.
pub data Introduction { voice: Text, possession: Text, addressee: Size }

pub fn Ride.introduction(self, seat: Size) -> Introduction {
  heading = @pages[0].headings[seat].strip_prefix("{@names[seat]}, ") else panic("out of turn")
  (voice, some(rest)) = heading.cut_text(" with ") else panic("nothing was brought")
  (brought, some(name)) = rest.cut_text(", to ") else panic("nobody is addressed")
  (article, some(possession)) = brought.cut(' ') else panic("there's no article")
  expect (article == "an") == "aeiou".has(possession[0])
  Introduction { voice, possession, addressee: @names.find(name) else panic("not aboard") }
}

// The row of the standings that has this passenger in it.
pub fn Ride.row(self, stop: Int, seat: Size) -> List<Text> {
  @pages[stop].rows.first_where(row => row[1] == @names[seat]) else panic("not in the standings")
}

// A row ends with the stake, if there is one. At the top, it has one cell fewer before that.
pub fn Ride.expect_stake_shown(self, stop: Int, seat: Size, staked: Int) {
  notes = @row(stop, seat)[if stop == 4 { 4 } else { 5 }..]
  expect notes.join(" ") == if staked == 0 { "" } else { "<- your bet: {staked}" }
}

// How many words each passenger has on this page.
pub fn Page.counts(self) -> List<Int> { @complaints.map(complaint => complaint.words().count()) }

pub fn Page.place(self, seat: Size) -> Int {
  counts = @counts()
  1 + counts.count(count => count < counts[seat])
}

// The odds that the rules give a passenger at a stop below the top.
pub fn Ride.fair_odds(self, stop: Int, seat: Size) -> Int {
  var odds = @names.size - 1
  if @pages[stop].place(seat) == 1 {
    if stop == 1 or stop == 2 { odds -= 1 }
    if stop == 3 { odds /= 2 }
  }

  if odds < 1 { 1 } else { odds }
}

// What the rules say that a bet returns.
pub fn Ride.fair_return(self, seat: Size, stake: Int, odds: Int) -> Int {
  winners = @pages[4].seats_in(1)
  if not winners.has(seat) { return 0 }
  share = (stake + stake * odds) / winners.size
  if share == 0 { 1 } else { share }
}

// How a bet should appear in the steward's list.
pub fn Ride.fair_listing(self, seat: Size, stake: Int, odds: Int) -> Text {
  place = @pages[4].place(seat)
  tied = @pages[4].seats_in(1).size
  finish = if place == 1 and tied > 1 { "1st, in a dead heat of {tied}" } else { nth(place) }
  returned = @fair_return(seat, stake, odds)
  "{stake} on {@names[seat]} at {odds} to 1 came {finish} returns {returned}"
}

// The runners in the steward's list of bets.
pub fn names_settled(output: Str) -> List<Text> {
  (_, some(rest)) = output.cut_text("Here are your bets.\n\n") else panic("nothing is settled")
  rest.cut_text("\n\n").0.lines().map(row => cells(row)[1])
}

pub fn Page.seats_in(self, place: Int) -> List<Int> {
  List.filled_by(@complaints.size, seat => seat).filter(seat => @place(seat) == place)
}

// No car in these tests holds more than twenty.
pub fn nth(place: Int) -> Text { ["1st", "2nd", "3rd"].get(place - 1) else "{place}th" }

pub fn so_many_words(count: Int) -> Text {
  if count == 1 { "1 word" } else { "{count} words" }
}
