// Works out which written sentences each printed complaint is made of. A slot may only hold the
// person or thing that the page says it should, and the sentences have to fit at every stop.
import ./page { Ride }
import ./written { Choices }

pub type Part = opens | replies | butts_in

// `landing` and `answers` are what the grammar says of the sentence that was printed at the top.
pub data Turn { part: Part, landing: Text, answers: List<Text>, insult: Text, authority: Text }

// A sentence's rungs, without the label that follows a plot's last.
data Sentence { rungs: List<Text>, label: Text }

// The label of a complaint's last sentence, and what its slots held.
data Recognized { label: Text, choices: Choices }

pub fn read_turns(ride: Ride) -> List<Turn> {
  var turns = List<Turn>()
  for seat, name in ride.names {
    part = part_of(ride, seat, turns.last()?.part)
    versions = ride.pages.map(each => each.complaints[seat])
    found = recognize(versions, repertoire(ride, seat, part), choices_for(ride, seat, turns))
      else panic("{name} wasn't meant to say this: {versions.join(" / ")}")

    (landing, answered) = found.label.cut_text(" after ")
    [insult] = found.choices["vile"] else panic("{name} insults nothing")
    [authority] = found.choices["higher"] else panic("{name} appeals to nobody")
    answers = (answered else "").words().map(each => Text(each))
    turns.push(Turn { part, landing, answers, insult, authority })
  }

  turns
}

// An exchange is an opener, a reply, and perhaps one interruption.
fn part_of(ride: Ride, seat: Size, last: Part?) -> Part {
  addressee = ride.introduction(seat).addressee
  if addressee == seat + 1 and last != :opens { return :opens }
  expect addressee == seat - 1 and last != :butts_in
  if last == :opens { :replies } else { :butts_in }
}

// What this passenger may say for the retort, the grievance, the boast and the plot.
fn repertoire(ride: Ride, seat: Size, part: Part) -> List<List<Sentence>> {
  speaker = ride.introduction(seat)
  retort = match part {
    :opens => if seat == 0 { "first" } else { "changing the subject" }
    :replies => "replying"
    :butts_in => "butting in"
  }

  plots = match part {
    :opens => sentences(["openers.txt"]) + sentences(["voices.txt", speaker.voice, "openers"])
    :replies => sentences(["replies.txt"]) + sentences(["voices.txt", speaker.voice, "replies"])
    :butts_in => sentences(["bystanders.txt"])
  }

  [
    sentences(["retorts.txt", "retorts", retort]),
    sentences(["possessions.txt", ride.introduction(speaker.addressee).possession, "grievances"]),
    sentences(["voices.txt", speaker.voice, "boasts"]),
    plots,
  ]
}

fn sentences(headings: [Text]) -> List<Sentence> {
  written.under(headings).map(path => {
    (last, label) = path[path.size - 1].cut_text(" => ")
    Sentence { rungs: path[..path.size - 1] + [Text(last)], label: label else "" }
  })
}

// Who and what each slot means, as the comments in grammar/ have it.
fn choices_for(ride: Ride, seat: Size, earlier: [Turn]) -> Choices {
  speaker = ride.introduction(seat)
  target = ride.introduction(speaker.addressee)
  var choices = Choices()
  written.add_phrases(edit choices, ["phrases.txt", "phrases"])
  written.add_phrases(edit choices, ["voices.txt", speaker.voice])
  written.add_phrases(edit choices, ["possessions.txt", target.possession])
  choices["you"] = [ride.names[speaker.addressee]]
  choices["thing"] = [target.possession]
  choices["mine"] = [speaker.possession]
  choices["higher"] = authorities()
  if target.addressee != seat { choices["other"] = [ride.names[target.addressee]] }
  if earlier.last() is some(last) {
    choices["last"] = [ride.names[seat - 1]]
    choices["insult"] = [last.insult]
    choices["lower"] = [last.authority]
  }

  choices
}

// What the steward may say of a passenger.
pub fn facts_about(ride: Ride, seat: Size) -> Choices {
  introduction = ride.introduction(seat)
  var facts = Choices()
  written.add_phrases(edit facts, ["voices.txt", introduction.voice])
  facts["who"] = [ride.names[seat]]
  facts["mine"] = [introduction.possession]
  facts["landing"] = [ride.row(4, seat)[3]]
  facts
}

// In rising order of grandeur.
pub fn authorities() -> List<Text> {
  var listed = Choices()
  written.add_phrases(edit listed, ["retorts.txt", "retorts"])
  listed["authority"] + List.filled_by(9, at => "Celestial Appeal Court {at + 1}")
}

// Returns none unless the versions are made of one sentence from each list, and nothing else.
fn recognize(versions: [Text], lists: [List<Sentence>], choices: Choices) -> Recognized? {
  for sentence in lists[0] {
    ground = written.read_sentence(versions[0], sentence.rungs[0], choices) else continue
    for rungs in pacings(sentence.rungs) {
      rests = after_rungs(versions, rungs, ground.choices) else continue
      if lists.size > 1 {
        if recognize(rests, lists[1..], ground.choices) is some(found) { return found }
      } else if rests.all(rest => rest.is_empty()) {
        return Recognized { label: sentence.label, choices: ground.choices }
      }
    }
  }

  none
}

// A sentence that's gone before the top may stay on one of its rungs for a second stop.
fn pacings(rungs: [Text]) -> List<List<Text>> {
  var found: List<List<Text>> = [rungs]
  if rungs.size < 4 {
    for at in 0..rungs.size { found.push(rungs[..at + 1] + rungs[at..]) }
  }

  found
}

fn after_rungs(versions: [Text], rungs: [Text], choices: Choices) -> List<Text>? {
  var rests = copy versions
  for stop, rung in rungs {
    rests[stop] = (try written.read_sentence(versions[stop], rung, choices)).rest
  }

  rests
}
