// A plot is the heart of a complaint: the one sentence that lasts all the way to the top.
import ./complaint { top }
import ./ladder { Ladder }
import ./outline { Entry, Mistake }

// What a complaint turns out to have meant, and how the steward describes that.
pub table Landing | description: Str {
  proposal        | "a proposal of marriage"
  love            | "a declaration of love"
  compliment      | "a compliment"
  request         | "a small request"
  confession      | "a confession"
  threat          | "a threat"
  fear            | "a cry for help"
  loneliness      | "plain loneliness"
  apology         | "an apology"
  invitation      | "an invitation"
  conspiracy      | "a conspiracy"
  kinship         | "a family matter"
  farewell        | "a farewell"
  acceptance      | "an acceptance"
  refusal         | "a refusal"
  terms           | "hard bargaining"
  requital        | "love returned"
  flirtation      | "open flirtation"
  reproach        | "a reproach"
  forgiveness     | "a pardon"
  knowing         | "a knowing look"
  vengeance       | "swift justice"
  defiance        | "sheer defiance"
  gift            | "a gift"
  secret          | "a guilty secret"
  gratitude       | "gratitude"
  comfort         | "a kind word"
  reunion         | "a reunion"
  plea            | "a plea"
  jealousy        | "naked jealousy"
  objection       | "an objection"
  opportunism     | "shameless opportunism"
  discretion      | "a blind eye"
  encouragement   | "encouragement"
  tears           | "tears"
  retreat         | "a hasty retreat"
  blessing        | "a sort of blessing"
}

// `answers` lists the landings that this plot's last rung makes sense as a response to.
pub data Plot { ladder: Ladder, landing: Landing, answers: List<Landing> }

// Reads a ladder whose last rung ends in `=> landing`, or in `=> landing after landing …`.
fn Plot.parse(take rungs: List<Text>) -> Plot {
  last = rungs.pop() else panic("a path has at least one entry")
  (sentence, some(label)) = last.cut_text(" => ")
    else fail Mistake { line: last, problem: "doesn't say where it lands" }

  rungs.push(sentence)
  if rungs.size != top + 1 {
    fail Mistake { line: last, problem: "doesn't have a rung a stop" }
  }

  (landing, answered) = label.cut_text(" after ")
  answers = (answered else "").words().map(name => landing_named(name))
  Plot { ladder: Ladder.parse(rungs), landing: landing_named(landing), answers }
}

fn landing_named(name: Str) -> Landing {
  Landing.from_name(name) else fail Mistake { line: name, problem: "isn't a landing" }
}

pub fn parse_all(entries: [Entry]) -> List<Plot> {
  entries.flat_map(entry => entry.paths()).map(rungs => Plot.parse(rungs))
}

test "a plot says where it lands, and what it answers" {
  plot = Plot.parse(["a b c d e.", "a b c d.", "a b c.", "a b.", "b! => threat after love fear"])
  expect plot.landing == :threat and plot.answers == [:love, :fear]
}

test "a plot needs a real landing, and a rung for every stop" {
  expect Plot.parse([
    "a b c d e.",
    "a b c d.",
    "a b c.",
    "a b.",
    each("b.", "b. => soup"),
  ]) fails Mistake { .. }
  expect Plot.parse(["a b.", "b. => threat"]) fails Mistake { .. }
}
