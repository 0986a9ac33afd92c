import ./complaint { punctuate }

fn sandwich() -> Ladder {
  Ladder.parse([
    "I would like you removed, along with your \{bad} \{thing}.",
    "I would like your \{bad} \{thing}.",
    "I like your \{thing}.",
  ])
}

fn versions(ladder: Ladder, bad: Str, thing: Str) -> List<Text> {
  words = ladder.words(Map.of_pairs([("bad", Text(bad)), ("thing", Text(thing))]))
  List.filled_by(4, stop => punctuate(words, stop))
}

test "the spec's example" {
  expect versions(sandwich(), "appalling", "sandwich") == [
    "I would like you removed, along with your appalling sandwich.",
    "I would like your appalling sandwich.",
    "I like your sandwich.",
    "",
  ]
}

test "a lingering rung lasts for two stops, and a phrase falls all at once" {
  expect versions(sandwich().lingering(1), "frankly moist", "garden gnome") == [
    "I would like you removed, along with your frankly moist garden gnome.",
    "I would like your frankly moist garden gnome.",
    "I would like your frankly moist garden gnome.",
    "I like your garden gnome.",
  ]
}

test "a rung may only leave words out" {
  rung = each("I like your geese.", "your goose I like.", "I do like your goose!", "I like like.")
  expect Ladder.parse(["I do like your goose.", rung]) fails Mistake { .. }
}

test "a dropped word can't come back" {
  expect Ladder.parse(["I do not like it.", "I like it.", "I do."]) fails Mistake {
    line: "I do.",
    ..,
  }
}

test "nobody can be spoken of once he's been spoken to, since his the would come back" {
  expect Ladder.parse(["I blame you, \{@other}.", "I blame \{other}."]) fails Mistake { .. }
}

test "punctuation only comes at the end of a word" {
  expect Ladder.parse([each("well , no.", "well,no.", "\{you}'s goose.")]) fails Mistake { .. }
}
