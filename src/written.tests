// The sentences in grammar/ just as they're written, and a way to recognize one in print. The
// files are read afresh, so that a slip in the program's reader or its ladders isn't shared.
import unicode

const files = embed "../grammar/"

// Each way from a file's name, through its headings and rungs, to a line with nothing under it.
pub const paths: List<List<Text>> = files.flat_map(((name, bytes)) => read_paths(name, bytes))

fn read_paths(name: Str, bytes: [u8]) -> List<List<Text>> {
  var found = List<List<Text>>(), path: List<Text> = [name]
  for line in bytes.utf8_lossy().lines() {
    if line.is_blank() or line.trim().starts_with("#") { continue }
    depth = 1 + (line.size - line.trim_start().size) / 2
    if depth < path.size { found.push(copy path) }
    path.truncate(depth)
    path.push(line.trim())
  }

  found + [path]
}

// Returns the rest of each path that begins with these headings.
pub fn under(headings: [Text]) -> List<List<Text>> {
  paths
    .filter(path => path.size > headings.size and path[..headings.size] == headings)
    .map(path => copy path[headings.size..])
}

// What each slot could stand for, by its name.
pub type Choices = Map<Text, List<Text>>

// Adds the lines such as `bad = daft | mucky` that are directly under these headings.
pub fn add_phrases(edit choices: Choices, headings: [Text]) {
  for path in under(headings) {
    (slot, some(phrases)) = path[0].cut_text(" = ") else continue
    for phrase in phrases.split_text(" | ") { choices.get_or_insert(slot, []).push(phrase) }
  }
}

// The text that follows a sentence, and the choices with those that it made narrowed to one.
pub data Reading { rest: Text, choices: Choices }

// Returns none unless `text` begins with `sentence`, with a choice for each of its slots.
// Capitals are ignored.
pub fn read_sentence(text: Str, sentence: Str, choices: Choices) -> Reading? {
  (literal, slot_onward) = sentence.cut('{')
  rest = try after(text, literal)
  from_slot = slot_onward else return Reading { rest: rest.trim_start(), choices }

  // The @ is ignored, so that a missing or stray one is caught.
  (slot, some(remainder)) = from_slot.trim_prefix("@").cut('}') else panic("a slot isn't closed")
  for phrase in try choices.get(slot) {
    said = if is_spoken_to(literal, slot, remainder) { to_his_face(phrase) } else { Text(phrase) }
    after_phrase = after(rest, said) else continue
    var narrowed = copy choices
    narrowed[slot] = [phrase]
    onward = still_to_print(phrase, remainder)
    if read_sentence(after_phrase, onward, narrowed) is some(reading) { return reading }
  }

  none
}

// In a complaint, a name that marks set apart from the rest of its sentence is being spoken to.
fn is_spoken_to(leading: Str, slot: Str, trailing: Str) -> Bool {
  slot is "you" | "last" | "other"
    and leading.trim_end().last_bytes(1) is "" | "," | "." | ";" | ":" | "?" | "!"
    and trailing.first_bytes(1) is "," | "." | ";" | ":" | "?" | "!"
}

fn to_his_face(name: Str) -> Text {
  if name.lower_ascii().starts_with("the ") { to_his_face(name[4..]) } else { name }
}

// A phrase that closes the sentence by itself stands in for a full stop, or for its own mark. In
// quotes, it only stands in for a full stop.
fn still_to_print(phrase: Str, remainder: Str) -> Str {
  from remainder

  match (phrase.last_bytes(1), remainder.first_bytes(1)) {
    (_, ".") if unquoted(phrase).last_bytes(1) is "." | "?" | "!" => remainder[1..]
    ("?", "?") | ("!", "!") => remainder[1..]
    else => remainder
  }
}

pub fn unquoted(text: Str) -> Text {
  unicode.split_where(text, char => `"'“”‘’`.contains("{char}")).join("")
}

fn after(text: Str, start: Str) -> Str? {
  from text

  head = text.first_bytes(start.size)
  if unicode.lower(head) == unicode.lower(start) { text[head.size..] } else { none }
}

// The same, for any of the one-line sentences under these headings.
pub fn read_line(text: Str, headings: [Text], choices: Choices) -> Reading? {
  for path in under(headings) {
    if read_sentence(text, path[0], choices) is some(reading) { return reading }
  }

  none
}

test "a sentence is only recognized with one of its choices, the same each time" {
  choices: Choices = Map.of_pairs([("who", ["Bo", "Bo Jr.", "Cy"])])
  sentence = "it's \{who}, \{who}!"
  expect read_sentence("It's Bo Jr., Bo Jr.! Go on.", sentence, choices)
    == Reading { rest: "Go on.", choices: Map.of_pairs([("who", ["Bo Jr."])]) }
  expect read_sentence(each("It's Bo, Cy!", "It's Di, Di!", "It's Bo, Bo."), sentence, choices)
    is none
}

test "a name is recognized without the just where it's spoken to" {
  choices: Choices = Map.of_pairs([("you", ["the Vicar"])])
  sentence = "\{you}, I blame \{you}."
  expect read_sentence("Vicar, I blame the Vicar.", sentence, choices)?.rest == ""
  wrong = each("The Vicar, I blame the Vicar.", "Vicar, I blame Vicar.")
  expect read_sentence(wrong, sentence, choices) is none
}

test "a path ends wherever nothing is under it" {
  expect read_paths("f", "# note\na\n  b\n    c\n\n  d\ne\n".bytes)
    == [["f", "a", "b", "c"], ["f", "a", "d"], ["f", "e"]]
}
