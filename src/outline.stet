// Reads the indented outlines in grammar/. Each level is two spaces deep, and a line that begins
// with # is a comment.
pub data Entry { text: Text, children: List<Entry> = [] }

// A slip in one of the grammar's files.
pub data Mistake { line: Text, problem: Text }

pub fn parse(text: Str) -> List<Entry> {
  var entries = List<Entry>()
  for line in text.lines() {
    if line.is_blank() or line.trim().starts_with("#") { continue }
    attach(edit entries, line)
  }

  entries
}

fn attach(edit entries: List<Entry>, line: Str) {
  if not line.starts_with(" ") {
    entries.push(Entry { text: line.trim() })
    return
  }

  if entries.is_empty() or not line.starts_with("  ") {
    fail Mistake { line: line.trim(), problem: "is wrongly indented" }
  }

  attach(edit entries[entries.size - 1].children, line[2..])
}

// Returns what's listed under the child that has this heading.
pub fn Entry.section(self, heading: Str) -> [Entry] {
  child = @children.first_where(each => each.text == heading)
    else fail Mistake { line: @text, problem: "has no {heading}" }

  child.children
}

// Lists of interchangeable phrases, by name.
pub type Lexicon = Map<Text, List<Text>>

// Collects the children of the form `name = phrase | phrase`. A name may have several lines.
pub fn Entry.lexicon(self) -> Lexicon {
  var lexicon = Lexicon()
  for child in @children {
    (name, some(phrases)) = child.text.cut_text(" = ") else continue
    for phrase in phrases.split('|') { lexicon.get_or_insert(name, []).push(phrase.trim()) }
  }

  lexicon
}

// Returns each way from this entry down to one that has no children.
pub fn Entry.paths(self) -> List<List<Text>> {
  if @children.is_empty() { return [[@text]] }
  var paths = List<List<Text>>()
  for child in @children {
    for below in child.paths() {
      var path: List<Text> = [@text]
      path.extend(below)
      paths.push(path)
    }
  }

  paths
}

test "an outline forks where it's indented alike" {
  entries = parse("# note\na\n  b\n    c\n\n  d\ne\n")
  expect entries.size == 2
  expect entries[0].paths() == [["a", "b", "c"], ["a", "d"]]
  expect entries[1].paths() == [["e"]]
}

test "an entry can have a lexicon and sections" {
  entry = parse("goose\n  bad = loud | very wet\n  bad = cross\n  deeds\n    honk")[0]
  expect entry.lexicon() == Map.of_pairs([("bad", ["loud", "very wet", "cross"])])
  expect entry.section("deeds") == [Entry { text: "honk" }]
  expect entry.section("virtues") fails Mistake { .. }
}

test "odd or skipped indentation is a mistake" {
  expect parse(each("  b", "a\n b", "a\n   b", "a\n    b")) fails Mistake { line: "b", .. }
}
