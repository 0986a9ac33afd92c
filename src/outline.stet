// Reads the indented outlines in grammar/. Each level is two spaces deep, and a line that begins
// with # is a comment.
pub data Entry { text: Text, children: List<Entry> = [] }

// A slip in one of the grammar's files.
pub data Mistake { line: Text, problem: Text }

pub fn parse(text: Str) -> List<Entry> {
  var entries = List<Entry>()
  for line in text.lines() {
    if line.is_blank() or line.trim().starts_with("#") { continue }
    attach(edit entries, line)
  }

  entries
}

fn attach(edit entries: List<Entry>, line: Str) {
  if not line.starts_with(" ") {
    entries.push(Entry { text: line.trim() })
    return
  }

  if entries.is_empty() or not line.starts_with("  ") {
    fail Mistake { line: line.trim(), problem: "is wrongly indented" }
  }

  attach(edit entries[entries.size - 1].children, line[2..])
}

// Returns each way from this entry down to one that has no children.
pub fn Entry.paths(self) -> List<List<Text>> {
  if @children.is_empty() { return [[@text]] }
  var paths = List<List<Text>>()
  for child in @children {
    for below in child.paths() {
      var path: List<Text> = [@text]
      path.extend(below)
      paths.push(path)
    }
  }

  paths
}

test "an outline forks where it's indented alike" {
  entries = parse("# note\na\n  b\n    c\n\n  d\ne\n")
  expect entries.size == 2
  expect entries[0].paths() == [["a", "b", "c"], ["a", "d"]]
  expect entries[1].paths() == [["e"]]
}

test "odd or skipped indentation is a mistake" {
  expect parse(each("  b", "a\n b", "a\n   b", "a\n    b")) fails Mistake { line: "b", .. }
}
