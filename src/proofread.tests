// No test can judge whether a rung is good English, or whether a reply makes sense, so somebody has
// to read it. test/proofread.txt has a fingerprint of each piece of writing that has been read, and
// these tests fail until it's brought up to date with a change.
import crc
import ./plot { Landing }
import ./written

const record_file: [u8] = embed "../test/proofread.txt"

fn recorded() -> List<Text> {
  record_file.utf8_lossy().lines().filter(line => not line.starts_with("#")).map(line => Text(line))
}

// A ladder comes with its headings and its label, since those say where it may be spoken.
fn writing() -> List<List<Text>> {
  written.paths + Landing.all.map(landing => [Text(landing.name), Text(landing.description)])
}

// The fingerprint covers the whole piece. The words after it are only there to be recognized.
fn record_line(piece: [Text]) -> Text {
  fingerprint = crc.crc32(0, piece.join("\n")).hex(8)
  sentence = without_braces(piece[piece.size - 1].cut_text(" => ").0)
  "{fingerprint} {sentence.words().list().first_items(5).join(" ")}"
}

// A test's log would escape them, and then a line couldn't be copied from it.
fn without_braces(text: Str) -> Text { text.replace("\{", "").replace("}", "") }

test "all of the writing has been proofread as it now stands" {
  record = Set.of(recorded())
  unread = writing().filter(piece => not record.has(record_line(piece)))
  for piece in unread {
    Console.print(without_braces(piece.join(" / ")))
    Console.print("once it's been read, add to test/proofread.txt: {record_line(piece)}")
  }

  expect unread.size == 0
}

test "test/proofread.txt has no line for writing that has gone" {
  current = Set.of(writing().map(piece => record_line(piece)))
  expect recorded().filter(line => not current.has(line)) == []
}
