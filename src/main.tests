// These tests run the real main on a simulated machine.
import server/scenarios { CommandResult, run_command, start_command }

fn with_program(scene: fn()) { scenarios.run(main, autostart: false, scene) }

fn play(ticket: Int, input: Str) -> Text {
  result = run_command("--ticket={ticket}", input: input)
  expect result.exit_code == 0 and result.stderr == ""
  result.stdout
}

test "a ticket always gives the same ride, and another gives another" with scenarios {
  with_program(() => {
    expect play(7, "Ann, Bo\n") == play(7, "Ann, Bo\n")
    expect play(7, "Ann, Bo\n").lines()[1..] != play(8, "Ann, Bo\n").lines()[1..]
  })
}

test "with no input at all, strangers ride to the top" with scenarios {
  with_program(() => {
    output = play(1, "")
    expect output.contains("In you get") and output.contains("== THE TOP")
  })
}

test "a name that's taken is turned away" with scenarios {
  with_program(() => {
    expect play(1, "Ann, Bo\nann\n").contains("STEWARD: ann is already aboard.\n(2 aboard.")
  })
}

test "the steward asks again until the bet is on a runner" with scenarios {
  with_program(() => {
    output = play(1, "Ann, Bo\n\nCy\n3\nbo\n")
    expect output.count("Not a runner") == 2 and output.contains("You backed Bo")
  })
}

test "the car waits at each stop, and quit leaves it" with scenarios {
  with_program(() => {
    output = play(1, "Ann, Bo\n\nAnn\n\nQuit\n")
    expect output.contains("== STOP 1") and not output.contains("== STOP 2")
    expect output.ends_with("It is a long one.\n")
  })
}

test "a ticket has to be a number" with scenarios {
  with_program(() => { expect run_command("--ticket goose").exit_code == 2 })
}

// The rest of this file checks the rules as a player would, from the printed page alone.

// A printed word, without its capitals or its punctuation.
fn bare_words(line: Str) -> List<Text> {
  line.words().map(word => word.trim_chars(ascii_set(",.;:?!")).lower_ascii())
}

// One stop as it's printed: the words of each complaint, and the counts in the table.
data Page { complaints: List<List<Text>>, counts: Map<Text, Int> }

fn read_page(page: Str, names: [Str]) -> Page {
  var complaints = List<List<Text>>(), counts = Map<Text, Int>()
  for block in page.split_text("\n\n") {
    if block.cut_text(":\n    ") is (_, some(speech)) {
      complaints.push(bare_words(speech))
      continue
    }

    for line in block.lines() {
      cells = line.split_text("  ").map(cell => cell.trim()).filter(cell => not cell.is_empty())
      if cells is [place, name, count, ..] and place[0].is_digit() and names.has(name) {
        if count.cut(' ').0.to_int() is some(number) { counts[name] = number }
      }
    }
  }

  Page { complaints, counts }
}

// Returns what has to be removed from `before` to leave `after`, or none if that can't be done.
fn removed(before: [Text], after: [Text]) -> List<Text>? {
  var fallen = List<Text>(), matched = 0
  for word in before {
    if matched < after.size and after[matched] == word { matched += 1 } else { fallen.push(word) }
  }

  if matched == after.size { fallen } else { none }
}

fn check_transcript(output: Str, names: [Str], backed: Size) {
  (climb, some(recital)) = output.cut_text("reads.\n") else panic("there's no poem")
  pages = climb.split_text("\n== ").list()[1..].map(page => read_page(page, names))
  expect pages.size == 5

  var dropped = List<Text>()
  for stop, page in pages {
    expect page.complaints.size == names.size
    for seat, words in page.complaints {
      expect page.counts[names[seat]] == words.size
      if stop == 0 { continue }
      fallen = removed(pages[stop - 1].complaints[seat], words) else panic("not just removed")
      expect not fallen.is_empty() and not words.is_empty()
      dropped.append(fallen)
    }
  }

  last_sizes = pages[4].complaints.map(words => words.size)
  expect output.contains("and you win!") == (last_sizes[backed] == last_sizes.min())

  verse = recital.lines().filter(line => line.starts_with(" ")).flat_map(line => bare_words(line))
  expect verse.size >= 5
  for word in verse {
    at = dropped.find(word) else panic("{word} wasn't dropped that often")
    _ = dropped.remove(at)
  }
}

type CarSize = Int where 2 <= it <= 7

test "the printed page keeps the rules" (ticket: Int, size: CarSize, pick: u8) with scenarios {
  everybody: List<Str> = ["Ann", "Lady Agatha Crumb", "Zoë", "\{thing}", "goose", "Mr. I", "the"]
  names = everybody[..size]
  backed = Int(pick) % size
  with_program(() => {
    check_transcript(play(ticket, "{names.join(",")}\n\n{names[backed]}\n"), names, backed)
  })
}
