// Fitting the text to the page.
import server/scenarios
import ./player { play, with_program }

// The proofs about a complaint's text stop short of this step.
test "wrapping keeps every word in order, and only overflows for a single word" (
  typed: List<(Text, u8)>,
) {
  words = typed.flat_map(((text, length)) => {
    unicode.words(text + "x".repeat(length % 90)).map(word => Text(word))
  })

  wrapped = paragraph(words.join(" "), indent: "    ")
  expect wrapped.words().map(word => Text(word)) == words
  for line in wrapped.lines() {
    expect unicode.display_width(line) <= width or line.words().count() == 1
  }
}

test "with short names, every line fits the page" (ticket: Int) with scenarios {
  with_program(() => {
    output = play(ticket, "Montague, Rosamund, Peregrine, Cordelia, Ed\n\nall on 3\n")
    expect output.lines().filter(line => unicode.display_width(line) > 78) == []
  })
}
