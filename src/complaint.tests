fn word(text: Str, take marks: List<Mark>) -> Word { Word { text, marks } }

fn sample_words() -> List<Word> {
  [
    word("never", [""]),
    word("say", ["", "", ""]),
    word("you", ["", "", "", ""]),
    word("will", ["", "", "", ""]),
    word("go", [".", ".", ".", "?", "!"]),
    word("éclairs", ["", ""]),
    word("help", [".", "."]),
  ]
}

test "each stop has its own punctuation and capitals" {
  complaint = Complaint.of(sample_words()) else panic("the sample is a complaint")
  expect complaint.text(0) == "Never say you will go. Éclairs help."
  expect complaint.text(1) == "Say you will go. Éclairs help."
  expect complaint.text(2) == "Say you will go."
  expect complaint.text(3) == "You will go?"
  expect complaint.text(4) == "Go!"
  expect complaint.version(3) == ["you", "will", "go"]
  expect complaint.dropped(2) == ["éclairs", "help"]
}

test "a mark that ends a sentence is followed by a capital" {
  expect punctuate([word("no", [each(".", "?", "!")]), word("go", ["."])], 0).ends_with(" Go.")
}

test "a mark within a sentence isn't followed by a capital" {
  expect punctuate([word("no", [each("", ",", ";", ":")]), word("go", ["."])], 0).ends_with(" go.")
}

test with_mark {
  "Bo", "."     => "Bo."
  "Jr.", "."    => "Jr."
  "Jr.", ","    => "Jr.,"
  "Jr.", "!"    => "Jr.!"
  "Who?", "."   => "Who?"
  "Who?", "?"   => "Who?"
  "Who?", "!"   => "Who?!"
  "Yahoo!", "!" => "Yahoo!"
}

test "a quoted word's own mark stands in for a full stop, and for nothing else" {
  closed = each(`"Jr."`, `"Who?"`, `“Yahoo!”`, `"'Yahoo!'"`)
  expect with_mark(closed, ".") == closed

  (text, mark) = each((closed, ","), (closed, "!"), (`"Bo"`, "."), ("Smiths'", "."), (`""`, "."))
  expect with_mark(text, mark) == text + mark
}

test "a complaint has to lose a word at every stop, and keep one" {
  height = each(1..=5)
  expect Complaint.of(sample_words().filter(word => word.marks.size != height)) is none
}

test "a word can't hold a space, and a mark can't hold a word" {
  expect Spelling.of(each("", "two words", "two\nlines")) is none
  expect Mark.of(each(" not", "n't", "?!")) is none
}

// Giving a word its capital is checked to leave it one word, and no name may fail that check.
test "every character of a name can begin a sentence" {
  for code in 33..0x20000 {
    first = Char.of(u32(code)) else continue
    expect capitalized("{first}x").char_count() == 2
  }
}
