test words_in {
  "Nobody   UNDERSTANDS, bo !" => ["NOBODY", "UNDERSTANDS", "BO"]
  "a, b. c: d; e? f! g?!.."    => ["A", "B", "C", "D", "E", "F", "G"]
  "non-compliant Almighty's"   => ["NON-COMPLIANT", "ALMIGHTY'S"]
  "'tis peaches' well- -"      => ["'TIS", "PEACHES'", "WELL-", "-"]
  "?a b,c"                     => ["?A", "B,C"]
  "a\tb\u{a0}c"                => ["A", "B", "C"]
  "zoë zoe\u{308} straße ΟΔΌΣ" => ["ZOË", "ZOË", "STRASSE", "ΟΔΌΣ"]
  "\u{1b}[2j"                  => ["\u{fffd}[2J"]
}

test "a title is one to four words, and marks alone aren't a word" {
  expect read("cheese") == ["CHEESE"]
  expect read("a , b ; c ... d ?!") == ["A", "B", "C", "D"]
  expect read("a b c d e") fails :too_long
  expect read(each("?!", ", . : ; ? !", "\u{a0}")) fails :no_words
}
