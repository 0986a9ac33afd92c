fn runners() -> Roster {
  var roster = Roster.new()
  _ = roster.board("Ann, 2 on Ann, Stratford on Avon, all, on, 1")
  roster
}

test "a bet is a runner, or a stake on one" {
  (line, seat, stake) = each(
    ("ann", 0, 1),
    ("3", 2, 1),
    ("3 on Ann", 0, 3),
    ("3 ON 2", 1, 3),
    ("aLL oN ANN", 0, 7),
    ("+3 \t on\u{a0}Ann", 0, 3),
  )
  expect read(line, runners(), 7) == Slip { seat, stake }
}

test "a name is that name, whatever it looks like" {
  (line, seat, stake) = each(
    ("2  ON ann", 1, 1),
    ("2 on 2 on Ann", 1, 2),
    ("Stratford on Avon", 2, 1),
    ("3 on Stratford on Avon", 2, 3),
    ("all", 3, 1),
    ("all on all", 3, 7),
    ("on", 4, 1),
    ("2 on on", 4, 2),
    ("2 on 1", 5, 2),
  )
  expect read(line, runners(), 7) == Slip { seat, stake }
}

test "a card number may have No before it, and a full stop after it" {
  label = each("", "No", "No.", "no", "NO.", "nO")
  space = if label == "" { "" } else { each("", " ", " \t", "\u{a0}") }
  runner = "{label}{space}{each("3", "+3")}{each("", ".")}"
  expect read(runner, runners(), 7) == Slip { seat: 2, stake: 1 }
  expect read("4 on {runner}", runners(), 7) == Slip { seat: 2, stake: 4 }
}

test "a number as it's printed isn't the passenger whose name is that number" {
  expect read(each("1.", "No. 1"), runners(), 7) == Slip { seat: 0, stake: 1 }
}

test "nothing else goes with a card number" {
  line = each("No", "No.", ".", "3..", "3 .", ".3", "No..3", "No .3", "No No 3", "No. 7", "No. Ann")
  expect read(line, runners(), 7) fails :unknown_runner
}

test "an unknown runner is refused, whatever the stake" {
  line = each("Zed", "2 on Zed", "2 on 7", "2 on 0", "2 on", "2 Ann", "2on Ann", "0 on Zed")
  expect read(line, runners(), 7) fails :unknown_runner
}

test "a stake has to be a whole number from 1" {
  stake = each("0", "-1", "1.5", "two", "1 0", "", "all in", "2.", "No. 2", "9".repeat(30))
  expect read("{stake} on Ann", runners(), 7) fails :bad_stake
}

expect read("all on Ann", runners(), 0) fails :bad_stake
