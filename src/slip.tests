// Typing a bet: how a line is read, and then the same at the steward's prompt.
import server/scenarios
import ./page { names_on_card, names_settled, read_ride }
import ./player { CarSize, awkward_names, boarding, five, play, ride_of, with_program }
import ./speeches { not_a_runner, not_a_stake, placed }

fn runners() -> Roster {
  var roster = Roster.new()
  _ = roster.board("Ann, 2 on Ann, Stratford on Avon, all, on, 1")
  roster
}

test "a bet is a runner, or a stake on one" {
  (line, seat, stake) = each(
    ("ann", 0, 1),
    ("3", 2, 1),
    ("3 on Ann", 0, 3),
    ("3 ON 2", 1, 3),
    ("aLL oN ANN", 0, 7),
    ("+3 \t on\u{a0}Ann", 0, 3),
  )
  expect read(line, runners(), 7) == Slip { seat, stake }
}

test "a name is that name, whatever it looks like" {
  (line, seat, stake) = each(
    ("2  ON ann", 1, 1),
    ("2 on 2 on Ann", 1, 2),
    ("Stratford on Avon", 2, 1),
    ("3 on Stratford on Avon", 2, 3),
    ("all", 3, 1),
    ("all on all", 3, 7),
    ("on", 4, 1),
    ("2 on on", 4, 2),
    ("2 on 1", 5, 2),
  )
  expect read(line, runners(), 7) == Slip { seat, stake }
}

test "a card number may have No before it, and a full stop after it" {
  label = each("", "No", "No.", "no", "NO.", "nO")
  space = if label == "" { "" } else { each("", " ", " \t", "\u{a0}") }
  runner = "{label}{space}{each("3", "+3")}{each("", ".")}"
  expect read(runner, runners(), 7) == Slip { seat: 2, stake: 1 }
  expect read("4 on {runner}", runners(), 7) == Slip { seat: 2, stake: 4 }
}

test "a number as it's printed isn't the passenger whose name is that number" {
  expect read(each("1.", "No. 1"), runners(), 7) == Slip { seat: 0, stake: 1 }
}

test "nothing else goes with a card number" {
  line = each("No", "No.", ".", "3..", "3 .", ".3", "No..3", "No .3", "No No 3", "No. 7", "No. Ann")
  expect read(line, runners(), 7) fails :unknown_runner
}

test "an unknown runner is refused, whatever the stake" {
  line = each("Zed", "2 on Zed", "2 on 7", "2 on 0", "2 on", "2 Ann", "2on Ann", "0 on Zed")
  expect read(line, runners(), 7) fails :unknown_runner
}

test "a stake has to be a whole number from 1" {
  stake = each("0", "-1", "1.5", "two", "1 0", "", "all in", "2.", "No. 2", "9".repeat(30))
  expect read("{stake} on Ann", runners(), 7) fails :bad_stake
}

expect read("all on Ann", runners(), 0) fails :bad_stake

test "the steward asks again until the bet is on a runner" with scenarios {
  with_program(() => {
    output = play(1, "Ann, Bo\n\nCy\n3\nbo\n")
    expect output.count("Not a runner") == 2 and names_settled(output) == ["Bo"]
  })
}

test "a bet by number is on that line of the card" with scenarios {
  with_program(() => {
    (number, name) = each((1, "Ann"), (2, "Bo"), (3, "Cy"))
    output = play(1, "Ann, Bo, Cy\n\n{number}\n")
    expect output.contains("    {number}.  {name} ")
    expect output.contains("One barley sugar on {name}.") and names_settled(output) == [name]
  })
}

test "the steward's tip can be anybody, and is the bet that's settled" with scenarios {
  with_program(() => {
    outputs = List.filled_by(12, ticket => play(ticket, "Ann, Bo, Cy\n"))
    for name in ["Ann", "Bo", "Cy"] {
      tipped = outputs.filter(output => output.contains("One barley sugar on {name}."))
      expect not tipped.is_empty() and tipped.all(output => names_settled(output) == [name])
    }
  })
}

test "a name that looks like a bet is a name" with scenarios {
  with_program(() => {
    names: List<Text> = ["Ann", "2 on Ann", "Stratford on Avon"]
    output = play(3, "{boarding(names)}2 on Ann\n3 on Stratford on Avon\n2 on 1\n")
    expect read_ride(output, names, 1).pages[0].answers
      == [placed(1, names[1], 2, 9), placed(3, names[2], 2, 6), placed(2, "Ann", 2, 4)]
  })
}

test "a number is taken as the steward prints it, for a runner but not for a stake" with scenarios {
  with_program(() => {
    ride = read_ride(play(3, "{boarding(five)}3 on No. 2\nno 2\nNO.2\n2.\nNo. 6\n2. on Bo\n"), five)
    expect ride.pages[0].answers == [
      placed(3, "Bo", 4, 7),
      placed(1, "Bo", 4, 6),
      placed(1, "Bo", 4, 5),
      placed(1, "Bo", 4, 4),
      not_a_runner(5),
      not_a_stake(4),
    ]
    expect names_settled(play(3, "No. 2, Ann, Bo\n\nNo. 2\n")) == ["No. 2"]
  })
}

test "a full stop after a list is part of the last name, and of a bet on him" with scenarios {
  with_program(() => {
    output = play(3, "Ann, Bo, Cy.\n\nCy\nCy.\n")
    expect names_on_card(output) == ["Ann", "Bo", "Cy."]
    expect read_ride(output, names_on_card(output), 2).pages[0].answers
      == [not_a_runner(3), "STEWARD: One barley sugar on Cy. That's at 2 to 1, and leaves you 9."]
  })
}

test "a plain i doesn't match the Turkish capital" with scenarios {
  with_program(() => {
    ride = read_ride(play(3, "İpek, Ann\n\nipek\nİPEK\n"), ["İpek", "Ann"])
    expect ride.pages[0].answers == [not_a_runner(2), placed(1, "İpek", 1, 9)]
  })
}

test "half a bet is refused, and a stake or a number may have a plus sign" with scenarios {
  with_program(() => {
    ride = read_ride(play(3, "{boarding(five)}all\non Ann\n3 on\n+2 on No. +2\n"), five, 1)
    expect ride.pages[0].answers
      == [not_a_runner(5), not_a_stake(10), not_a_runner(5), placed(2, "Bo", 4, 8)]
  })
}

test "on the page, whatever a table calls a runner can be typed to back him" (
  ticket: Int,
  size: CarSize,
  pick: u8,
) with scenarios {
  with_program(() => {
    ride = ride_of(ticket, awkward_names(ticket, size), pick)
    (card, standing) = (ride.pages[0].rows[ride.backed], ride.row(1, ride.backed))
    bets = [card[0], card[1], standing[1], standing[3]].map(label => "{label}\n1 on {label}\n")
    output = play(ticket, "{boarding(ride.names)}{bets.join("")}")
    expect names_settled(output) == List.filled(8, ride.names[ride.backed])
  })
}
