// Which ride a ticket gives, and which ticket comes next.
import crc
import server/scenarios { run_command }
import ./page { names_on_card, names_settled, rides_in }
import ./player { play, to_the_end, with_program }

test "a ticket has to be a number" with scenarios {
  with_program(() => { expect run_command("--ticket goose").exit_code == 2 })
}

test "a ticket always gives the same ride, and another gives another" with scenarios {
  with_program(() => {
    expect play(7, "Ann, Bo\n") == play(7, "Ann, Bo\n")
    expect play(7, "Ann, Bo\n").lines()[1..] != play(8, "Ann, Bo\n").lines()[1..]
  })
}

test "the ticket that's printed gives the same ride, however the bet is placed" with scenarios {
  with_program(() => {
    first = run_command("", input: "Ann, Bo\n").stdout
    ticket = first.words().get(6)?.to_int() else panic("no ticket is printed")
    bet = if names_settled(first) == ["Ann"] { each("Ann", "1") } else { each("Bo", "2") }
    expect play(ticket, "Ann, Bo\n\n{bet}\n") == first
  })
}

// The fingerprints were taken from the program as it was before there was a purse. Only a change to
// the writing should alter them.
test "a ticket keeps the complaints, drifting words, commentary and poem that it had"
    with scenarios {
  (ticket, names, bet, fingerprint) = each(
    (3, "Ann, Bo, Cy, Di, Ed", "Ann", "d59bc17e"),
    (3, "Ann, Bo, Cy, Di, Ed", "Ed", "13bb4d85"),
    (4, "Ann, Bo, Cy, Di, Ed", "Ed", "ae47dc06"),
    (12, "Ann, Bo, Cy, Di, Ed", "Bo", "6848fe96"),
    (6, "Ann, Bo, Cy", "Ann", "12122050"),
    (-5, "Ann, Bo", "", "188a817d"),
    (Int.max_value(), "Ann", "", "644a2760"),
  )
  with_program(() => {
    expect crc.crc32(0, page.story(play(ticket, "{names}\n\n{bet}\n"))).hex(8) == fingerprint
  })
}

test "strangers ride again, and after the largest ticket comes 0" with scenarios {
  with_program(() => {
    output = play(Int.max_value(), "Ann\n\n\n{to_the_end}again\n")
    [first, second] = rides_in(output) else panic("not two rides")
    names = names_on_card(first)
    expect names.size == 5 and names_on_card(second) == names
    expect second.starts_with("0 =") and not second.contains("In you get")

    fresh = play(0, names.join(", "))
    expect names_settled(second) == names_settled(fresh) and page.story(second) == page.story(fresh)
  })
}
