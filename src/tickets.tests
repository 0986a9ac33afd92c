// Which ride a ticket gives, and which ticket comes next.
import crc
import server/scenarios { run_command }
import ./page { names_on_card, names_settled, read_ride, rides_in, unwrapped }
import ./player { boarding, play, to_the_end, with_program }
import ./speeches { in_purse }

test "a ticket has to be a number" with scenarios {
  with_program(() => { expect run_command("--ticket goose").exit_code == 2 })
}

test "a ticket always gives the same ride, and another gives another" with scenarios {
  with_program(() => {
    expect play(7, "Ann, Bo\n") == play(7, "Ann, Bo\n")
    expect play(7, "Ann, Bo\n").lines()[1..] != play(8, "Ann, Bo\n").lines()[1..]
  })
}

test "the ticket that's printed gives the same ride, however the bet is placed" with scenarios {
  with_program(() => {
    first = run_command("", input: "Ann, Bo\n").stdout
    ticket = first.words().get(6)?.to_int() else panic("no ticket is printed")
    bet = if names_settled(first) == ["Ann"] { each("Ann", "1") } else { each("Bo", "2") }
    expect play(ticket, "Ann, Bo\n\n{bet}\n") == first
  })
}

// The fingerprints were taken from the program as it was before there was a purse. Only a change to
// the writing should alter them.
test "a ticket keeps the complaints, drifting words, commentary and poem that it had"
    with scenarios {
  (ticket, names, bet, fingerprint) = each(
    (3, "Ann, Bo, Cy, Di, Ed", "Ann", "d59bc17e"),
    (3, "Ann, Bo, Cy, Di, Ed", "Ed", "13bb4d85"),
    (4, "Ann, Bo, Cy, Di, Ed", "Ed", "ae47dc06"),
    (12, "Ann, Bo, Cy, Di, Ed", "Bo", "6848fe96"),
    (6, "Ann, Bo, Cy", "Ann", "12122050"),
    (-5, "Ann, Bo", "", "188a817d"),
    (Int.max_value(), "Ann", "", "644a2760"),
  )
  with_program(() => {
    expect crc.crc32(0, page.story(play(ticket, "{names}\n\n{bet}\n"))).hex(8) == fingerprint
  })
}

test "a ticket has its own strangers, whose names give another ride if they're typed"
    with scenarios {
  names: List<Text> = ["Montague", "Lavinia", "Fitzroy", "Jocelyn", "Desmond"]
  with_program(() => {
    output = play(3, "")
    ground = read_ride(output, names).pages[0]
    expect names_on_card(output) == names and ground.counts() == [75, 74, 79, 86, 72]
    expect read_ride(play(3, boarding(names)), names).pages[0].complaints != ground.complaints
  })
}

test "strangers ride again, and after the largest ticket comes 0" with scenarios {
  with_program(() => {
    output = play(Int.max_value(), "Ann\n\n\n{to_the_end}again\n")
    [first, second] = rides_in(output) else panic("not two rides")
    names = names_on_card(first)
    expect names.size == 5 and names_on_card(second) == names
    expect second.starts_with("0 =") and not second.contains("In you get")

    fresh = play(0, names.join(", "))
    expect names_settled(second) == names_settled(fresh) and page.story(second) == page.story(fresh)
  })
}

test "README.md's example runs as shown" with scenarios {
  with_program(() => {
    ride = read_ride(play(11, "Ann, Bo, Cy, Di\n\nCy\n"), ["Ann", "Bo", "Cy", "Di"], 2)
    expect ride.pages[4].complaints[..2] == ["One is alone.", "Take my moustache."]
    expect ride.pages[4].rows.map(row => row.join(" ")) == [
      "1st Ann 3 plain loneliness",
      "1st Bo 3 a gift",
      "3rd Di 5 gratitude",
      "4th Cy 6 a compliment <- your bet: 1",
    ]
    expect ride.bets == ["1 on Cy at 3 to 1 came 4th returns 0"] and ride.purse == in_purse(9)
    expect ride.title() == "FOR MY CACTUS"
    expect unwrapped(ride.stanzas()).starts_with("I am a long minute. I have no insolence.")
  })
}
