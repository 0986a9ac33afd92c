// What holds at every prompt: quit, spaces and unseen marks. Each other subject's tests are in a
// file of its own, and player.tests has the ways to play a ride.
import server/scenarios
import ./page { at_the_doors, names_on_card, names_settled, rides_in }
import ./player { boarding, five, play, to_the_end, to_the_top, with_program }
import ./speeches { aboard, answer_to_quit, no_words, not_a_name, title_prompt }

fn chars_with(property: Str) -> List<Char> {
  ranges = unicode.property_ranges(property) else panic("Unicode has no {property}")
  var chars = List<Char>()
  for run in ranges.chunks(2) {
    for code in run[0]..=run[1] { chars.push(Char(u32(code))) }
  }

  chars
}

// These come from Unicode's own list, and not from the program's.
const spaces: List<Char> = chars_with("White_Space").filter(char => char != '\n')

// The marks of text direction come from Unicode's own list, and not from the program's.
const unseen: List<Char> = chars_with("Bidi_Control") + ['\u{200b}', '\u{2060}', '\u{feff}']

// These tests are about quit.

test "the car waits at each stop, and quit leaves it" with scenarios {
  with_program(() => {
    output = play(1, "Ann, Bo\n\nAnn\n\nQuit\n")
    expect output.contains("== STOP 1") and not output.contains("== STOP 2")
    expect output.ends_with(answer_to_quit)
  })
}

test "quit leaves at any prompt" with scenarios {
  with_program(() => {
    answers: List<Str> = ["Ann, Bo\n", "\n", "nobody\n", "Ann\n", "\n", "\n", "\n", "\n"]
    whole = play(1, answers.join(""))
    for given in 0..=answers.size {
      output = play(1, "{answers[..given].join("")} quit \n")
      before = output.strip_suffix(answer_to_quit) else panic("stuck")
      expect whole.starts_with(before) and before.count("\n== STOP") == (given - 4).clamp(0, 3)
    }
  })
}

test "quit leaves after a title is refused, and no poem is read" with scenarios {
  with_program(() => {
    expect play(3, "{boarding(five)}Ed\n{to_the_top}?!\nQuit\ncheese\n")
      .ends_with("{no_words}\n{title_prompt}{answer_to_quit}")
  })
}

test "quit leaves from the offer of another ride, and from that ride" with scenarios {
  with_program(() => {
    answers = "{boarding(five)}Ed\n{to_the_end}{each("", "what\n", "again\n", "again\nAnn\nBo\n")}"
    output = play(3, "{answers}QUIT\nagain\n")
    before = output.strip_suffix(answer_to_quit) else panic("stuck")
    expect play(3, answers).starts_with(before) and before.count("\n== STOP") == 3
    expect not before.contains("after 1 ride")
  })
}

test "a passenger called quit can be backed, but quit alone still leaves" with scenarios {
  with_program(() => {
    output = play(3, "Ann, quit\n\n{each("1 on quit", "2")}\n\n\n\n\nQUIT\n")
    expect names_settled(output) == ["quit"] and not output.contains("A child,")
    expect output.ends_with(answer_to_quit)
    expect not play(3, "Ann, quit\n\nquit\n").contains("One barley sugar on")
  })
}

test "quit leaves at each kind of prompt, with any space beside it" with scenarios {
  names = each("Ann, Bo, Cy, Di, Ed", "Ann, quit")
  answers = each(
    "",
    "{names}\n\n",
    "{names}\n\n1\n",
    "{names}\n\n1\n{to_the_top}",
    "{names}\n\n1\n{to_the_end}",
  )
  with_program(() => {
    plain = play(3, "{answers}quit\n")
    expect plain.ends_with(answer_to_quit)
    for space in spaces {
      expect play(3, "{answers}quit{space}\n") == plain
      expect play(3, "{answers}{space}quit\n") == plain
    }
  })
}

// These tests are about spaces.

test "whatever parts a name's words is a space at either end of every line" with scenarios {
  space = each(spaces)

  // The first ride has a blank line at every prompt, and the second has bets and a title.
  day = "Ann Lee, Bo\n\n\n{to_the_end}again\n2\n2 on 1\n{to_the_top}your\n\nagain"
  spaced = day.split('\n').map(line => " {line} ".replace(" ", "{space}"))
  with_program(() => {
    plain = play(3, day)
    expect rides_in(plain).size == 2 and rides_in(plain)[1].starts_with("4 =")
    expect play(3, spaced.join("\n")) == plain
  })
}

// These tests are about characters that can't be seen.

test "pasted names board as they look, and can be backed" with scenarios {
  with_program(() => {
    output = play(3, "\u{200e}Ann\u{200e}, \u{200b}, דנה\u{200f}\n\n\u{202a}Ann\u{202c}\n")
    expect names_on_card(output) == ["Ann", "דנה"] and not output.contains("\u{fffd}")
    expect output.contains("One barley sugar on Ann.") and not output.contains("Not a runner")
  })
}

test "an unseen mark doesn't disguise a pronoun, or a blank line" with scenarios {
  with_program(() => {
    output = play(3, "Ann, m\u{200b}e, Bo\n\u{200b}\nBo\n")
    expect at_the_doors(output) == [not_a_name("me"), aboard(2)]
    expect output.contains("One barley sugar on Bo.")
  })
}

test "a joiner is kept, and an escape is replaced" with scenarios {
  with_program(() => {
    expect names_on_card(play(3, "👩\u{200d}🚀, \u{1b}Bo\n\n")) == ["👩\u{200d}🚀", "\u{fffd}Bo"]
  })
}

test "each control or format character in a name is dropped, replaced or kept" with scenarios {
  var typed = List<Text>(), shown = List<Text>()
  for char in chars_with("Cc") + chars_with("Cf") {
    if char.is_space() { continue }
    look = if unseen.has(char) {
      ""
    } else if unicode.category(char) is :control {
      "\u{fffd}"
    } else {
      "{char}"
    }

    typed.push("A{Int(char)}{char}z")
    shown.push("A{Int(char)}{look}z")
  }

  with_program(() => { expect names_on_card(play(1, typed.join(","))) == shown })
}

type UnseenMark = Int where 0 <= it < unseen.size

test "unseen marks change nothing, wherever they are in whatever is typed" (
  ticket: Int,
  marks: List<(u16, UnseenMark)>,
) with scenarios {
  // These have blank lines, bets by name and by number, and a quit at each kind of prompt.
  typed = each(
    "Ann and me, Bo Po, ann\n \nCy\n bo po \n",
    "Ann,Bo\r\n\r\n2\r\n\r\n quit\r\n",
    "Ann\n\n\n\n\n\n\nQUIT\n",
    "Ann,Bo\n\n2 on Bo\n1 on 1\n\n\n\n\n\nagain\nall on Ann\nquit\n",
    "\nquit\n",
    "quit\n",
  )
  var marked = typed.char_list()
  for (at, mark) in marks { marked.insert(Int(at) % (marked.size + 1), unseen[mark]) }
  everywhere = typed.char_list().map(char => "{unseen[ticket.floor_mod(unseen.size)]}{char}")
  with_program(() => {
    plain = play(ticket, typed)
    expect play(ticket, marked.map(char => "{char}").join("")) == plain
    expect play(ticket, everywhere.join("")) == plain
  })
}
