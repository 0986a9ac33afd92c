# Reviews

## 2027-01-06, after "Let me name the poem"

One small bug. I found no wrong sum, wrong poem or panic.

### Bug: `quit` doesn't leave when a no-break space is beside it

A pasted line can end in U+00A0, and a Chinese or Japanese keyboard types U+3000 for a space.

    printf 'Ann, quit\n\nquit\302\240\n' | tmp/main --ticket 3

- **Right answer:** the program leaves. The ticket and README.md say that a line that says only
  `quit` always leaves, even when a passenger has that name. `quit` with a plain space does, and the
  program counts a no-break space as a space in names, bets and titles.
- **What it did:** it said "One barley sugar on quit", and rode on.

The other prompts miss it too. At boarding, the same line seats a passenger called "quit". Before
the poem, it gets `Nobody dropped "QUIT"`. At the first bet, `quit` and U+3000 gets "Not a runner".
Likewise `again` and U+00A0 only repeats the offer, and a line of U+00A0 alone looks blank, but
doesn't close the doors or leave the title to her.

### For the owner to decide

These are all as README.md or NOTES.md says. The passengers are Ann, Bo, Cy, Di and Ed.

- **A word that you saw drifting can be refused.** On ticket 3, backing Ed, "paddle" is on show just
  before the prompt, but the stanzas need it, and you can't see them yet. On tickets 1 to 20, that
  was so for 42 of the 903 words on show. It belongs with the open question in NOTES.md.
- **A curly apostrophe is refused, for a reason that looks false.** On ticket 12, backing Bo,
  `The Almighty’s tinned peaches.` gets `Nobody dropped "ALMIGHTY’S"`, though "Almighty's" fell.
  That's the ticket's case 7, as a phone or a word processor would type it.
- **A late bet can become the title.** On ticket 3, `Di` typed at the top names the poem "DI", and
  it can't be taken back.
- **A ticket doesn't replay a ride by its strangers' names.** Typing the five who boarded on
  ticket 3 gives another ride. You have to give no names again.
- **A full stop after a list joins the last name.** After `Ann, Bo, Cy.`, a bet on `Cy` is "Not a
  runner".

### What I tried

- 20,000 drawn days of 2 to 16 passengers, against a model of my own that reads the page: versions,
  the poem's words, bets at every stop, the purse, titles taken and refused, and the next ride.
  Names included plurals, couples, numbers, end marks and words of the grammar. All agreed.
- 60,000 rides of two passengers, where the child has the fewest words. Each poem had a title in
  capitals and four stanzas.
- About 70 titles by hand: marks in every position, repeats, `quit!`, `again`, bets, and names in
  Turkish, Greek, Persian, Chinese and emoji.
- CR LF, no last newline, Ctrl-D at a terminal, the program's output as its input, and the smallest
  and largest tickets.
- 20,000 passengers (4 s), a name of 50,000 words, and titles of 5 MB (each under a second).
- I read all of grammar/, and found no ungrammatical rung.
