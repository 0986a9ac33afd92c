# Reviews

## 2027-01-06, after "Let me name the poem"

One small bug. I found no wrong sum, wrong poem or panic.

### Bug: `quit` doesn't leave when a no-break space is beside it

A pasted line can end in U+00A0, and a Chinese or Japanese keyboard types U+3000 for a space.

    printf 'Ann, quit\n\nquit\302\240\n' | tmp/main --ticket 3

- **Right answer:** the program leaves. The ticket and README.md say that a line that says only
  `quit` always leaves, even when a passenger has that name. `quit` with a plain space does, and the
  program counts a no-break space as a space in names, bets and titles.
- **What it did:** it said "One barley sugar on quit", and rode on.

The other prompts miss it too. At boarding, the same line seats a passenger called "quit". Before
the poem, it gets `Nobody dropped "QUIT"`. At the first bet, `quit` and U+3000 gets "Not a runner".
Likewise `again` and U+00A0 only repeats the offer, and a line of U+00A0 alone looks blank, but
doesn't close the doors or leave the title to her.

### For the owner to decide

These are all as README.md or NOTES.md says. The passengers are Ann, Bo, Cy, Di and Ed.

- **A word that you saw drifting can be refused.** On ticket 3, backing Ed, "paddle" is on show just
  before the prompt, but the stanzas need it, and you can't see them yet. On tickets 1 to 20, that
  was so for 42 of the 903 words on show. It belongs with the open question in NOTES.md.
- **A curly apostrophe is refused, for a reason that looks false.** On ticket 12, backing Bo,
  `The Almighty’s tinned peaches.` gets `Nobody dropped "ALMIGHTY’S"`, though "Almighty's" fell.
  That's the ticket's case 7, as a phone or a word processor would type it.
- **A late bet can become the title.** On ticket 3, `Di` typed at the top names the poem "DI", and
  it can't be taken back.
- **A ticket doesn't replay a ride by its strangers' names.** Typing the five who boarded on
  ticket 3 gives another ride. You have to give no names again.
- **A full stop after a list joins the last name.** After `Ann, Bo, Cy.`, a bet on `Cy` is "Not a
  runner".

### What I tried

- 20,000 drawn days of 2 to 16 passengers, against a model of my own that reads the page: versions,
  the poem's words, bets at every stop, the purse, titles taken and refused, and the next ride.
  Names included plurals, couples, numbers, end marks and words of the grammar. All agreed.
- 60,000 rides of two passengers, where the child has the fewest words. Each poem had a title in
  capitals and four stanzas.
- About 70 titles by hand: marks in every position, repeats, `quit!`, `again`, bets, and names in
  Turkish, Greek, Persian, Chinese and emoji.
- CR LF, no last newline, Ctrl-D at a terminal, the program's output as its input, and the smallest
  and largest tickets.
- 20,000 passengers (4 s), a name of 50,000 words, and titles of 5 MB (each under a second).
- I read all of grammar/, and found no ungrammatical rung.

## 2027-01-06, a second look

Two small bugs, both in how a name reads in a sentence. I found no wrong sum, wrong poem or panic.
The bug with `quit`, above, is still there.

### Bug: a passenger is addressed to his face as "the Vicar"

    printf 'Ann, the Vicar, Bo\n\n1\n' | tmp/main --ticket 0
    printf 'Ann, the Vicar, Bo\n\n1\n' | tmp/main --ticket 1
    printf 'the Vicar, Ann, Bo\n\n1\n' | tmp/main --ticket 71

- **Right answer:** a sentence that's grammatical with that name. SPEC.md asks that of every
  version, and rule 2 in NOTES.md says that it holds for a name "with or without 'the'". Its
  exceptions don't cover this. English has no "the" before the person spoken to.
- **What it did:** on ticket 0, Bo says at stop 1 "Manky is a fine word, the Vicar." On ticket 1,
  Ann begins "The Vicar, I have waited long enough". On ticket 71, Bo's last words are "I am single,
  the Vicar."

"Take back the word vulgar, the Vicar, or …" is a fourth (the last list of names, on ticket 25).
With the first list, 373 of tickets 0 to 999 had such a sentence.

### Bug: a name's own mark is doubled when the child takes the word

    printf 'Yahoo!, Ann\n\n1\n' | tmp/main --ticket 1342
    printf 'Acme Corp., Ann, Cy\n\n1\n' | tmp/main --ticket 120

- **Right answer:** `… and takes "Yahoo!"` and `… and takes "Corp."`, with nothing after. NOTES.md
  says that a name that ends in `.`, `?` or `!` takes no full stop after it, and README.md gives
  "Yahoo!" as a name that doesn't close a sentence twice.
- **What it did:** `A small hand comes out from under the bench, and takes "Yahoo!".`, and likewise
  `takes "Corp.".`

It's rare: 1 of 3,000 tickets with the first list, and 23 of 3,000 with the second.

### For the owner to decide

- **"In any case" doesn't hold for the Turkish i.** With `İpek, Işık` aboard, bets on `ipek` and
  `ışık` are "Not a runner", and `IŞIK` boards as a second passenger beside Işık. A card number
  still works. A cure would have to know the player's language.
- **A number isn't taken as it's printed.** The standings say "No. 2" and the card says "2.", but
  `3 on No. 2` and `2.` are "Not a runner". The steward does then ask for a number.
- **Only a plain comma separates.** `李白，杜甫，王维`, with the comma that a Chinese keyboard types,
  boards as one passenger, and four strangers fill the car. So does `Ann; Bo; Cy`. The prompt says
  "1 aboard", but nobody can be put off again.

### What I tried

- Rule 7, against the old programs themselves, built from 2c522f1 (before the purse) and ea419d3
  (before titles). On 6,000 drawn rides of up to 30 passengers, with strangers, the tip, negative
  and huge tickets, later bets, and refused bets and titles, the complaints, drifting words,
  commentary and poem were the same. So were the tables and the purse, against ea419d3.
- One day of 5,000 rides. The purse ended as I'd worked out, in 2 s and 14 MB.
- 10,000 inputs of stray bytes, escapes, line separators and joiners, at whatever prompt they
  reached. None panicked, and no control character got to the page.
- 18,000 rides with names that end in a mark, searching all of the page for a doubled one.
- 9,000 rides of four to six, in none of which two passengers ended on the same words.
- Playing through pipes a line at a time, with a letter split between two writes. Each prompt
  arrived before the program waited.
- Fourteen good and bad command lines, a closed input, a folder as input, and a full disk as output.
- I read grammar/ again, trying a name with "the" in each place where a name can stand.
