# Notes

## Open questions
- Should a pronoun be refused in a couple, or with a mark after it? The owner's rule is about whole
  names, so "me & Bo" boards, and so does "me." at the end of a list. A complaint can then begin "Me
  & Bo may think", which falls short of rule 2.
- Should a name of nothing but joiners be skipped? Joiners are kept, so it boards, and can't be seen.

## Rules that must always hold
1. Each version of a complaint is the one before with some words taken out. Nothing is added,
   altered or moved, something goes at every stop, and something is left at the top. Punctuation
   and opening capitals aren't words, and are set afresh at each stop.
2. Every version is grammatical, whether I give a name, a plural, a couple or one of the pronouns
   that README.md lists, and with or without "the".
3. The child uses only words that were really dropped, and none more often than it was dropped.
4. The steward's counts are the words on the page, and my bet wins exactly when nobody ends up
   with fewer words than my passenger. So a tie for the fewest is a dead heat, in which a bet on any
   of them wins. It's paid at the odds on the card.
5. Complaints answer one another, both on the ground and at the top, and speak of the right people
   and things.
6. Rides land in many different places, among them confessions, threats and proposals of marriage.
7. The same passengers in the same order, with the same ticket and bet, get the same ride from the
   ground level on, however the list was separated, and whatever was refused or dropped from it.

## Other rules that a player would notice
- There are four stops above the ground, the last of which is the top.
- Passengers speak in the order they were named, in exchanges of two or three. On the ground,
  everybody but the first takes up the last speaker's insult, and appeals to a grander authority.
  At the top, replies and interruptions answer within their own exchange.
- Any number may ride. Voices and possessions only repeat once they've all been used. With fewer
  than two names, the steward fills the car to five with strangers.
- Names that differ only in case or extra spaces are the same passenger, who boards once. A name
  can't hold a comma, and a line that says only `quit` always quits.
- A line that holds nothing but the unseen marks that README.md lists is blank.
- "and" separates names when it has a space, a comma or an end of the line on each side. A tab or a
  no-break space counts as a space. Empty pieces are skipped, and a line of separators alone isn't
  blank.
- The steward answers each refused name in the order typed, spelled as typed. The rest of the line
  boards, and the doors stay open.
- A word is whatever stands between spaces, so a name of three words weighs three. So does
  "Mum & Dad", since "&" is read out as a word.
- A name that ends in `.`, `?` or `!` takes no full stop after it, and no second mark like its own.
- A bet is matched to a name before a number. A blank line takes the steward's tip, which is random.
- The odds are one more than a passenger's place on the ground, to 1, and a dead heat pays in full.
- When the input ends, every remaining prompt is answered with a blank line, so the ride finishes.
- The poem has a title and four stanzas, and the title is made of dropped words too. If the child
  runs short of words, a stanza may be a single one.
