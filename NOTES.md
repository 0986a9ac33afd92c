# Notes

## Open questions
None.

## Rules that must always hold
1. Each version of a complaint is the one before with some words taken out. Nothing is added,
   altered or moved, something goes at every stop, and something is left at the top. Punctuation
   and opening capitals aren't words, and are set afresh at each stop.
2. Every version is grammatical, whether I give a name, a plural, a couple or one of the pronouns
   that README.md lists, and with or without "the". Nobody is called "the" anything to his face.
   The limit is that only a whole name is refused as a pronoun: "me & Bo", "me." and a name of
   joiners alone stay as typed, however they read.
3. The child uses only words that were really dropped, and none more often than it was dropped.
   That goes for the whole poem, with her title or with mine, even if I've just seen a word
   drifting, and however I type its apostrophe.
4. The steward's counts are the words on the page, and a bet wins exactly when nobody ends up
   with fewer words than its runner. So a tie for the fewest is a dead heat, in which a bet on any
   of them wins.
5. Complaints answer one another, both on the ground and at the top, and speak of the right people
   and things.
6. Rides land in many different places, among them confessions, threats and proposals of marriage.
7. A ride's complaints, drifting words, commentary and poem are decided by its ticket, its
   passengers in their order, which of them have just boarded as strangers, and the runner backed
   first. Stakes, later bets, how the list was separated, and whatever was refused or dropped from
   it make no difference. A title that I suggest can only replace that poem's title, and never
   changes my purse or a later ride.
8. My purse is always 10, less every stake, plus every return, and never goes below nothing.
9. Each bet is settled once, at the odds shown when I placed it.

## Other rules that a player would notice
### Boarding and typing
- Any number may ride. Choosing strangers uses the ticket's luck, so typing the same five names
  gives another ride.
- Names that differ only in case or extra spaces are the same passenger, who boards once.
- "and" separates names when it has a space, a comma or an end of the line on each side. Empty
  pieces are skipped, and a line of separators alone isn't blank.
- The steward answers each refused name in the order typed, spelled as typed. The rest of the line
  boards, and the doors stay open.
- All of Unicode's white space, such as a tab, U+00A0 or U+3000, counts as a space at every prompt,
  both between words and at either end of the line. A line that holds nothing but spaces and the
  unseen marks that README.md lists is blank.

### The complaints
- Passengers speak in the order they were named, in exchanges of two or three. On the ground,
  everybody but the first takes up the last speaker's insult, and appeals to a grander authority.
  At the top, replies and interruptions answer within their own exchange.
- Voices and possessions only repeat once they've all been used.
- A word is whatever stands between spaces, so a name of three words weighs three. So does
  "Mum & Dad", since "&" is read out as a word.
- A name that begins with "the" twice loses both when it's spoken to, but never its last word. So
  "the the Vicar" is called "Vicar", and "The The" is called "The".
- A word that ends in `.`, `?` or `!` takes no full stop after it, and no second mark like its own.
  In quotes, single or double, straight or curly, it still takes no full stop, but takes any other
  mark. That goes for a name's own quotes too. Any other quoted word has its full stop outside.

### Bets and the day
- A line that's wholly a passenger's name is a bet of one on that name, and a runner is matched to a
  name before a number. Any other bet is divided at its first "on". A stake is "all" or digits,
  which may have a plus sign, as a card number may.
- The steward repeats a bet with its odds and what's left. He refuses one for an unknown runner, or
  for a stake that isn't from 1 to what I have, takes nothing and asks again. If both are wrong, he
  speaks of the runner.
- The steward's tip is random. His commentary follows the runner backed first.
- The car waits for a blank line even when my purse is empty. No bet is taken at the top, where a
  line is read as a title.
- The standings show my stake only beside the runners that I've backed on this ride.
- The next ride is the one that the same passengers, typed in full, get on the next ticket. After
  the largest ticket comes 0.
- The day only ends after the poem, unless I quit. Each ending has its own farewell, with the number
  of rides and my purse.

### The poem
- If the child runs short of words, a stanza may be a single one.
- A word of my title stands for any dropped word that differs only in case, in how an accent or an
  apostrophe was typed, or in the marks at its end, so "jr" is the "Jr." of "Bo Jr.". The words of
  her own title are free for mine.
- The steward gives one reason for refusing a title: its length, or else the first word that she
  can't supply.
