# Notes

## Open questions
- Is punctuation a word? We say not. Marks and opening capitals are set afresh at each stop, as in
  the spec's own example, which loses a comma. A word's spelling and its place never change.
- Who wins a tie for the fewest words? We call it a dead heat, and a bet on any of them wins.

## Rules that must always hold
1. Each version of a complaint is the one before with some words taken out. Nothing is added,
   altered or moved, something goes at every stop, and something is left at the top.
2. Every version is grammatical.
3. The child uses only words that were really dropped, and none more often than it was dropped.
4. The steward's counts are the words on the page, and my bet wins exactly when nobody ends up
   with fewer words than my passenger.
5. Complaints answer one another, both on the ground and at the top.
6. Rides land in many different places, among them confessions, threats and proposals of marriage.
