// Reads a bet as the player types it.
import unicode
import ./purse { Stake }
import ./roster { Roster }

pub data Slip { seat: Size, stake: Stake }

pub type Refusal = unknown_runner | bad_stake

// A runner alone stakes one. That's tried first, since a name may itself look like "2 on Ann".
// "all" stands for `sugars`. Whether any other stake can be afforded is up to the purse.
pub fn read(line: Str, roster: Roster, sugars: Int) -> Slip {
  if roster.find(line) is some(seat) { return Slip { seat, stake: 1 } }

  // A name may have an "on" in it, but a stake can't.
  words = unicode.words(line)
  on = words.find_where(word => word.equals_no_case_ascii("on")) else fail Refusal.unknown_runner
  seat = roster.find(words[on + 1..].join(" ")) else fail Refusal.unknown_runner
  stake = read_stake(words[..on].join(" "), sugars) else fail Refusal.bad_stake
  Slip { seat, stake }
}

fn read_stake(typed: Str, sugars: Int) -> Stake? {
  Stake.of(if typed.equals_no_case_ascii("all") { sugars } else { try typed.to_int() })
}
