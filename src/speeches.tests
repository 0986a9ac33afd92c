// What the steward and the prompts should say. It's spelled out afresh here, so that a slip in the
// program's wording isn't shared.

pub fn aboard(count: Int) -> Text {
  "({count} aboard. More names, or a blank line to close the doors.)"
}

pub fn not_a_name(typed: Str) -> Text {
  "STEWARD: I can't put \"{typed}\" on the card. A name, if you please."
}

pub fn already_aboard(typed: Str) -> Text { "STEWARD: We already have {typed} aboard." }

pub fn placed(stake: Int, name: Str, odds: Int, left: Int) -> Text {
  amount = if stake == 1 { "One barley sugar" } else { "{stake} barley sugars" }
  "STEWARD: {amount} on {name}. That's at {odds} to 1, and leaves you {left}."
}

pub fn not_a_runner(runners: Int) -> Text {
  "STEWARD: Not a runner, I'm afraid. A name from the card, or a number from 1 to {runners}."
}

pub fn not_a_stake(left: Int) -> Text {
  if left == 0 {
    return "STEWARD: Not a stake I can take. Your purse is empty."
  }

  "STEWARD: Not a stake I can take. A whole number from 1 to {left}, if you please."
}

pub fn in_purse(count: Int) -> Text { "STEWARD: You have {so_many_sugars(count)} in your purse." }

pub const title_prompt =
  "(Suggest a title in dropped words, or give a blank line to leave it to her.)\n"

pub const no_words = "STEWARD: A title needs a word in it, I'm afraid."
pub const too_long = "STEWARD: That's too long for her, as she can only hold 4 words at once."

pub fn not_dropped(word: Str) -> Text {
  "STEWARD: Nobody dropped \"{word}\", and she has only the words that fell."
}

pub fn used_up(word: Str) -> Text {
  "STEWARD: She hasn't enough of \"{word}\" for both that title and her poem."
}

pub fn offer(left: Int) -> Text {
  "STEWARD: You are {30 - left} short of the fare home. Say again for another ride, or give me a "
    + "blank line to call it a day."
}

pub fn farewell(left: Int, rides: Int) -> Text {
  ending = if left == 0 {
    "so you must take the stairs. There are two hundred million of them, but the first few are no "
      + "effort at all."
  } else if left < 30 {
    "and you are calling it a day. Up here it is always day, so I shall put you down as lost "
      + "property. Somebody may claim you."
  } else {
    "and you have made the fare home! Do sit down before we land. Everything that you didn't say "
      + "up here will weigh a ton."
  }

  "STEWARD: {so_many_sugars(left)} after {rides} ride{if rides == 1 { "" } else { "s" }}, {ending}"
}

pub const answer_to_quit = "STEWARD: Mind the step. It is a long one.\n"

fn so_many_sugars(count: Int) -> Text {
  if count == 1 { "1 barley sugar" } else { "{count} barley sugars" }
}
