// All of the steward's fixed speeches, in the order of a day. His call of the race is in
// commentary.stet.
import ./complaint { with_mark }
import ./english { listed }
import ./purse { Bet, Ending, fare_home }
import ./roster
import ./slip
import ./title

fn sugars(count: Int) -> Text { count.with_noun("barley sugar") }

pub fn invite_names() -> Text {
  "Who is travelling? Give me names, with commas, \"and\" or a line each, and then a blank line "
    + "to close the doors. A couple joined by \"&\" ride as one. Four to six is a good crush. Say "
    + "quit at any time to take the stairs."
}

pub fn refuse_name(refusal: roster.Refusal) -> Text {
  match refusal {
    :pronoun(name) => "I can't put \"{name}\" on the card. A name, if you please."
    :already_aboard(name) => "We already have {name} aboard."
  }
}

pub fn board_strangers(names: [Text]) -> Text {
  "We can't go up half empty. In you get: {listed(names)}."
}

pub fn invite_first_bet(left: Int) -> Text {
  "You have {sugars(left)}, and the fare home is {fare_home}. Who will end up with the fewest "
    + "words? A name or a number stakes one, and \"3 on\" or \"all on\" before it stakes more. A "
    + "blank line puts one on my tip."
}

pub fn refuse_bet(refusal: slip.Refusal, runners: Size, left: Int) -> Text {
  match refusal {
    :unknown_runner =>
      "Not a runner, I'm afraid. A name from the card, or a number from 1 to {runners}."
    :bad_stake if left == 0 => "Not a stake I can take. Your purse is empty."
    :bad_stake => "Not a stake I can take. A whole number from 1 to {left}, if you please."
  }
}

pub fn repeat_bet(bet: Bet, name: Str, left: Int) -> Text {
  stake = if bet.stake == 1 { "One barley sugar" } else { sugars(bet.stake) }
  "{with_mark("{stake} on {name}", ".")} That's at {bet.odds} to 1, and leaves you {left}."
}

pub fn introduce_bets() -> Text { "Weighed in, so far as anybody can be. Here are your bets." }

pub fn report_purse(left: Int) -> Text { "You have {sugars(left)} in your purse." }

pub fn refuse_title(refusal: title.Refusal) -> Text {
  match refusal {
    :no_words => "A title needs a word in it, I'm afraid."
    :too_long => "That's too long for her, as she can only hold {title.most_words} words at once."
    :not_dropped(word) => "Nobody dropped \"{word}\", and she has only the words that fell."
    :used_up(word) => "She hasn't enough of \"{word}\" for both that title and her poem."
  }
}

pub fn offer_ride(left: Int) -> Text {
  "You are {fare_home - left} short of the fare home. Say again for another ride, or give me a "
    + "blank line to call it a day."
}

pub fn farewell(ending: Ending, rides: Int, left: Int) -> Text {
  tally = "{sugars(left)} after {rides.with_noun("ride")}"
  match ending {
    :fare_home =>
      "{tally}, and you have made the fare home! Do sit down before we land. Everything that you "
        + "didn't say up here will weigh a ton."
    :stairs =>
      "{tally}, so you must take the stairs. There are two hundred million of them, but the first "
        + "few are no effort at all."
    :called_it_a_day =>
      "{tally}, and you are calling it a day. Up here it is always day, so I shall put you down as "
        + "lost property. Somebody may claim you."
  }
}

pub fn answer_quit() -> Text { "Mind the step. It is a long one." }
