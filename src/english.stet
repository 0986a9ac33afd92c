// Writes lists and places in English.

pub fn listed(names: [Text]) -> Text {
  require names.size > 0

  last = names[names.size - 1]
  if names.size == 1 { last } else { "{names[..names.size - 1].join(", ")} and {last}" }
}

pub fn ordinal(place: Int) -> Text {
  suffix = match place % 10 {
    _ if place % 100 is 11..=13 => "th"
    1 => "st"
    2 => "nd"
    3 => "rd"
    else => "th"
  }

  "{place}{suffix}"
}

expect listed(["Ann", "Bo", "Cy"]) == "Ann, Bo and Cy"

test ordinal {
  1   => "1st"
  3   => "3rd"
  12  => "12th"
  22  => "22nd"
  111 => "111th"
}
