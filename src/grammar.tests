import ./plot { Landing }

test "an exchange can open in at least two ways for each landing" {
  landing = each(Landing.all)
  expect openers.count(plot => plot.landing == landing) >= 2
}
