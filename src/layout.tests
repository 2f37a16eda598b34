import ./typing { right }

test "the customer gives an order, and then says how each occasion went" {
  expect screen_after("").contains("Priya: Make me tidy next week and splendid in a month.")
  expect screen_after(right.repeat(7)).contains("Oh no! I asked for hair off the collar.")
  expect screen_after(right.repeat(30)).contains("I look splendid!")
  expect not screen_after(right).contains("Priya")
}

test "the timeline shows today and the occasions" {
  expect screen_after("").contains("In the chair ●──────────────◆──")
  expect screen_after(right.repeat(8)).contains("Day 8        ━━━━━━━━━━━━━━━◆━●──")
}
