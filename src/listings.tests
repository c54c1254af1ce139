// Returns a line's words, without the spaces that line up its columns.
fn words_on_line(listing: Str, index: Size) -> Text {
  listing.lines()[index].words().list().join(" ")
}

test "an offer shows the firm's own terms and habits, and so does its lease" {
  game = Game(1, 20)
  firm = game.offers[2]
  expect (firm.trade, firm.floors, firm.rate, firm.patience) == (:insurer, 2, 10_000, 160s)
  expect firm.habits.arrival == Around { time: 8h + 30m, spread: 25m }
  expect firm.habits.lunch.time == 12h + 15m

  (terms, hours) = ("$10,000 2m40s", "08:05-08:55 60% near 12:15")
  expect words_on_line(offers(game), 2) == "2 Nakai Mutual 2 {terms} 80 20 {hours}"

  signed = game.after(:sign(1, 1)).after(:sign(2, 3))
  expect words_on_line(tenants(signed), 1) == "3-4 Nakai Mutual $433,200 {terms} 152 38 {hours}"
  expect words_on_line(tenants(signed), 2).starts_with("1 Crane Clinic $276,640 ")
  expect words_on_line(offers(signed), 1).starts_with("3 Jansen Telesales ")
}
