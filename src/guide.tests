import ./session { Session }

test "the rules quote the figures that the claims and the other tests hold the game to" {
  expect rules().contains(
    each(
      "A floor has 20 bays.",
      "\n4% added for each floor",
      "transfer lobbies, which take 3 bays.",
      "A let floor keeps at least one bay",
      "local       1     12  3s + 1.5s a floor  $150,000 + $12,000 a floor  $25,000\n",
      "express     2     24  6s + 0.5s a floor  $400,000 + $24,000 a floor  $60,000\n",
      "a wait of S x (1 + 2L) / N.",
      "A change of cars counts as 20s.",
      "up to 2 floors, at 15s a floor up and 10s down",
      "if it's quicker than the street.",
      "A canteen with no way from the street serves nobody,",
      "over 10% slow   it grumbles and pays 90%,",
      "over 25% slow   it pays 50% and leaves",
      "Floor 5 costs $500,000, and each floor $20,000 more than the last. Upkeep is $60,000 a floor.",
      "A lobby costs $250,000. Signing costs $60,000 a floor, and evicting $120,000.",
      "Moving a tenant\ncosts $100,000 for each floor that it rents, even one that it keeps.",
      "sells for 5 years of the profit",
    )
  )
}

test "help and rules" {
  var session = Session(1, 20)
  help = session.respond("help")
  expect help.contains("serve SHAFTS FLOORS  choose where cars stop")
  expect help.contains("route FROM TO        see the quickest way")
  expect help.contains("move FROM TO         move the tenant on a floor")
  expect session.respond("rules") == rules().trim_end()
}
