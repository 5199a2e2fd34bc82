import ./rules/helpers { forked_grid, legible }

const trades: List<Trade> = [:arcade, :burger, :coffee, :gelato]

test "the times run forward" {
  expect [0, 1, 2, 3, 13].map(time_of) == ["6:00", "6:25", "6:45", "7:00", "10:25"]
}

test "each kind of entry is told in full" {
  expect story(legible([0, 2], [], []), trades)
    == "Arcade and Coffee were running. Every fuse held."
  expect story(legible([0, 2], [1], [0, 2]), trades)
    == "Arcade and Coffee were running. Red blew, and both went dark."
  expect story(legible([0, 1, 3], [2], [1, 3]), trades)
    == "Arcade, Burger and Gelato were running. Blue blew, and Burger and Gelato went dark."
  expect story(legible([0, 1, 2, 3], [2, 0], [0, 1, 2, 3]), trades)
    == "Arcade, Burger, Coffee and Gelato were running. Blue and White blew, and they all went dark."
  expect story(Entry { running: [1, 2], report: :smudged }, trades)
    == "Burger and Coffee were running. Something went dark, but the rain has washed out the rest."
}

test "each kind of clash is explained with its own numbers" {
  told = [
    Clash.stayed_lit(1), :went_dark(2), :too_much(1, 8), :too_little(2, 4), :nothing_blows,
  ].map(clash => consequence(clash, forked_grid(), trades))
  expect told == [
    "Burger would have gone dark, but it stayed lit.",
    "Coffee would have stayed lit, but it went dark.",
    "Red would have carried at least 8 A, but its 6 A fuse held.",
    "Blue would have carried at most 4 A, too little to blow its 5 A fuse.",
    "every fuse would have held, but something went dark.",
  ]
}
