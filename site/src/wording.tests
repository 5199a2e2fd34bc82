import ./rules/helpers { legible }

const trades: List<Trade> = [:arcade, :burger, :coffee, :gelato]

test "the times run forward" {
  expect [0, 1, 2, 3, 13].map(time_of) == ["6:00", "6:25", "6:45", "7:00", "10:25"]
}

test "each kind of entry is told in full" {
  expect story(legible([0, 2], [], []), trades)
    == "Arcade and Coffee were running. Every fuse held."
  expect story(legible([0, 2], [1], [0, 2]), trades)
    == "Arcade and Coffee were running. Red blew, and both went dark."
  expect story(legible([0, 1, 3], [2], [1, 3]), trades)
    == "Arcade, Burger and Gelato were running. Blue blew, and Burger and Gelato went dark."
  expect story(legible([0, 1, 2, 3], [2, 0], [0, 1, 2, 3]), trades)
    == "Arcade, Burger, Coffee and Gelato were running. Blue and White blew, and they all went dark."
  expect story(Entry { running: [1, 2], report: :smudged }, trades)
    == "Burger and Coffee were running. Something went dark, but the rain has washed out the rest."
}
