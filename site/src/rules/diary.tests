import ./helpers { forked_grid, wiring_of }

fn sample_wiring() -> List<Plug> { wiring_of([(3, 2), (3, 3), (1, 4), (2, 1), (0, 5)]) }

test "only the running stalls behind a blown fuse go dark" {
  outcome = outcome_of(forked_grid(), sample_wiring(), [0, 1, 2, 3])
  expect outcome == Outcome { blown: [3], dark: [0, 1] }
  expect outcome_of(forked_grid(), sample_wiring(), [1, 2, 4])
    == Outcome { blown: [1], dark: [1, 2] }
}

test "a legible entry fits only if both its fuses and its dark stalls are right" {
  blown = each(1, 3)
  dark = each(1, 2)
  entry = Entry {
    running: [0, 1, 2],
    report: :legible(Outcome { blown: [blown], dark: [0, dark] }),
  }

  expect entry.fits(forked_grid(), sample_wiring()) == (blown == 3 and dark == 1)
}

test "a smudged entry fits if anything at all goes dark" {
  expect Entry { running: [0, 1], report: :smudged }.fits(forked_grid(), sample_wiring())
  expect not Entry { running: [0, 2], report: :smudged }.fits(forked_grid(), sample_wiring())
}

test "a margin counts the amps on either side of a limit" {
  margin_at = [2, 3, 4, 5, 6].map(load => {
    margin(forked_grid(), wiring_of([(2, 1), (2, grid.Amps(load))]), [0, 1])
  })

  expect margin_at == [2, 1, 0, 0, 1]
}
