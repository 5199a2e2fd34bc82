import ./helpers { legible, small_puzzle }

test "with everything on, the far fuse blows and saves the last stall" {
  expect try_out(small_puzzle(), [0, 1, 2, 3]) == legible([0, 1, 2, 3], [1], [0, 1, 2])
}

test "no three of the small fair's stalls can run at once" {
  running = brightest(small_puzzle())
  expect running.size == 2 and try_out(small_puzzle(), running) == legible(running, [], [])
}
