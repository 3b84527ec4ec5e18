import ./helpers { march }

test "the most to eat is the weight above the residual, and not the highest cover" {
  tall = Paddock("Tall", 1, cover: 3000, residual_cover: 1500)
  wide = Paddock("Wide", 4, cover: 2000, residual_cover: 1500)
  vast = Paddock("Vast", 50, cover: 2000, residual_cover: 1990)
  expect best_paddock([tall, wide, vast], march(1), 20) == 1
}

test "a tie goes to the paddock that's listed first" {
  small = Paddock("Small", 1, cover: 2500, residual_cover: 1500)
  large = Paddock("Large", 2, cover: 2000, residual_cover: 1500)
  expect best_paddock([small, large], march(1), 20) == 0
  expect best_paddock([large, small], march(1), 20) == 0
}

test "a paddock that's resting or bare is passed over" {
  resting = Paddock("Resting", 9, cover: 3000, residual_cover: 1500, last_grazed: march(1))
  bare = Paddock("Bare", 9, cover: 1500, residual_cover: 1500)
  expect best_paddock([resting, bare], march(21), 20) is none
  expect best_paddock([resting, bare], march(22), 20) == 0
  expect best_paddock([], march(22), 20) is none
}

test "the paddock that the herd is in is passed over, however much it has" {
  lush = Paddock("Lush", 1, cover: 3000, residual_cover: 1500)
  thin = Paddock("Thin", 1, cover: 1501, residual_cover: 1500)
  expect best_paddock([lush, thin], march(1), 20, herd_in: 0) == 1
  expect best_paddock([thin, lush, thin], march(1), 20, herd_in: 1) == 0
  expect best_paddock([lush], march(1), 20, herd_in: 0) is none
}
