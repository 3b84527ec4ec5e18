import ./amounts { kilogram }
import ./helpers { march }

test "grazing stops at the residual" {
  var paddock = Paddock("Top", 2, cover: 1600, residual_cover: 1500)
  expect paddock.graze(150 * kilogram) == 150 * kilogram
  expect paddock.graze(150 * kilogram) == 50 * kilogram
  expect paddock.graze(150 * kilogram) == 0
  expect paddock.grass == 3000 * kilogram
}

test "a paddock that starts below its residual has to grow past it first" {
  var paddock = Paddock("Top", 2, cover: 1450, residual_cover: 1500)
  paddock.grow(30)
  expect paddock.graze(100 * kilogram) == 0
  expect paddock.grass == 2960 * kilogram

  paddock.grow(30)
  expect paddock.graze(100 * kilogram) == 20 * kilogram
}

test "a rest is counted in whole days without the herd" {
  var paddock = Paddock("Top", 2, cover: 1600, residual_cover: 1500)
  expect paddock.is_rested(march(1), 1000)

  paddock.start_rest(march(1))
  expect not paddock.is_rested(march(21), 20) and paddock.is_rested(march(22), 20)
  expect not paddock.is_rested(march(1), 0) and paddock.is_rested(march(2), 0)
}
