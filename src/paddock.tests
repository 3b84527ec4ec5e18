import ./amounts { kilogram }

test "grazing stops at the residual" {
  var paddock = Paddock("Top", 2, cover: 1600, residual_cover: 1500)
  expect paddock.graze(150 * kilogram) == 150 * kilogram
  expect paddock.graze(150 * kilogram) == 50 * kilogram
  expect paddock.graze(150 * kilogram) == 0
  expect paddock.grass == 3000 * kilogram
}

test "a paddock that starts below its residual has to grow past it first" {
  var paddock = Paddock("Top", 2, cover: 1450, residual_cover: 1500)
  paddock.grow(30)
  expect paddock.graze(100 * kilogram) == 0
  expect paddock.grass == 2960 * kilogram

  paddock.grow(30)
  expect paddock.graze(100 * kilogram) == 20 * kilogram
}
