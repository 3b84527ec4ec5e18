// The numbers that a farmer supplies, and exact weights of grass. Nothing is a float, so the grass
// balances to the last digit however long a projection runs.

// The limit is far above any real farm. It's there so that no total can overflow a Mass.
pub const max_figure = 10_000_000

pub type Number = Decimal(4)

// An area, a cover, a height, a growth rate or an appetite.
pub type Figure = Number where 0 <= it <= max_figure

// A weight of dry matter. Its unit has eight decimal places of a kilogram, so that it can hold the
// product of two Figures.
pub type Mass = i128 where it >= 0

pub const kilogram = 100_000_000

// Returns the weight of `quantity` hectares or animals, at so many kilograms each.
pub fn weigh(quantity: Figure, kg_each: Figure) -> Mass {
  claim result == quantity.units * kg_each.units

  i128(quantity.units) * kg_each.units
}

// A straight line from height to cover, in kg per hectare, as on a plate meter or a sward stick.
pub data Conversion { cover_per_cm: Figure, base_cover: Number }

// The cover at this height, with eight decimal places.
pub spec fn Conversion.exact_cover(self, height_cm: Figure) -> Int {
  @cover_per_cm.units * height_cm.units + @base_cover.units * 10_000
}

// Returns the cover at this height, or none if that's negative or above the limit.
pub fn Conversion.cover(self, height_cm: Figure) -> Figure? {
  claim (result is not none) == (0 <= @exact_cover(height_cm) <= max_figure * kilogram)

  // It's rounded up, so that rounding can't let the herd graze below a residual.
  claim if result is some(cover) { 0 <= cover.units * 10_000 - @exact_cover(height_cm) < 10_000 }

  exact = i128(@cover_per_cm.units) * height_cm.units + i128(@base_cover.units) * 10_000
  if exact < 0 or exact > max_figure * kilogram { return none }
  Number.units(Int(exact).ceil_div(10_000))
}

test "weights are exact" {
  expect weigh(2.5, 2400) == 6000 * kilogram
  expect weigh(0.0001, 0.0001) == 1
}

test "a height converts to a cover" {
  expect Conversion { cover_per_cm: 250, base_cover: 500 }.cover(4) == 1500
  expect Conversion { cover_per_cm: 0.0001, base_cover: 0 }.cover(0.1) == 0.0001
  expect Conversion { cover_per_cm: max_figure, base_cover: 0 }.cover(2) is none
}

test "the base may be negative, but the cover may not" {
  above_4_cm = Conversion { cover_per_cm: 250, base_cover: -1000 }
  expect above_4_cm.cover(4) == 0
  expect above_4_cm.cover(3.9) is none
}
