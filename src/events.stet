// What a projection records of the herd. The silage store keeps its own cuts and meals.
import time { Date }
import ./amounts { Mass }

// `spare_grass` is what the new paddock had above its residual when the herd arrived.
pub data Move { date: Date, from: Size?, to: Size, spare_grass: Mass }
pub data Shortfall { date: Date, amount: Mass }

pub spec fn total_short(shortfalls: [Shortfall]) -> Int {
  shortfalls.sum(shortfall => shortfall.amount)
}
