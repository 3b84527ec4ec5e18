// Decides where the herd and the mower go. A paddock is known by its position in the farm's list.
import time { Date }
import ./amounts { Figure, Mass, weigh }
import ./paddock { Paddock }

pub spec fn is_eligible(paddock: Paddock, today: Date, rest_days: Int) -> Bool {
  paddock.grass > paddock.residual
    and (paddock.rest_began is not some(left) or time.days_between(left, today) > rest_days)
}

fn on_offer(paddock: Paddock, today: Date, rest_days: Int) -> Mass {
  if paddock.is_rested(today, rest_days) { paddock.feed() } else { 0 }
}

// Returns the rested paddock with the most to eat, or none if no rested paddock has anything.
pub fn best_paddock(paddocks: [Paddock], today: Date, rest_days: Int) -> Size? {
  claim (result is none) == every paddock in paddocks { not is_eligible(paddock, today, rest_days) }
  claim if result is some(best) {
    best < paddocks.size and is_eligible(paddocks[best], today, rest_days)
  }

  // No eligible paddock has more above its residual, and a tie goes to the one that's listed first.
  claim if result is some(best) {
    every at, other in paddocks {
      if is_eligible(other, today, rest_days) {
        other.feed() < paddocks[best].feed()
          or (other.feed() == paddocks[best].feed() and best <= at)
      }
    }
  }

  best = try paddocks.find_max_by(paddock => on_offer(paddock, today, rest_days))
  if on_offer(paddocks[best], today, rest_days) > 0 { best } else { none }
}

// Whether the mower should cut this paddock, if the herd isn't in it. `cut_at` is in kg per
// hectare.
pub fn is_worth_cutting(paddock: Paddock, today: Date, rest_days: Int, cut_at: Figure) -> Bool {
  paddock.grass >= weigh(paddock.area_ha, cut_at) and on_offer(paddock, today, rest_days) > 0
}
