// Decides where the herd and the mower go. A paddock is known by its position in the farm's list.
import time { Date }
import ./amounts { Figure, Mass, weigh }
import ./paddock { Paddock }

pub spec fn is_eligible(paddock: Paddock, today: Date, rest_days: Int) -> Bool {
  paddock.grass > paddock.residual
    and (paddock.rest_began is not some(began) or time.days_between(began, today) > rest_days)
}

fn on_offer(paddock: Paddock, today: Date, rest_days: Int) -> Mass {
  if paddock.is_rested(today, rest_days) { paddock.spare_grass() } else { 0 }
}

// Returns the rested paddock with the most to eat, or none if no rested paddock has anything. It
// passes over the one that the herd is in, whose rest hasn't begun yet.
pub fn best_paddock(
  paddocks: [Paddock],
  today: Date,
  rest_days: Int,
  herd_in: Size? = none,
) -> Size? {
  claim (result is none)
    == every at, paddock in paddocks { herd_in == at or not is_eligible(paddock, today, rest_days) }

  claim if result is some(best) {
    best < paddocks.size and herd_in != best and is_eligible(paddocks[best], today, rest_days)
  }

  // No other that's eligible has more above its residual, and a tie goes to the one listed first.
  claim if result is some(best) {
    every at, other in paddocks {
      if herd_in != at and is_eligible(other, today, rest_days) {
        other.spare_grass() < paddocks[best].spare_grass()
          or (other.spare_grass() == paddocks[best].spare_grass() and best <= at)
      }
    }
  }

  var best: Size? = none, most: Mass = 0
  for at, paddock in paddocks {
    invariant if best is some(leader) {
      leader < at
        and herd_in != leader
        and most > 0
        and most == on_offer(paddocks[leader], today, rest_days)
    } else {
      most == 0
    }

    invariant every seen in 0..at {
      rival = on_offer(paddocks[seen], today, rest_days)
      herd_in == seen or rival < most or (rival == most and (best else 0) <= seen)
    }

    offer = on_offer(paddock, today, rest_days)
    if offer > most and herd_in != at {
      best = at
      most = offer
    }
  }

  best
}

// Whether the mower should cut this paddock, if the herd isn't in it. `cut_at` is in kg per
// hectare.
pub fn is_worth_cutting(paddock: Paddock, today: Date, rest_days: Int, cut_at: Figure) -> Bool {
  paddock.grass >= weigh(paddock.area_ha, cut_at) and on_offer(paddock, today, rest_days) > 0
}
