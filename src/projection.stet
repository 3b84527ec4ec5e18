// Runs a farm forward from one date to another, and claims the rules that hold of the whole run.
// One day's steps are in projection/daily_steps.stet, and one day's rules are in diary.stet.
import time { Date }
import ./amounts { Mass }
import ./dates { is_between }
import ./diary { Day }
import ./events { Move, Shortfall, total_short }
import ./farm { Farm, RestDays }
import ./paddock { Paddock, total_cut, total_eaten }
import ./rotation
import ./seasons
import ./silage { Store, total_fed, total_received }

part projection/daily_steps, projection/proof_facts

// The farm as it stands today, and all that has happened since the first morning.
pub type Projection {
  pub readonly farm: Farm,
  pub readonly first_day: Date,
  pub readonly today: Date,
  pub readonly paddocks: List<Paddock>,
  pub readonly herd_in: Size?,
  pub readonly moves: List<Move>,
  pub readonly shortfalls: List<Shortfall>,
  pub readonly store: Store,
  pub readonly days: ProofOnly<List<Day>>,  // The diary.
}
  // These three only serve the proofs. The farmer's rules follow them.
  claim @matches_farm()
  claim @is_up_to_date()
  claim @remembers_rests()

  // **Rest.** However the herd gets there, it's never back in a paddock too soon after any move out
  // of it, or after the farmer's own last grazing.
  claim every later, back in @moves {
    every earlier in 0..later {
      if @moves[earlier].from == back.to { is_long_enough(@farm, @moves[earlier].date, back.date) }
    }
  }

  claim every move in @moves {
    @farm.paddocks[move.to].rest_began is not some(began) or is_long_enough(@farm, began, move.date)
  }

  // A cut begins a rest too, and the mower waits for a rest to end just as the herd does.
  claim every cut in @store.cuts {
    every move in @moves {
      (if move.to == cut.paddock and time.days_between(cut.date, move.date) >= 0 {
        is_long_enough(@farm, cut.date, move.date)
      })
        and if move.from == cut.paddock and time.days_between(move.date, cut.date) >= 0 {
          is_long_enough(@farm, move.date, cut.date)
        }
    }
  }

  claim every later, cut in @store.cuts {
    every earlier in 0..later {
      if @store.cuts[earlier].paddock == cut.paddock {
        is_long_enough(@farm, @store.cuts[earlier].date, cut.date)
      }
    }
  }

  claim every cut in @store.cuts {
    @farm.paddocks[cut.paddock].rest_began is not some(began)
      or is_long_enough(@farm, began, cut.date)
  }

  // The moves are the herd's whole route, in order: each starts where the one before it ended.
  claim every at, move in @moves { move.from == position_after(@farm, @moves[..at]) }
  claim @herd_in == position_after(@farm, @moves)

  // The herd and the mower are never in one paddock on the same day.
  claim every cut in @store.cuts {
    @herd_in != cut.paddock or time.days_between(cut.date, @today) > 0
  }

spec fn is_long_enough(farm: Farm, began: Date, returned: Date) -> Bool {
  time.days_between(began, returned) - 1 >= seasons.on(farm.rest, returned).value
}

spec fn position_after(farm: Farm, moves: [Move]) -> Size? {
  if moves.last() is some(move) { move.to } else { farm.herd_in }
}

fn rest_began_after(paddock: Paddock, date: Date) -> Bool {
  paddock.rest_began is some(began) and time.days_between(date, began) > 0
}

// What a hectare grows on these dates, in a Figure's units.
spec fn total_growth(farm: Farm, dates: [Date]) -> Int {
  dates.sum(date => seasons.on(farm.growth, date).value.units)
}

// Projects the days from `first` to `last`, including both.
pub fn project(take farm: Farm, first: Date, last: Date) -> Projection {
  proved require first <= last
  proved require not farm.paddocks.any(paddock => rest_began_after(paddock, first))
  claim result.farm == old farm and result.first_day == first and result.today == last
  claim terminates

  // Over the whole projection, all that the herd needs is grazed, fed or reported as short.
  claim total_eaten(result.paddocks)
      - total_eaten(result.farm.paddocks)
      + total_fed(result.store.meals)
      + total_short(result.shortfalls)
    == result.farm.daily_need * (time.days_between(first, last) + 1)

  // Each paddock gets each day's growth exactly once.
  claim every at, paddock in result.paddocks {
    paddock.grown
      == result.farm.paddocks[at].grown
        + paddock.area_ha.units * total_growth(result.farm, first.through(last))
  }

  // Each shortfall is part or all of one day's need, and has a date of its own within the span.
  claim every shortfall in result.shortfalls {
    0 < shortfall.amount <= result.farm.daily_need and is_between(first, shortfall.date, last)
  }

  claim every later, shortfall in result.shortfalls {
    every earlier in 0..later {
      time.days_between(result.shortfalls[earlier].date, shortfall.date) > 0
    }
  }

  claim silage.are_in_order(result.store.meals)

  // All that's cut from the paddocks reaches the store, and nothing else does.
  claim total_cut(result.paddocks) - total_cut(result.farm.paddocks)
    == total_received(result.store.cuts)

  // The report of a farm with no silage has nothing to leave out.
  claim if result.farm.silage is none {
    result.store.cuts.is_empty() and result.store.meals.is_empty()
  }

  // The diary has each date once, in order, and every day in it keeps the rules.
  claim result.matches_diary()
  claim result.days.size == time.days_between(first, last) + 1
  claim every at, day in result.days { time.days_between(first, day.date) == at }
  claim every day in result.days { day.keeps_the_rules(result.farm) }

  var projection = Projection {
    paddocks: farm.paddocks,
    herd_in: farm.herd_in,
    store: farm.opening_store(first),
    farm,
    first_day: first,
    today: first,
    moves: [],
    shortfalls: [],
    days: proof_only([]),
  }

  for days_done, date in first.through(last) {
    invariant total_eaten(projection.paddocks)
        - total_eaten(projection.farm.paddocks)
        + total_fed(projection.store.meals)
        + total_short(projection.shortfalls)
      == projection.farm.daily_need * days_done

    invariant time.days_between(first, projection.today) == max(days_done - 1, 0)
    invariant every at, paddock in projection.paddocks {
      paddock.grown
        == projection.farm.paddocks[at].grown
          + paddock.area_ha.units * total_growth(projection.farm, first.through(last)[..days_done])
    }

    invariant every shortfall in projection.shortfalls {
      0 < shortfall.amount <= projection.farm.daily_need
        and 0 <= time.days_between(first, shortfall.date) < days_done
    }

    invariant every meal in projection.store.meals {
      time.days_between(first, meal.date) < days_done
    }

    invariant if projection.farm.silage is none {
      projection.store.cuts.is_empty() and projection.store.meals.is_empty()
    }

    invariant projection.days.size == days_done

    projection.run_day(date)
  }

  projection
}
