// Runs a farm forward a day at a time. A paddock is known by its position in the farm's list.
import time { Date }
import ./amounts { Mass }
import ./dates { is_between }
import ./diary { Day }
import ./events { Move, Shortfall, total_short }
import ./farm { Farm, RestDays }
import ./paddock { Paddock, total_cut, total_eaten }
import ./rotation
import ./seasons
import ./silage { Store, total_fed, total_received }

part projection/proof_facts

pub type Projection {
  pub readonly farm: Farm,
  pub readonly first_day: Date,
  pub readonly today: Date,
  pub readonly paddocks: List<Paddock>,
  pub readonly herd_in: Size?,
  pub readonly moves: List<Move>,
  pub readonly shortfalls: List<Shortfall>,
  pub readonly store: Store,
  pub readonly days: ProofOnly<List<Day>>,
}
  // These three only serve the proofs. The farmer's rules follow them.
  claim @matches_farm()
  claim @is_up_to_date()
  claim @remembers_rests()

  // **Rest.** However the herd gets there, it's never back in a paddock too soon after any move out
  // of it, or after the farmer's own last grazing.
  claim every later, back in @moves {
    every earlier in 0..later {
      if @moves[earlier].from == back.to { is_long_enough(@farm, @moves[earlier].date, back.date) }
    }
  }

  claim every move in @moves {
    @farm.paddocks[move.to].rest_began is not some(began) or is_long_enough(@farm, began, move.date)
  }

  // A cut begins a rest too, and the mower waits for a rest to end just as the herd does.
  claim every cut in @store.cuts {
    every move in @moves {
      (if move.to == cut.paddock and time.days_between(cut.date, move.date) >= 0 {
        is_long_enough(@farm, cut.date, move.date)
      })
        and if move.from == cut.paddock and time.days_between(move.date, cut.date) >= 0 {
          is_long_enough(@farm, move.date, cut.date)
        }
    }
  }

  claim every later, cut in @store.cuts {
    every earlier in 0..later {
      if @store.cuts[earlier].paddock == cut.paddock {
        is_long_enough(@farm, @store.cuts[earlier].date, cut.date)
      }
    }
  }

  claim every cut in @store.cuts {
    @farm.paddocks[cut.paddock].rest_began is not some(began)
      or is_long_enough(@farm, began, cut.date)
  }

  // The moves are the herd's whole route, in order: each starts where the one before it ended.
  claim every at, move in @moves { move.from == position_after(@farm, @moves[..at]) }
  claim @herd_in == position_after(@farm, @moves)

  // The herd and the mower are never in one paddock on the same day.
  claim every cut in @store.cuts {
    @herd_in != cut.paddock or time.days_between(cut.date, @today) > 0
  }

spec fn is_long_enough(farm: Farm, began: Date, returned: Date) -> Bool {
  time.days_between(began, returned) - 1 >= seasons.on(farm.rest, returned).value
}

spec fn position_after(farm: Farm, moves: [Move]) -> Size? {
  if moves.last() is some(move) { move.to } else { farm.herd_in }
}

fn rest_began_after(paddock: Paddock, date: Date) -> Bool {
  paddock.rest_began is some(began) and time.days_between(date, began) > 0
}

// What a hectare grows on these dates, in a Figure's units.
spec fn total_growth(farm: Farm, dates: [Date]) -> Int {
  dates.sum(date => seasons.on(farm.growth, date).value.units)
}

// Whether the herd is in no paddock, or in one that has nothing above its residual.
spec fn Projection.has_run_out(self) -> Bool {
  @herd_in is not some(at) or @paddocks[at].grass <= @paddocks[at].residual
}

fn Projection.rest_days(self) -> RestDays { seasons.on(@farm.rest, @today).value }

// The herd's first day in its paddock. If it hasn't moved, that's the projection's first day.
fn Projection.arrived(self) -> Date { @moves.last()?.date else @first_day }

// Whether the herd has had all its days in the paddock that it's in, not counting today.
fn Projection.is_stay_over(self) -> Bool {
  max_stay = @farm.max_stay else return false
  @herd_in is not none and time.days_between(@arrived(), @today) >= max_stay
}

fn Projection.next_paddock(self) -> Size? {
  rotation.best_paddock(@paddocks, @today, @rest_days(), @herd_in)
}

// Leaves one paddock, whose rest begins, for another.
fn Projection.move_herd(edit self, to: Size) {
  // **Best move.** The herd only moves once it has run out or had its days, and only to the best
  // paddock.
  proved require @has_run_out() or @is_stay_over()
  proved require @next_paddock() == to

  if @herd_in is some(from) { @paddocks[from].start_rest(@today) }
  @moves.push(Move { date: @today, from: @herd_in, to, spare_grass: @paddocks[to].spare_grass() })
  @herd_in = to
}

// Grazes the paddock that the herd is in, and returns how much it still wants.
fn Projection.graze(edit self, wanted: Mass) -> Mass {
  claim every at, paddock in @paddocks { @herd_in == at or paddock == (old @paddocks)[at] }

  at = @herd_in else return wanted
  wanted - @paddocks[at].graze(wanted)
}

// The herd moves on whenever it's hungry and its paddock is bare, so it may move several times.
// It only gets silage once there's nowhere began to go.
fn Projection.feed_herd(edit self) {
  claim @day_since(old self).feeds_the_herd(@farm)
  claim @moves == old @moves + @day_since(old self).moves
  claim @store.meals == old @store.meals + @day_since(old self).meals
  claim @shortfalls == old @shortfalls + @day_since(old self).shortfalls
  claim @herd_in == @day_since(old self).slept_in()
  claim @today == old @today and @farm == old @farm and @store.cuts == old @store.cuts
  claim terminates

  // If its stay is over but no other paddock can feed it today, it grazes on, and looks again
  // tomorrow.
  if @is_stay_over()
      and @next_paddock() is some(fresh)
      and @paddocks[fresh].spare_grass() >= @farm.daily_need {
    @move_herd(fresh)
  }

  var hunger = @graze(@farm.daily_need)
  while hunger > 0 {
    invariant total_eaten(@paddocks) + hunger == total_eaten(old @paddocks) + @farm.daily_need
    invariant hunger == 0 or @has_run_out()
    invariant @moves == old @moves + @day_since(old self).moves
    invariant @day_since(old self).has_no_trespass()
    invariant @day_since(old self).has_no_false_rest()
    invariant @day_since(old self).has_true_moves()
    invariant @day_since(old self).has_best_moves(@farm)
    invariant @day_since(old self).has_no_needless_move(@farm)
    invariant @day_since(old self).has_no_starving_move(@farm)
    invariant @day_since(old self).has_no_overstay(@farm)
    invariant @herd_in == @day_since(old self).slept_in()

    // Each paddock is either as it was this morning, or bare, or the one that the herd is in, or
    // resting since the herd was moved on.
    invariant every at, paddock in @paddocks {
      if diary.has_been_in(old @herd_in, @day_since(old self).moves, at) {
        @herd_in == at or paddock.grass <= paddock.residual or paddock.rest_began == @today
      } else {
        paddock == (old @paddocks)[at]
      }
    }

    decreases hunger

    next = @next_paddock() else break
    prove every at, paddock in old @paddocks {
      diary.has_been_in(old @herd_in, @day_since(old self).moves, at)
        or (@herd_in != at and @paddocks[at] == paddock)
    }

    @move_herd(next)
    hunger = @graze(hunger)
  }

  hunger -= @store.feed(hunger)
  if hunger > 0 { @shortfalls.push(Shortfall { date: @today, amount: hunger }) }
}

fn Projection.cut_surplus(edit self) {
  claim @store.cuts == old @store.cuts + @store.cuts[(old @store.cuts).size..]
  claim diary.is_mown(
    @farm,
    @today,
    @herd_in,
    old @paddocks,
    @paddocks,
    @store.cuts[(old @store.cuts).size..],
  )
  claim total_eaten(@paddocks) == total_eaten(old @paddocks)
  claim total_cut(@paddocks) - total_cut(old @paddocks)
    == total_received(@store.cuts) - total_received(old @store.cuts)
  claim @today == old @today and @farm == old @farm and @herd_in == old @herd_in
  claim @moves == old @moves and @shortfalls == old @shortfalls and @store.meals == old @store.meals

  cutting = @farm.cutting else return
  cut_at = seasons.on(cutting, @today).value else return
  rest_days = @rest_days()
  for at in 0..@paddocks.size {
    invariant @store.cuts == old @store.cuts + @store.cuts[(old @store.cuts).size..]
    invariant @paddocks.size == (old @paddocks).size
    invariant every later in at..@paddocks.size { @paddocks[later] == (old @paddocks)[later] }
    invariant diary.is_mown(
      @farm,
      @today,
      @herd_in,
      (old @paddocks)[..at],
      @paddocks[..at],
      @store.cuts[(old @store.cuts).size..],
    )

    if @herd_in != at and rotation.is_worth_cutting(@paddocks[at], @today, rest_days, cut_at) {
      @store.add_cut(at, @paddocks[at].mow(@today))
    }
  }
}

fn Projection.start_day(edit self, date: Date) {
  proved require time.days_between(@today, date) >= 0

  // **Growth.** Every paddock grows by its area times the day's rate.
  claim every at, paddock in @paddocks {
    paddock.grown
      == (old @paddocks)[at].grown
        + paddock.area_ha.units * seasons.on(@farm.growth, date).value.units
  }

  claim total_eaten(@paddocks) == total_eaten(old @paddocks)
  claim @today == date and @farm == old @farm and @shortfalls == old @shortfalls

  @today = date
  @store.start_day(date)
  rate = seasons.on(@farm.growth, date).value
  for edit paddock in @paddocks { paddock.grow(rate) }
}

fn Projection.run_day(edit self, date: Date) {
  proved require time.days_between(@today, date) >= 0
  proved require @matches_diary()
  claim @matches_diary()
  claim total_cut(@paddocks) - total_cut(old @paddocks)
    == total_received(@store.cuts) - total_received(old @store.cuts)
  claim @days.last() is some(day)
    and @days == old @days + [day]
    and day.date == date
    and day.keeps_the_rules(@farm)
    and @store.meals == old @store.meals + day.meals
    and @shortfalls == old @shortfalls + day.shortfalls

  @start_day(date)
  spec morning = self
  @feed_herd()
  spec fed = @day_since(morning)
  @cut_surplus()
  spec cuts = @store.cuts[morning.store.cuts.size..]
  @days = proof_only(@days + [Day { ..fed, night: @paddocks, cuts }])
}

// Projects the days from `first` to `last`, including both.
pub fn project(take farm: Farm, first: Date, last: Date) -> Projection {
  proved require first <= last
  proved require not farm.paddocks.any(paddock => rest_began_after(paddock, first))
  claim result.farm == old farm and result.first_day == first and result.today == last
  claim terminates

  // Over the whole projection, all that the herd needs is grazed, fed or reported as short.
  claim total_eaten(result.paddocks)
      - total_eaten(result.farm.paddocks)
      + total_fed(result.store.meals)
      + total_short(result.shortfalls)
    == result.farm.daily_need * (time.days_between(first, last) + 1)

  // Each paddock gets each day's growth exactly once.
  claim every at, paddock in result.paddocks {
    paddock.grown
      == result.farm.paddocks[at].grown
        + paddock.area_ha.units * total_growth(result.farm, first.through(last))
  }

  // Each shortfall is part or all of one day's need, and has a date of its own within the span.
  claim every shortfall in result.shortfalls {
    0 < shortfall.amount <= result.farm.daily_need and is_between(first, shortfall.date, last)
  }

  claim every later, shortfall in result.shortfalls {
    every earlier in 0..later {
      time.days_between(result.shortfalls[earlier].date, shortfall.date) > 0
    }
  }

  claim silage.are_in_order(result.store.meals)

  // All that's cut from the paddocks reaches the store, and nothing else does.
  claim total_cut(result.paddocks) - total_cut(result.farm.paddocks)
    == total_received(result.store.cuts)

  // The report of a farm with no silage has nothing to leave out.
  claim if result.farm.silage is none {
    result.store.cuts.is_empty() and result.store.meals.is_empty()
  }

  // The diary has each date once, in order, and every day in it keeps the rules.
  claim result.matches_diary()
  claim result.days.size == time.days_between(first, last) + 1
  claim every at, day in result.days { time.days_between(first, day.date) == at }
  claim every day in result.days { day.keeps_the_rules(result.farm) }

  var projection = Projection {
    paddocks: farm.paddocks,
    herd_in: farm.herd_in,
    store: farm.opening_store(first),
    farm,
    first_day: first,
    today: first,
    moves: [],
    shortfalls: [],
    days: proof_only([]),
  }

  for days_done, date in first.through(last) {
    invariant total_eaten(projection.paddocks)
        - total_eaten(projection.farm.paddocks)
        + total_fed(projection.store.meals)
        + total_short(projection.shortfalls)
      == projection.farm.daily_need * days_done

    invariant time.days_between(first, projection.today) == max(days_done - 1, 0)
    invariant every at, paddock in projection.paddocks {
      paddock.grown
        == projection.farm.paddocks[at].grown
          + paddock.area_ha.units * total_growth(projection.farm, first.through(last)[..days_done])
    }

    invariant every shortfall in projection.shortfalls {
      0 < shortfall.amount <= projection.farm.daily_need
        and 0 <= time.days_between(first, shortfall.date) < days_done
    }

    invariant every meal in projection.store.meals {
      time.days_between(first, meal.date) < days_done
    }

    invariant if projection.farm.silage is none {
      projection.store.cuts.is_empty() and projection.store.meals.is_empty()
    }

    invariant projection.days.size == days_done

    projection.run_day(date)
  }

  projection
}
