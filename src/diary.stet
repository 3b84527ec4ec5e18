// The rules for each day of a projection. A projection keeps a diary of its days for the prover
// alone, so that `project` can claim these rules of every day, and not only of the last.
import time { Date }
import ./events { Move, Shortfall, total_short }
import ./farm { Farm }
import ./paddock { Paddock, total_eaten }
import ./rotation
import ./seasons
import ./silage { Cut, Meal, Store, total_fed }

pub spec data Day {
  date: Date,
  morning: List<Paddock>,  // After the day's growth, and before the herd eats.
  evening: List<Paddock>,  // After it has eaten, and before any cutting.
  night: List<Paddock>,
  woke_in: Size?,
  arrived: Date,  // The herd's first day in the paddock that it woke in.
  store: Store,   // As it was in the morning.
  moves: List<Move>,
  meals: List<Meal>,
  shortfalls: List<Shortfall>,
  cuts: List<Cut>,
}

// Where the day's moves leave the herd.
pub spec fn Day.slept_in(self) -> Size? {
  if @moves.last() is some(move) { move.to } else { @woke_in }
}

// Whether a herd that woke in one paddock and then made these moves has been in this one.
pub spec fn has_been_in(woke_in: Size?, moves: [Move], paddock: Int) -> Bool {
  (woke_in is some(at) and at == paddock) or any move in moves { move.to == paddock }
}

// **Growth.** The day starts with the herd where it was, and with the paddocks as they were but for
// one day's growth.
pub spec fn Day.follows(self, farm: Farm, paddocks: [Paddock], herd_in: Size?) -> Bool {
  @woke_in == herd_in and @store.today == @date and has_grown(farm, @date, paddocks, @morning)
}

spec fn has_grown(farm: Farm, date: Date, before: [Paddock], after: [Paddock]) -> Bool {
  after.size == before.size and every at, paddock in after {
    paddock.grown
        == before[at].grown + paddock.area_ha.units * seasons.on(farm.growth, date).value.units
      and paddock.eaten == before[at].eaten
      and paddock.cut == before[at].cut
      and paddock.rest_began == before[at].rest_began
      and paddock.is_same_field(before[at])
  }
}

pub spec fn Day.keeps_the_rules(self, farm: Farm) -> Bool {
  @feeds_the_herd(farm) and is_mown(farm, @date, @slept_in(), @evening, @night, @cuts)
}

pub spec fn Day.feeds_the_herd(self, farm: Farm) -> Bool {
  @grazes_by_the_rules(farm)
    and @hides_nothing(farm)
    and @has_no_false_alarm(farm)
    and @has_true_meals()
    and @has_no_needless_meal(farm)
}

pub spec fn Day.grazes_by_the_rules(self, farm: Farm) -> Bool {
  @has_no_trespass()
    and @has_no_false_rest()
    and @has_true_moves()
    and @has_best_moves(farm)
    and @has_no_needless_move(farm)
    and @has_no_starving_move(farm)
    and @has_no_overstay(farm)
}

// **No trespass.** From morning to evening, grass is only eaten, and only where the herd has been.
pub spec fn Day.has_no_trespass(self) -> Bool {
  @evening.size == @morning.size and every at, paddock in @evening {
    paddock.is_same_field(@morning[at])
      and paddock.grown == @morning[at].grown
      and paddock.cut == @morning[at].cut
      and paddock.eaten >= @morning[at].eaten
      and (paddock.eaten == @morning[at].eaten or has_been_in(@woke_in, @moves, at))
  }
}

// **Nothing hidden.** Whatever the herd doesn't get is one shortfall, with the day's date.
spec fn Day.hides_nothing(self, farm: Farm) -> Bool {
  total_eaten(@evening) - total_eaten(@morning) + total_fed(@meals) + total_short(@shortfalls)
      == farm.daily_need
    and @shortfalls.size <= 1
    and every shortfall in @shortfalls {
      shortfall.date == @date and 0 < shortfall.amount <= farm.daily_need
    }
}

// Whether the evening finds no grass that the herd may eat.
spec fn Day.is_out_of_grass(self, farm: Farm) -> Bool {
  every at, paddock in @evening {
    not rotation.is_eligible(paddock, @date, seasons.on(farm.rest, @date).value)
      and (@slept_in() is not some(here) or here != at or paddock.grass <= paddock.residual)
  }
}

// **No false alarm.** The herd only goes short when there's no grass that it may eat, and it's had
// all the silage that's ready.
spec fn Day.has_no_false_alarm(self, farm: Farm) -> Bool {
  @shortfalls.is_empty() or (@is_out_of_grass(farm) and total_fed(@meals) == @store.available())
}

// **Not early, and not twice.** A meal comes out of what's ready that day, less all earlier meals.
spec fn Day.has_true_meals(self) -> Bool {
  @meals.size <= 1
    and every meal in @meals { meal.date == @date and 0 < meal.amount <= @store.available() }
}

// **Grass first.** Silage is only fed when there's no grass that the herd may eat.
spec fn Day.has_no_needless_meal(self, farm: Farm) -> Bool {
  @meals.is_empty() or @is_out_of_grass(farm)
}

// **No false rest.** Until the evening, a rest begins just when the herd leaves, so a paddock is
// never closed to a hungry herd for any reason but that or a cut.
pub spec fn Day.has_no_false_rest(self) -> Bool {
  @evening.size == @morning.size and every at, paddock in @evening {
    if any move in @moves { move.from is some(from) and from == at } {
      paddock.rest_began == @date
    } else {
      paddock.rest_began == @morning[at].rest_began
    }
  }
}

// **Kg to eat.** A move's spare grass is all that its paddock had above the residual when the herd
// arrived. That's what it had in the morning, since the herd hasn't been in it since then.
pub spec fn Day.has_true_moves(self) -> Bool {
  every at, move in @moves {
    move.date == @date
      and move.to < @morning.size
      and move.spare_grass == @morning[move.to].grass - @morning[move.to].residual
      and not has_been_in(@woke_in, @moves[..at], move.to)
  }
}

// **Best move.** Each move is to an eligible paddock. None that the herd hasn't been in today has
// more to eat, and a tie goes to the one that's listed first.
pub spec fn Day.has_best_moves(self, farm: Farm) -> Bool {
  rest_days = seasons.on(farm.rest, @date).value
  every at, move in @moves {
    every other, paddock in @morning {
      is_eligible = rotation.is_eligible(paddock, @date, rest_days)
      spare = paddock.grass - paddock.residual
      if other == move.to {
        is_eligible
      } else if is_eligible and not has_been_in(@woke_in, @moves[..at], other) {
        spare < move.spare_grass or (spare == move.spare_grass and move.to < other)
      }
    }
  }
}

// Whether the herd woke in a paddock where it has had its days. The day it arrived was day 1.
pub spec fn Day.has_had_its_days(self, farm: Farm) -> Bool {
  day_of_stay = time.days_between(@arrived, @date) + 1
  @woke_in is not none and farm.max_stay is some(days) and day_of_stay > days
}

// **No needless move.** The herd only leaves a paddock that's bare, or one where it has had its
// days. It eats where it arrives, unless it needs nothing and was moved on.
pub spec fn Day.has_no_needless_move(self, farm: Farm) -> Bool {
  @evening.size == @morning.size and every move in @moves {
    is_moved_on = move.from == @woke_in and @has_had_its_days(farm)
    (move.from is not some(from)
        or is_moved_on
        or (from < @evening.size and @evening[from].grass <= @evening[from].residual))
      and move.to < @evening.size
      and (@evening[move.to].eaten > @morning[move.to].eaten
        or (is_moved_on and farm.daily_need == 0))
  }
}

// **No starving move.** Whenever the herd leaves grass above the residual behind, the paddock that
// it goes to gives it all that it needs that day.
pub spec fn Day.has_no_starving_move(self, farm: Farm) -> Bool {
  @evening.size == @morning.size and every move in @moves {
    move.from is not some(from)
      or (from < @evening.size and @evening[from].grass <= @evening[from].residual)
      or (move.to < @evening.size
        and @evening[move.to].eaten - @morning[move.to].eaten == farm.daily_need)
  }
}

// **No overstay.** A herd that has had its days leaves before it eats, if any other paddock is
// eligible that morning, and has a whole day's need above its residual.
pub spec fn Day.has_no_overstay(self, farm: Farm) -> Bool {
  @woke_in is not some(here) or not @has_had_its_days(farm) or every at, paddock in @morning {
    if at != here
        and rotation.is_eligible(paddock, @date, seasons.on(farm.rest, @date).value)
        and paddock.grass - paddock.residual >= farm.daily_need {
      not @moves.is_empty()
        and here < @morning.size
        and here < @evening.size
        and @evening[here].eaten == @morning[here].eaten
    }
  }
}

// Whether the paddock has to be cut on this date, unless the herd is in it.
pub spec fn is_due(farm: Farm, date: Date, paddock: Paddock) -> Bool {
  farm.cutting is some(cutting)
    and seasons.on(cutting, date).value is some(cut_at)
    and paddock.grass >= paddock.area_ha.units * cut_at.units
    and rotation.is_eligible(paddock, date, seasons.on(farm.rest, date).value)
}

// Whether the paddock has been cut to its residual and begun a rest, and is otherwise as it was.
pub spec fn is_cut(date: Date, before: Paddock, after: Paddock) -> Bool {
  after.grass == after.residual
    and after.rest_began == date
    and after.grown == before.grown
    and after.eaten == before.eaten
    and after.is_same_field(before)
}

// **Cutting.** Just the paddocks that are due are cut. Each has one cut, in the order that they're
// listed, of all that it had above its residual.
pub spec fn is_mown(
  farm: Farm,
  date: Date,
  herd_in: Size?,
  before: [Paddock],
  after: [Paddock],
  cuts: [Cut],
) -> Bool {
  after.size == before.size
    and (every at, paddock in before {
      if herd_in != at and is_due(farm, date, paddock) {
        is_cut(date, paddock, after[at]) and any cut in cuts { cut.paddock == at }
      } else {
        after[at] == paddock
      }
    })
    and every later, cut in cuts {
      cut.date == date
        and cut.paddock < before.size
        and herd_in != cut.paddock
        and is_due(farm, date, before[cut.paddock])
        and cut.amount == before[cut.paddock].grass - before[cut.paddock].residual
        and every earlier in 0..later { cuts[earlier].paddock < cut.paddock }
    }
}

// The paddocks after these days, which are the first of a projection.
pub spec fn paddocks_after(farm: Farm, days: [Day]) -> [Paddock] {
  if days.last() is some(day) { day.night } else { farm.paddocks }
}

pub spec fn herd_after(farm: Farm, days: [Day]) -> Size? {
  if days.last() is some(day) { day.slept_in() } else { farm.herd_in }
}

// The herd's first day in the paddock where these days leave it. Every move starts a new count.
pub spec fn arrival_after(first_day: Date, days: [Day]) -> Date {
  day = days.last() else return first_day
  if day.moves.is_empty() { day.arrived } else { day.date }
}
