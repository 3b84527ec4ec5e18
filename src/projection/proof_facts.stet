// Facts about a Projection that only serve the proofs. None of them is a rule of the farmer's.
part of projection

// Whether it has the farm's paddocks and store, and names no other paddock.
spec fn Projection.matches_farm(self) -> Bool {
  @paddocks.size == @farm.paddocks.size
    and (every at, paddock in @paddocks { paddock.is_same_field(@farm.paddocks[at]) })
    and (if @herd_in is some(at) { at < @paddocks.size })
    and (every move in @moves {
      move.to < @paddocks.size and if move.from is some(from) { from < @paddocks.size }
    })
    and (every cut in @store.cuts { cut.paddock < @paddocks.size })
    and if @farm.silage is some(settings) {
      @store.settings == settings
    } else {
      @store.settings.starting == 0
    }
}

// Whether the store has today's date, and nothing has a later one.
spec fn Projection.is_up_to_date(self) -> Bool {
  @store.today == @today
    and (every paddock in @paddocks { not rest_began_after(paddock, @today) })
    and every move in @moves { time.days_between(move.date, @today) >= 0 }
}

// Whether each paddock remembers the latest of the times that it was left or cut.
spec fn Projection.remembers_rests(self) -> Bool {
  require @matches_farm()

  (every cut in @store.cuts { rest_began_since(@paddocks[cut.paddock], cut.date) })
    and (every move in @moves {
      if move.from is some(from) { rest_began_since(@paddocks[from], move.date) }
    })
    and (every move in @moves {
      @herd_in == move.to or rest_began_since(@paddocks[move.to], move.date)
    })
    and every at, paddock in @paddocks {
      if @farm.paddocks[at].rest_began is some(began) { rest_began_since(paddock, began) }
    }
}

spec fn rest_began_since(paddock: Paddock, date: Date) -> Bool {
  paddock.rest_began is some(began) and time.days_between(date, began) >= 0
}

// Whether the diary runs without a gap from the farm to the projection as it stands.
spec fn Projection.matches_diary(self) -> Bool {
  (every at, day in @days {
    day.follows(
      @farm,
      diary.paddocks_after(@farm, @days[..at]),
      diary.herd_after(@farm, @days[..at]),
    )
      and day.arrived == diary.arrival_after(@first_day, @days[..at])
      and day.store.settings == @store.settings
      and day.store.cuts == @days[..at].flat_map(earlier => earlier.cuts)
      and day.store.meals == @days[..at].flat_map(earlier => earlier.meals)
  })
    and @paddocks == diary.paddocks_after(@farm, @days)
    and @herd_in == diary.herd_after(@farm, @days)
    and @arrived() == diary.arrival_after(@first_day, @days)
    and @moves == @days.flat_map(day => day.moves)
    and @store.cuts == @days.flat_map(day => day.cuts)
    and @store.meals == @days.flat_map(day => day.meals)
    and @shortfalls == @days.flat_map(day => day.shortfalls)
}

// The day so far, before any cutting, given how the projection stood this morning.
spec fn Projection.day_since(self, morning: Projection) -> Day {
  Day {
    date: @today,
    morning: morning.paddocks,
    evening: @paddocks,
    night: @paddocks,
    woke_in: morning.herd_in,
    arrived: morning.arrived(),
    store: morning.store,
    moves: @moves[min(morning.moves.size, @moves.size)..],
    meals: @store.meals[min(morning.store.meals.size, @store.meals.size)..],
    shortfalls: @shortfalls[min(morning.shortfalls.size, @shortfalls.size)..],
    cuts: [],
  }
}

// Whether the herd has kept the day's rules since this morning, and its grazing has left it this
// hungry. This holds each time that it finishes in a paddock.
spec fn Projection.has_grazed_since(self, morning: Projection, hunger: Int) -> Bool {
  day = @day_since(morning)
  @farm == morning.farm
    and @today == morning.today
    and @moves == morning.moves + day.moves
    and @herd_in == day.slept_in()
    and total_eaten(@paddocks) + hunger == total_eaten(morning.paddocks) + @farm.daily_need
    and (hunger == 0 or @has_run_out())
    and day.grazes_by_the_rules(@farm)
    and @has_nothing_to_return_to(morning)
}

// Whether each paddock that the herd has left since this morning is bare, or resting since the herd
// was moved on. Those that it hasn't been in are as they were.
spec fn Projection.has_nothing_to_return_to(self, morning: Projection) -> Bool {
  @paddocks.size == morning.paddocks.size and every at, paddock in @paddocks {
    if diary.has_been_in(morning.herd_in, @day_since(morning).moves, at) {
      @herd_in == at or paddock.grass <= paddock.residual or paddock.rest_began == @today
    } else {
      paddock == morning.paddocks[at]
    }
  }
}
