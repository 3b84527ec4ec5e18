// Facts about a Projection that only serve the proofs. None of them is a rule of the farmer's.
part of projection

// Whether it has the farm's paddocks and store, and names no other paddock.
spec fn Projection.matches_farm(self) -> Bool {
  @paddocks.size == @farm.paddocks.size
    and (every at, paddock in @paddocks { paddock.is_same_field(@farm.paddocks[at]) })
    and (if @herd_in is some(at) { at < @paddocks.size })
    and (every move in @moves {
      move.to < @paddocks.size and if move.from is some(from) { from < @paddocks.size }
    })
    and (every cut in @store.cuts { cut.paddock < @paddocks.size })
    and if @farm.silage is some(settings) {
      @store.settings == settings
    } else {
      @store.settings.starting == 0
    }
}

// Whether the store has today's date, and nothing has a later one.
spec fn Projection.is_up_to_date(self) -> Bool {
  @store.today == @today
    and (every paddock in @paddocks { not rest_began_after(paddock, @today) })
    and every move in @moves { time.days_between(move.date, @today) >= 0 }
}

// Whether each paddock remembers the latest of the times that it was left or cut.
spec fn Projection.remembers_rests(self) -> Bool {
  require @matches_farm()

  (every cut in @store.cuts { rest_began_since(@paddocks[cut.paddock], cut.date) })
    and (every move in @moves {
      if move.from is some(from) { rest_began_since(@paddocks[from], move.date) }
    })
    and (every move in @moves {
      @herd_in == move.to or rest_began_since(@paddocks[move.to], move.date)
    })
    and every at, paddock in @paddocks {
      if @farm.paddocks[at].rest_began is some(began) { rest_began_since(paddock, began) }
    }
}

spec fn rest_began_since(paddock: Paddock, date: Date) -> Bool {
  paddock.rest_began is some(began) and time.days_between(date, began) >= 0
}

// Whether the diary runs without a gap from the farm to the projection as it stands.
spec fn Projection.matches_diary(self) -> Bool {
  (every at, day in @days {
    day.follows(
      @farm,
      diary.paddocks_after(@farm, @days[..at]),
      diary.herd_after(@farm, @days[..at]),
    )
      and day.arrived == diary.arrival_after(@first_day, @days[..at])
      and day.store.settings == @store.settings
      and day.store.cuts == @days[..at].flat_map(earlier => earlier.cuts)
      and day.store.meals == @days[..at].flat_map(earlier => earlier.meals)
  })
    and @paddocks == diary.paddocks_after(@farm, @days)
    and @herd_in == diary.herd_after(@farm, @days)
    and @arrived() == diary.arrival_after(@first_day, @days)
    and @moves == @days.flat_map(day => day.moves)
    and @store.cuts == @days.flat_map(day => day.cuts)
    and @store.meals == @days.flat_map(day => day.meals)
    and @shortfalls == @days.flat_map(day => day.shortfalls)
}

// The day so far, before any cutting, given how the projection stood this morning.
spec fn Projection.day_since(self, morning: Projection) -> Day {
  Day {
    date: @today,
    morning: morning.paddocks,
    evening: @paddocks,
    night: @paddocks,
    woke_in: morning.herd_in,
    arrived: morning.arrived(),
    store: morning.store,
    moves: @moves[min(morning.moves.size, @moves.size)..],
    meals: @store.meals[min(morning.store.meals.size, @store.meals.size)..],
    shortfalls: @shortfalls[min(morning.shortfalls.size, @shortfalls.size)..],
    cuts: [],
  }
}
