// One day of a projection: the grass grows, the herd is fed, and any surplus is cut.
part of projection

fn Projection.run_day(edit self, date: Date) {
  proved require time.days_between(@today, date) >= 0
  proved require @matches_diary()
  claim @matches_diary()
  claim total_cut(@paddocks) - total_cut(old @paddocks)
    == total_received(@store.cuts) - total_received(old @store.cuts)
  claim @days.last() is some(day)
    and @days == old @days + [day]
    and day.date == date
    and day.keeps_the_rules(@farm)
    and @store.meals == old @store.meals + day.meals
    and @shortfalls == old @shortfalls + day.shortfalls

  @start_day(date)
  spec morning = self
  @feed_herd()
  spec fed = @day_since(morning)
  @cut_surplus()
  spec cuts = @store.cuts[morning.store.cuts.size..]
  @days = proof_only(@days + [Day { ..fed, night: @paddocks, cuts }])
}

fn Projection.start_day(edit self, date: Date) {
  proved require time.days_between(@today, date) >= 0

  // **Growth.** Every paddock grows by its area times the day's rate.
  claim every at, paddock in @paddocks {
    paddock.grown
      == (old @paddocks)[at].grown
        + paddock.area_ha.units * seasons.on(@farm.growth, date).value.units
  }

  claim total_eaten(@paddocks) == total_eaten(old @paddocks)
  claim @today == date and @farm == old @farm and @shortfalls == old @shortfalls

  @today = date
  @store.start_day(date)
  rate = seasons.on(@farm.growth, date).value
  for edit paddock in @paddocks { paddock.grow(rate) }
}

// The herd moves on whenever it's hungry and its paddock is bare, so it may move several times.
// It only gets silage once there's nowhere began to go.
fn Projection.feed_herd(edit self) {
  claim @day_since(old self).feeds_the_herd(@farm)
  claim @moves == old @moves + @day_since(old self).moves
  claim @store.meals == old @store.meals + @day_since(old self).meals
  claim @shortfalls == old @shortfalls + @day_since(old self).shortfalls
  claim @herd_in == @day_since(old self).slept_in()
  claim @today == old @today and @farm == old @farm and @store.cuts == old @store.cuts
  claim terminates

  // If its stay is over but no other paddock can feed it today, it grazes on, and looks again
  // tomorrow.
  if @is_stay_over()
      and @next_paddock() is some(fresh)
      and @paddocks[fresh].spare_grass() >= @farm.daily_need {
    @move_herd(fresh)
  }

  var hunger = @graze(@farm.daily_need)
  while hunger > 0 {
    invariant total_eaten(@paddocks) + hunger == total_eaten(old @paddocks) + @farm.daily_need
    invariant hunger == 0 or @has_run_out()
    invariant @moves == old @moves + @day_since(old self).moves
    invariant @day_since(old self).has_no_trespass()
    invariant @day_since(old self).has_no_false_rest()
    invariant @day_since(old self).has_true_moves()
    invariant @day_since(old self).has_best_moves(@farm)
    invariant @day_since(old self).has_no_needless_move(@farm)
    invariant @day_since(old self).has_no_starving_move(@farm)
    invariant @day_since(old self).has_no_overstay(@farm)
    invariant @herd_in == @day_since(old self).slept_in()

    // Each paddock is either as it was this morning, or bare, or the one that the herd is in, or
    // resting since the herd was moved on.
    invariant every at, paddock in @paddocks {
      if diary.has_been_in(old @herd_in, @day_since(old self).moves, at) {
        @herd_in == at or paddock.grass <= paddock.residual or paddock.rest_began == @today
      } else {
        paddock == (old @paddocks)[at]
      }
    }

    decreases hunger

    next = @next_paddock() else break
    prove every at, paddock in old @paddocks {
      diary.has_been_in(old @herd_in, @day_since(old self).moves, at)
        or (@herd_in != at and @paddocks[at] == paddock)
    }

    @move_herd(next)
    hunger = @graze(hunger)
  }

  hunger -= @store.feed(hunger)
  if hunger > 0 { @shortfalls.push(Shortfall { date: @today, amount: hunger }) }
}

// Whether the herd is in no paddock, or in one that has nothing above its residual.
spec fn Projection.has_run_out(self) -> Bool {
  @herd_in is not some(at) or @paddocks[at].grass <= @paddocks[at].residual
}

fn Projection.rest_days(self) -> RestDays { seasons.on(@farm.rest, @today).value }

// The herd's first day in its paddock. If it hasn't moved, that's the projection's first day.
fn Projection.arrived(self) -> Date { @moves.last()?.date else @first_day }

// Whether the herd has had all its days in the paddock that it's in, not counting today.
fn Projection.is_stay_over(self) -> Bool {
  max_stay = @farm.max_stay else return false
  @herd_in is not none and time.days_between(@arrived(), @today) >= max_stay
}

fn Projection.next_paddock(self) -> Size? {
  rotation.best_paddock(@paddocks, @today, @rest_days(), @herd_in)
}

// Leaves one paddock, whose rest begins, for another.
fn Projection.move_herd(edit self, to: Size) {
  // **Best move.** The herd only moves once it has run out or had its days, and only to the best
  // paddock.
  proved require @has_run_out() or @is_stay_over()
  proved require @next_paddock() == to

  if @herd_in is some(from) { @paddocks[from].start_rest(@today) }
  @moves.push(Move { date: @today, from: @herd_in, to, spare_grass: @paddocks[to].spare_grass() })
  @herd_in = to
}

// Grazes the paddock that the herd is in, and returns how much it still wants.
fn Projection.graze(edit self, wanted: Mass) -> Mass {
  claim every at, paddock in @paddocks { @herd_in == at or paddock == (old @paddocks)[at] }

  at = @herd_in else return wanted
  wanted - @paddocks[at].graze(wanted)
}

fn Projection.cut_surplus(edit self) {
  claim @store.cuts == old @store.cuts + @store.cuts[(old @store.cuts).size..]
  claim diary.is_mown(
    @farm,
    @today,
    @herd_in,
    old @paddocks,
    @paddocks,
    @store.cuts[(old @store.cuts).size..],
  )
  claim total_eaten(@paddocks) == total_eaten(old @paddocks)
  claim total_cut(@paddocks) - total_cut(old @paddocks)
    == total_received(@store.cuts) - total_received(old @store.cuts)
  claim @today == old @today and @farm == old @farm and @herd_in == old @herd_in
  claim @moves == old @moves and @shortfalls == old @shortfalls and @store.meals == old @store.meals

  cutting = @farm.cutting else return
  cut_at = seasons.on(cutting, @today).value else return
  rest_days = @rest_days()
  for at in 0..@paddocks.size {
    invariant @store.cuts == old @store.cuts + @store.cuts[(old @store.cuts).size..]
    invariant @paddocks.size == (old @paddocks).size
    invariant every later in at..@paddocks.size { @paddocks[later] == (old @paddocks)[later] }
    invariant diary.is_mown(
      @farm,
      @today,
      @herd_in,
      (old @paddocks)[..at],
      @paddocks[..at],
      @store.cuts[(old @store.cuts).size..],
    )

    if @herd_in != at and rotation.is_worth_cutting(@paddocks[at], @today, rest_days, cut_at) {
      @store.add_cut(at, @paddocks[at].mow(@today))
    }
  }
}
