// One day of a projection: the grass grows, the herd is fed, and any surplus is cut.
part of projection

fn Projection.run_day(edit self, date: Date) {
  proved require time.days_between(@today, date) >= 0
  proved require @matches_diary()
  claim @matches_diary()
  claim total_cut(@paddocks) - total_cut(old @paddocks)
    == total_received(@store.cuts) - total_received(old @store.cuts)
  claim @days.last() is some(day)
    and @days == old @days + [day]
    and day.date == date
    and day.keeps_the_rules(@farm)
    and @store.meals == old @store.meals + day.meals
    and @shortfalls == old @shortfalls + day.shortfalls

  @start_day(date)
  spec morning = self
  @feed_herd()
  spec fed = @day_since(morning)
  @cut_surplus()
  spec cuts = @store.cuts[morning.store.cuts.size..]
  @days = proof_only(@days + [Day { ..fed, night: @paddocks, cuts }])
}

fn Projection.start_day(edit self, date: Date) {
  proved require time.days_between(@today, date) >= 0

  // **Growth.** Every paddock grows by its area times the day's rate.
  claim every at, paddock in @paddocks {
    paddock.grown
      == (old @paddocks)[at].grown
        + paddock.area_ha.units * seasons.on(@farm.growth, date).value.units
  }

  claim total_eaten(@paddocks) == total_eaten(old @paddocks)
  claim @today == date and @farm == old @farm and @shortfalls == old @shortfalls

  @today = date
  @store.start_day(date)
  rate = seasons.on(@farm.growth, date).value
  for edit paddock in @paddocks { paddock.grow(rate) }
}

// The herd only gets silage once there's no grass that it may eat.
fn Projection.feed_herd(edit self) {
  claim @day_since(old self).feeds_the_herd(@farm)
  claim @moves == old @moves + @day_since(old self).moves
  claim @store.meals == old @store.meals + @day_since(old self).meals
  claim @shortfalls == old @shortfalls + @day_since(old self).shortfalls
  claim @herd_in == @day_since(old self).slept_in()
  claim @today == old @today and @farm == old @farm and @store.cuts == old @store.cuts
  claim terminates

  if @timed_move() is some(to) { @move_herd(to) }
  var hunger = @graze_here(@farm.daily_need)
  hunger = @graze_elsewhere(hunger, morning: proof_only(old self))
  hunger -= @store.feed(hunger)
  @record_shortfall(hunger)
}

// Returns where `--max-stay` sends the herd this morning. It has to have had all its days, not
// counting today, and the best paddock has to have a whole day's need. Otherwise it grazes on, and
// looks again tomorrow.
fn Projection.timed_move(self) -> Size? {
  max_stay = try @farm.max_stay
  if @herd_in is none or time.days_between(@arrived(), @today) < max_stay { return none }

  best = try @next_paddock()
  if @paddocks[best].spare_grass() >= @farm.daily_need { best } else { none }
}

// Grazes the paddock that the herd is in, and returns how much it still wants.
fn Projection.graze_here(edit self, wanted: Mass) -> Mass {
  claim every at, paddock in @paddocks { @herd_in == at or paddock == (old @paddocks)[at] }

  at = @herd_in else return wanted
  wanted - @paddocks[at].graze(wanted)
}

// Moves the herd and grazes, as often as it takes to feed it or until there's nowhere to go.
// Returns how much it still wants.
fn Projection.graze_elsewhere(edit self, wanted: Mass, morning: ProofOnly<Projection>) -> Mass {
  proved require @has_grazed_since(morning, wanted)
  claim @has_grazed_since(morning, result)
  claim result == 0 or @next_paddock() is none
  claim terminates

  var hunger = wanted
  while hunger > 0 {
    // These are the parts of `has_grazed_since`, which the prover has to take one at a time.
    invariant total_eaten(@paddocks) + hunger == total_eaten(morning.paddocks) + @farm.daily_need
    invariant hunger == 0 or @has_run_out()
    invariant @moves == morning.moves + @day_since(morning).moves
    invariant @day_since(morning).has_no_trespass()
    invariant @day_since(morning).has_no_false_rest()
    invariant @day_since(morning).has_true_moves()
    invariant @day_since(morning).has_best_moves(@farm)
    invariant @day_since(morning).has_no_needless_move(@farm)
    invariant @day_since(morning).has_no_starving_move(@farm)
    invariant @day_since(morning).has_no_overstay(@farm)
    invariant @herd_in == @day_since(morning).slept_in()
    invariant @has_nothing_to_return_to(morning)
    decreases hunger

    next = @next_paddock() else break
    prove every at, paddock in morning.paddocks {
      diary.has_been_in(morning.herd_in, @day_since(morning).moves, at)
        or (@herd_in != at and @paddocks[at] == paddock)
    }

    @move_herd(next)
    hunger = @graze_here(hunger)
  }

  hunger
}

fn Projection.record_shortfall(edit self, hunger: Mass) {
  if hunger > 0 { @shortfalls.push(Shortfall { date: @today, amount: hunger }) }
}

// Leaves one paddock, whose rest begins, for another.
fn Projection.move_herd(edit self, to: Size) {
  // **Best move.** The herd only moves to the best paddock, and only once it has run out, or has
  // had its days and would find a whole day's need there.
  proved require @next_paddock() == to
  proved require @has_run_out() or @timed_move() == to

  if @herd_in is some(from) { @paddocks[from].start_rest(@today) }
  @moves.push(Move { date: @today, from: @herd_in, to, spare_grass: @paddocks[to].spare_grass() })
  @herd_in = to
}

// Whether the herd is in no paddock, or in one that has nothing above its residual.
spec fn Projection.has_run_out(self) -> Bool {
  @herd_in is not some(at) or @paddocks[at].grass <= @paddocks[at].residual
}

fn Projection.rest_days(self) -> RestDays { seasons.on(@farm.rest, @today).value }

// The herd's first day in its paddock. If it hasn't moved, that's the projection's first day.
fn Projection.arrived(self) -> Date { @moves.last()?.date else @first_day }

fn Projection.next_paddock(self) -> Size? {
  rotation.best_paddock(@paddocks, @today, @rest_days(), @herd_in)
}

fn Projection.cut_surplus(edit self) {
  claim @store.cuts == old @store.cuts + @store.cuts[(old @store.cuts).size..]
  claim diary.is_mown(
    @farm,
    @today,
    @herd_in,
    old @paddocks,
    @paddocks,
    @store.cuts[(old @store.cuts).size..],
  )
  claim total_eaten(@paddocks) == total_eaten(old @paddocks)
  claim total_cut(@paddocks) - total_cut(old @paddocks)
    == total_received(@store.cuts) - total_received(old @store.cuts)
  claim @today == old @today and @farm == old @farm and @herd_in == old @herd_in
  claim @moves == old @moves and @shortfalls == old @shortfalls and @store.meals == old @store.meals

  cutting = @farm.cutting else return
  cut_at = seasons.on(cutting, @today).value else return
  rest_days = @rest_days()
  for at in 0..@paddocks.size {
    invariant @store.cuts == old @store.cuts + @store.cuts[(old @store.cuts).size..]
    invariant @paddocks.size == (old @paddocks).size
    invariant every later in at..@paddocks.size { @paddocks[later] == (old @paddocks)[later] }
    invariant diary.is_mown(
      @farm,
      @today,
      @herd_in,
      (old @paddocks)[..at],
      @paddocks[..at],
      @store.cuts[(old @store.cuts).size..],
    )

    if @herd_in != at and rotation.is_worth_cutting(@paddocks[at], @today, rest_days, cut_at) {
      @store.add_cut(at, @paddocks[at].mow(@today))
    }
  }
}
