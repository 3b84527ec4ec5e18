// The silage store. Only this module can change what's in it.
import time { Date }
import ./amounts { Mass, kilogram }
import ./dates { is_between }

pub type Percent = Int where 0 <= it <= 100
pub type WaitDays = Int where 0 <= it <= 365

// What's in store and ready on the first morning, and what happens to each cut.
pub data StoreSettings { starting: Mass, loss_percent: Percent, wait_days: WaitDays }

// `amount` is all that came off the paddock, including what's lost.
pub data Cut { date: Date, paddock: Size, amount: Mass, lost: Mass }

// The silage that the herd was fed on one day.
pub data Meal { date: Date, amount: Mass }

pub type Store {
  pub readonly settings: StoreSettings,
  pub readonly today: Date,
  pub readonly cuts: List<Cut>,
  pub readonly meals: List<Meal>,
  ready_cuts: Size,  // Every cut waits as long, so those that are ready are the first of the list.
  ready: Mass,
}
  claim @ready_cuts <= @cuts.size
  claim every at, cut in @cuts { (at < @ready_cuts) == @settings.is_ready(cut, @today) }
  claim @ready == @settings.starting + total_kept(@cuts[..@ready_cuts]) - total_fed(@meals)
  claim every cut in @cuts { time.days_between(cut.date, @today) >= 0 }
  claim every later, cut in @cuts {
    every earlier in 0..later { time.days_between(@cuts[earlier].date, cut.date) >= 0 }
  }

  // **Loss.** Each cut loses its share, rounded down to a whole kilogram.
  claim every cut in @cuts {
    cut.lost % kilogram == 0
      and cut.lost <= cut.amount
      and 0 <= cut.amount * @settings.loss_percent - cut.lost * 100 < kilogram * 100
  }

// The day of the cut and the first day that it's fed aren't days of waiting.
spec fn StoreSettings.is_ready(self, cut: Cut, date: Date) -> Bool {
  time.days_between(cut.date, date) - 1 >= @wait_days
}

// All the grass that these cuts brought to the store, including what was then lost.
pub spec fn total_received(cuts: [Cut]) -> Int { cuts.sum(cut => cut.amount) }

pub spec fn total_lost(cuts: [Cut]) -> Int { cuts.sum(cut => cut.lost) }
spec fn total_kept(cuts: [Cut]) -> Int { cuts.sum(cut => cut.amount - cut.lost) }
pub spec fn total_fed(meals: [Meal]) -> Int { meals.sum(meal => meal.amount) }

// All that's ready today, and hasn't been fed yet.
pub spec fn Store.available(self) -> Int {
  @settings.starting
    + @cuts.sum(cut => if @settings.is_ready(cut, @today) { cut.amount - cut.lost } else { 0 })
    - total_fed(@meals)
}

pub fn Store.new(settings: StoreSettings, first_day: Date) -> Store {
  Store { settings, today: first_day, cuts: [], meals: [], ready_cuts: 0, ready: settings.starting }
}

pub fn Store.start_day(edit self, date: Date) {
  proved require time.days_between(@today, date) >= 0
  claim @today == date and @settings == old @settings and @meals == old @meals
  claim @cuts == old @cuts
  claim terminates

  @today = date
  while @cuts.get(@ready_cuts) is some(cut)
      and time.days_between(cut.date, date) > @settings.wait_days {
    decreases @cuts.size - @ready_cuts

    @ready += cut.amount - cut.lost
    @ready_cuts += 1
  }
}

// Takes in grass that was cut from this paddock today.
pub fn Store.add_cut(edit self, paddock: Size, amount: Mass) {
  claim @cuts.last() is some(cut)
    and @cuts == old @cuts + [cut]
    and cut.date == @today
    and cut.paddock == paddock
    and cut.amount == amount
  claim @today == old @today and @settings == old @settings and @meals == old @meals

  lost = amount * @settings.loss_percent / (100 * kilogram) * kilogram
  @cuts.push(Cut { date: @today, paddock, amount, lost })
}

// Feeds a herd that wants this much, and returns what it ate.
pub fn Store.feed(edit self, wanted: Mass) -> Mass {
  claim result == min(wanted, (old self).available())
  claim @meals
    == if result == 0 { old @meals } else { old @meals + [Meal { date: @today, amount: result }] }
  claim @today == old @today and @settings == old @settings and @cuts == old @cuts

  amount = min(wanted, @ready)
  if amount > 0 { @meals.push(Meal { date: @today, amount }) }
  @ready -= amount
  amount
}

// Returns all that's in store, whether or not it's ready.
pub fn Store.remaining(self) -> Mass {
  // **Balance.** Starting silage plus what's cut, less what's lost and fed, equals what remains.
  claim result == @settings.starting + total_received(@cuts) - total_lost(@cuts) - total_fed(@meals)

  @ready + @cuts[@ready_cuts..].sum(cut => cut.amount - cut.lost)
}

// The silage that was fed on an unbroken run of days, including both of these.
pub data Run { from: Date, to: Date, amount: Mass }

// Whether there's a meal for each of these days, and the amount is their total.
spec fn is_run(from: Date, to: Date, amount: Int, meals: [Meal]) -> Bool {
  time.days_between(from, to) >= 0
    and meals.count(meal => is_between(from, meal.date, to)) == time.days_between(from, to) + 1
    and meals.sum(meal => if is_between(from, meal.date, to) { meal.amount } else { 0 }) == amount
}

pub spec fn are_in_order(meals: [Meal]) -> Bool {
  every later, meal in meals {
    every earlier in 0..later { time.days_between(meals[earlier].date, meal.date) > 0 }
  }
}

// The next meal leaves the earlier runs alone, and either begins a run or extends the last.
proof fn skips(run: Run, meals: [Meal], next: Meal) {
  require is_run(run.from, run.to, run.amount, meals) and time.days_between(run.to, next.date) > 0
  claim is_run(run.from, run.to, run.amount, meals + [next])
}

proof fn begins(meals: [Meal], next: Meal) {
  require every meal in meals { time.days_between(meal.date, next.date) > 0 }
  claim is_run(next.date, next.date, next.amount, meals + [next])
}

proof fn extends(run: Run, meals: [Meal], next: Meal) {
  require is_run(run.from, run.to, run.amount, meals) and time.days_between(run.to, next.date) == 1
  require every meal in meals { time.days_between(meal.date, next.date) > 0 }
  claim is_run(run.from, next.date, run.amount + next.amount, meals + [next])
}

// Adds up the meals of each unbroken run of days.
pub fn runs_of(meals: [Meal]) -> List<Run> {
  proved require are_in_order(meals)
  claim result.sum(run => run.amount) == total_fed(meals)
  claim every run in result { is_run(run.from, run.to, run.amount, meals) }

  // The runs are in order, with at least a day between them.
  claim every at in 1..result.size { time.days_between(result[at - 1].to, result[at].from) > 1 }

  var runs = List<Run>()
  for done, meal in meals {
    invariant runs.sum(run => run.amount) == total_fed(meals[..done])
    invariant if done == 0 {
      runs.is_empty()
    } else {
      runs.last() is some(run) and run.to == meals[done - 1].date
    }

    invariant every at in 0..runs.size - 1 {
      time.days_between(runs[at].to, runs[runs.size - 1].from) > 1
    }

    invariant every run in runs { is_run(run.from, run.to, run.amount, meals[..done]) }

    spec earlier = meals[..done]
    prove meals[..done + 1] == earlier + [meal]
    prove every run in runs { time.days_between(run.to, meal.date) > 0 }
    prove every run in runs { is_run(run.from, run.to, run.amount, earlier + [meal]) } by {
      skips(run, earlier, meal)
    }

    if edit runs.last() is some(run) and time.days_between(run.to, meal.date) == 1 {
      proof extends(run, earlier, meal)
      run.to = meal.date
      run.amount += meal.amount
    } else {
      proof begins(earlier, meal)
      runs.push(Run { from: meal.date, to: meal.date, amount: meal.amount })
    }
  }

  runs
}
