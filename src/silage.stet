// The silage store. Only this module can change what's in it.
import time { Date }
import ./amounts { Mass }

pub type Percent = Int where 0 <= it <= 100
pub type WaitDays = Int where 0 <= it <= 365

// What's in store and ready on the first morning, and what happens to each cut.
pub data Silage { starting: Mass, loss_percent: Percent, wait_days: WaitDays }

// The silage that the herd was fed on one day.
pub data Meal { date: Date, amount: Mass }

pub type Store {
  pub readonly silage: Silage,
  pub readonly today: Date,
  pub readonly meals: List<Meal>,
  ready: Mass,
}
  claim @ready == @available()

pub spec fn total_fed(meals: [Meal]) -> Int { meals.sum(meal => meal.amount) }

// All that's ready today, and hasn't been fed yet.
pub spec fn Store.available(self) -> Int { @silage.starting - total_fed(@meals) }

pub fn Store.new(silage: Silage, first_day: Date) -> Store {
  Store { silage, today: first_day, meals: [], ready: silage.starting }
}

pub fn Store.start_day(edit self, date: Date) {
  proved require time.days_between(@today, date) >= 0
  claim @today == date and @silage == old @silage and @meals == old @meals

  @today = date
}

// Feeds a herd that wants this much, and returns what it ate.
pub fn Store.feed(edit self, wanted: Mass) -> Mass {
  claim result == min(wanted, (old self).available())
  claim @meals
    == if result == 0 { old @meals } else { old @meals + [Meal { date: @today, amount: result }] }
  claim @today == old @today and @silage == old @silage

  amount = min(wanted, @ready)
  if amount > 0 { @meals.push(Meal { date: @today, amount }) }
  @ready -= amount
  amount
}
