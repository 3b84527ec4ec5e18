// Writes a projection out for the farmer.
import time
import unicode
import ./amounts { Mass, kilogram }
import ./farm { Farm }
import ./names
import ./paddock { Paddock }
import ./projection { Projection }
import ./silage { Run }

// The amounts that the grass table can show for a paddock.
table Column | heading: Str {
  starting   | "Starting"
  grown      | "Grown"
  eaten      | "Eaten"
  cut        | "Cut"
  remaining  | "Remaining"
  residual   | "Residual"
}

fn Column.amount(self, paddock: Paddock) -> Mass {
  match self {
    :starting => paddock.starting
    :grown => paddock.grown
    :eaten => paddock.eaten
    :cut => paddock.cut
    :remaining => paddock.grass
    :residual => paddock.residual
  }
}

table Section    | heading: Str {
  moves          | "Moves"
  cuts           | "Cuts"
  silage_fed     | "Silage fed"
  shortfalls     | "Shortfalls"
  grass_balance  | "Grass, in kg"
  silage_balance | "Silage, in kg"
}

// All that silage changes in a report. `food` is the verdict's word for what the herd lives on.
data Layout { food: Text, sections: List<Section>, columns: List<Column> }

fn layout_for(farm: Farm) -> Layout {
  if farm.silage is none {
    Layout {
      food: "grass",
      sections: [:moves, :shortfalls, :grass_balance],
      columns: [:starting, :grown, :eaten, :remaining, :residual],
    }
  } else {
    Layout {
      food: "feed",
      sections: [:moves, :cuts, :silage_fed, :shortfalls, :grass_balance, :silage_balance],
      columns: [:starting, :grown, :eaten, :cut, :remaining, :residual],
    }
  }
}

const max_places = 8

type Places = Int where 0 <= it <= max_places

// What the last digit is worth, as a Mass.
table last_digit(places: Places) -> Int {
  0 => 100_000_000
  1 => 10_000_000
  2 => 1_000_000
  3 => 100_000
  4 => 10_000
  5 => 1000
  6 => 100
  7 => 10
  8 => 1
}

claim every places: Places { last_digit(places) * 10.power(places) == kilogram }

// Whether this many decimal places show the amount in full.
spec fn fits(amount: Int, places: Places) -> Bool { amount % last_digit(places) == 0 }

spec fn all_fit(projection: Projection, places: Places) -> Bool {
  fits(projection.farm.daily_need, places)
    and (every move in projection.moves { fits(move.spare_grass, places) })
    and (every shortfall in projection.shortfalls { fits(shortfall.amount, places) })
    and fits(projection.store.settings.starting, places)
    and (every cut in projection.store.cuts { fits(cut.amount, places) and fits(cut.lost, places) })
    and paddocks_fit(projection.paddocks, places)
}

spec fn paddocks_fit(paddocks: [Paddock], places: Places) -> Bool {
  every paddock in paddocks {
    every column in Column.all { fits(column.amount(paddock), places) }
  }
}

// The report only shows a run's total, which may need fewer places than its meals do.
spec fn runs_fit(runs: [Run], places: Places) -> Bool {
  every run in runs { fits(run.amount, places) }
}

fn are_enough(projection: Projection, runs: [Run], places: Places) -> Bool {
  claim result == (all_fit(projection, places) and runs_fit(runs, places))

  step = last_digit(places)
  projection.farm.daily_need % step == 0
    and projection.paddocks.all(
      paddock => Column.all.all(column => column.amount(paddock) % step == 0)
    )
    and projection.moves.all(move => move.spare_grass % step == 0)
    and projection.shortfalls.all(shortfall => shortfall.amount % step == 0)
    and projection.store.settings.starting % step == 0
    and projection.store.cuts.all(cut => cut.amount % step == 0 and cut.lost % step == 0)
    and runs.all(run => run.amount % step == 0)
}

// Amounts are never rounded, so that the columns add up and a small shortfall can't show as 0.
// They all get the same number of places, so that they line up.
fn places_needed(projection: Projection, runs: [Run]) -> Places {
  claim all_fit(projection, result) and runs_fit(runs, result)
  claim every fewer in 0..result { not (all_fit(projection, fewer) and runs_fit(runs, fewer)) }

  var places: Places = 0
  while not are_enough(projection, runs, places) { places += 1 }
  places
}

// Whether the text is exactly this amount, in kilograms with so many decimal places.
spec fn shows(text: Str, amount: Int, places: Places) -> Bool {
  whole = decimal_with_commas(amount / kilogram)
  fraction = zero_padded(amount % kilogram / last_digit(places), places)
  fits(amount, places) and text == if places == 0 { whole } else { whole + ['.'] + fraction }
}

fn kg(amount: Mass, places: Places) -> Text {
  // **Exact.** No caller can have an amount rounded.
  proved require fits(amount, places)
  claim shows(result, amount, places)

  whole = "{amount / kilogram}".with_commas()
  if places == 0 { return whole }
  fraction = Int(amount % kilogram) / last_digit(places)
  "{whole}.{fraction.zero_pad(places)}"
}

proof fn total_fits<T: Exact>(items: [T], amount: fn(T) -> Int, places: Places) {
  require every item in items { fits(amount(item), places) }
  claim fits(items.sum(amount), places)
}

fn total_short(projection: Projection) -> Mass {
  projection.shortfalls.sum(shortfall => shortfall.amount)
}

fn verdict(projection: Projection, layout: Layout, places: Places) -> Text {
  proved require layout == layout_for(projection.farm)
  proved require all_fit(projection, places)

  // **Nothing hidden.** The farmer is told that the feed lasts just when there's no shortfall.
  claim result.starts_with("The grass lasts")
    == (projection.shortfalls.is_empty() and projection.farm.silage is none)
  claim result.starts_with("The feed lasts")
    == (projection.shortfalls.is_empty() and projection.farm.silage is not none)

  food = layout.food
  first = projection.shortfalls.first() else return "The {food} lasts, with no shortfall.\n"
  days = projection.shortfalls.size.with_noun("day", "days")
  proof total_fits(projection.shortfalls, shortfall => shortfall.amount, places)
  total = kg(total_short(projection), places)
  "The {food} first runs short on {first.date}. In all, it's {total} kg short over {days}.\n"
}

fn moves(projection: Projection, places: Places) -> Text {
  proved require all_fit(projection, places)

  // If there are any moves, the result is their whole table.
  claim projection.moves.is_empty() or unicode.format_table returned result

  // The table has a row for each move, in order.
  claim before unicode.format_table(cells, _) {
    cells.size == projection.moves.size + 1 and every at, move in projection.moves {
      cells[at + 1] is [date, from, to, spare]
        and date == time.date_text(move.date)
        and (if move.from is some(left) {
          from == projection.paddocks[left].name
        } else {
          from == names.no_paddock
        })
        and to == projection.paddocks[move.to].name
        and shows(spare, move.spare_grass, places)
    }
  }

  if projection.moves.is_empty() { return "None.\n" }

  var rows: List<List<Text>> = [["Date", "From", "To", "Kg to eat"]]
  for move in projection.moves {
    from: Text = if move.from is some(at) { projection.paddocks[at].name } else { names.no_paddock }
    rows.push([
      "{move.date}",
      from,
      projection.paddocks[move.to].name,
      kg(move.spare_grass, places),
    ])
  }

  unicode.format_table(rows, [:left, :left, :left, :right])
}

// The calendar repeats every 400 years, which have this many days.
const days_in_400_years = 146_097

// Returns the first day that a cut can be fed, even if that's past 9999, a Date's last year.
fn ready_date(cut_on: time.Date, wait_days: silage.WaitDays) -> Text {
  claim if cut_on.plus_days(wait_days + 1) is some(ready) { result == time.date_text(ready) }

  if cut_on.plus_days(wait_days + 1) is some(ready) { return "{ready}" }
  earlier = cut_on.plus_days(wait_days + 1 - days_in_400_years) else panic("that's near 9600")
  "{earlier.year + 400}-{earlier.month.zero_pad(2)}-{earlier.day.zero_pad(2)}"
}

fn cuts(projection: Projection, places: Places) -> Text {
  proved require all_fit(projection, places)

  // If there are any cuts, the result is their whole table.
  claim projection.store.cuts.is_empty() or unicode.format_table returned result

  // The table has a row for each cut, in order.
  claim before unicode.format_table(cells, _) {
    cells.size == projection.store.cuts.size + 1 and every at, cut in projection.store.cuts {
      cells[at + 1] is [date, paddock, ready, amount, lost]
        and date == time.date_text(cut.date)
        and paddock == projection.paddocks[cut.paddock].name
        and (if cut.date.plus_days(projection.store.settings.wait_days + 1) is some(day) {
          ready == time.date_text(day)
        })
        and shows(amount, cut.amount, places)
        and shows(lost, cut.lost, places)
    }
  }

  if projection.store.cuts.is_empty() { return "None.\n" }

  var rows: List<List<Text>> = [["Date", "Paddock", "Ready", "Kg cut", "Kg lost"]]
  for cut in projection.store.cuts {
    name = projection.paddocks[cut.paddock].name
    ready = ready_date(cut.date, projection.store.settings.wait_days)
    rows.push(["{cut.date}", name, ready, kg(cut.amount, places), kg(cut.lost, places)])
  }

  unicode.format_table(rows, [:left, :left, :left, :right, :right])
}

fn silage_fed(runs: [Run], places: Places) -> Text {
  proved require runs_fit(runs, places)

  // If any was fed, the result is the whole table.
  claim runs.is_empty() or unicode.format_table returned result

  // The table has a row for each run, in order.
  claim before unicode.format_table(cells, _) {
    cells.size == runs.size + 1 and every at, run in runs {
      cells[at + 1] is [from, to, amount]
        and from == time.date_text(run.from)
        and to == time.date_text(run.to)
        and shows(amount, run.amount, places)
    }
  }

  if runs.is_empty() { return "None.\n" }

  var rows: List<List<Text>> = [["From", "To", "Kg fed"]]
  for run in runs {
    rows.push(["{run.from}", "{run.to}", kg(run.amount, places)])
  }

  unicode.format_table(rows, [:left, :left, :right])
}

fn shortfalls(projection: Projection, places: Places) -> Text {
  proved require all_fit(projection, places)

  // If there are any shortfalls, the result is their whole table.
  claim projection.shortfalls.is_empty() or unicode.format_table returned result

  // The table has a row for each shortfall, in order, and then their total.
  claim before unicode.format_table(cells, _) {
    cells.size == projection.shortfalls.size + 2
      and cells[cells.size - 1] is [_, total]
      and shows(total, projection.shortfalls.sum(shortfall => shortfall.amount), places)
      and every at, shortfall in projection.shortfalls {
        cells[at + 1] is [date, amount]
          and date == time.date_text(shortfall.date)
          and shows(amount, shortfall.amount, places)
      }
  }

  if projection.shortfalls.is_empty() { return "None.\n" }

  var rows: List<List<Text>> = [["Date", "Kg short"]]
  for shortfall in projection.shortfalls {
    rows.push(["{shortfall.date}", kg(shortfall.amount, places)])
  }

  proof total_fits(projection.shortfalls, shortfall => shortfall.amount, places)
  rows.push([names.total, kg(total_short(projection), places)])
  unicode.format_table(rows, [:left, :right])
}

// Whether the row shows what these paddocks add up to. It only has their cuts if there's silage.
spec fn shows_balance(row: [Text], paddocks: [Paddock], farm: Farm, places: Places) -> Bool {
  row is [_, starting, grown, eaten, .., remaining, residual]
    and (if farm.silage is none {
      row.size == 6
    } else {
      row.size == 7 and shows(row[4], paddocks.sum(paddock => paddock.cut), places)
    })
    and shows(starting, paddocks.sum(paddock => paddock.starting), places)
    and shows(grown, paddocks.sum(paddock => paddock.grown), places)
    and shows(eaten, paddocks.sum(paddock => paddock.eaten), places)
    and shows(remaining, paddocks.sum(paddock => paddock.grass), places)
    and shows(residual, paddocks.sum(paddock => paddock.residual), places)
}

// **Balance.** The grass table's totals balance, as each paddock's amounts do.
pub proof fn totals_balance(paddocks: [Paddock]) {
  claim paddocks.sum(paddock => paddock.starting)
      + paddocks.sum(paddock => paddock.grown)
      - paddocks.sum(paddock => paddock.eaten)
      - paddocks.sum(paddock => paddock.cut)
    == paddocks.sum(paddock => paddock.grass)
}

fn balance_row(name: Str, paddocks: [Paddock], columns: [Column], places: Places) -> List<Text> {
  proved require paddocks_fit(paddocks, places)
  claim result.size == columns.size + 1 and result[0] == name
  claim every at, column in columns {
    shows(result[at + 1], paddocks.sum(paddock => column.amount(paddock)), places)
  }

  var row: List<Text> = [name]
  for column in columns {
    proof total_fits(paddocks, paddock => column.amount(paddock), places)
    row.push(kg(paddocks.sum(paddock => column.amount(paddock)), places))
  }

  row
}

fn grass_balance(projection: Projection, layout: Layout, places: Places) -> Text {
  proved require layout == layout_for(projection.farm)
  proved require all_fit(projection, places)

  claim unicode.format_table returned result

  // The table has a row for each paddock, in order, and then their totals.
  claim before unicode.format_table(cells, _) {
    cells.size == projection.paddocks.size + 2
      and shows_balance(cells[cells.size - 1], projection.paddocks, projection.farm, places)
      and every at, paddock in projection.paddocks {
        shows_balance(cells[at + 1], [paddock], projection.farm, places)
          and cells[at + 1][0] == paddock.name
      }
  }

  var headings: List<Text> = ["Paddock"], alignments: List<unicode.Align> = [:left]
  for column in layout.columns {
    headings.push(column.heading)
    alignments.push(:right)
  }

  var rows: List<List<Text>> = [headings]
  for paddock in projection.paddocks {
    row = balance_row(paddock.name, [paddock], layout.columns, places)
    prove shows_balance(row, [paddock], projection.farm, places)
    rows.push(row)
  }

  rows.push(balance_row(names.total, projection.paddocks, layout.columns, places))
  unicode.format_table(rows, alignments)
}

fn silage_balance(projection: Projection, places: Places) -> Text {
  proved require all_fit(projection, places)
  proved require fits(silage.total_fed(projection.store.meals), places)

  claim unicode.format_table returned result

  // **Balance.** The table's one row shows the store's totals, and what they leave.
  claim before unicode.format_table(cells, _) {
    bought = projection.store.settings.starting
    all_cut = silage.total_received(projection.store.cuts)
    all_lost = silage.total_lost(projection.store.cuts)
    all_fed = silage.total_fed(projection.store.meals)
    cells is [_, [starting, cut, lost, fed, remaining]]
      and shows(starting, bought, places)
      and shows(cut, all_cut, places)
      and shows(lost, all_lost, places)
      and shows(fed, all_fed, places)
      and shows(remaining, bought + all_cut - all_lost - all_fed, places)
  }

  store = projection.store
  proof total_fits(store.cuts, cut => cut.amount, places)
  proof total_fits(store.cuts, cut => cut.lost, places)
  row: List<Text> = [
    kg(store.settings.starting, places),
    kg(store.cuts.sum(cut => cut.amount), places),
    kg(store.cuts.sum(cut => cut.lost), places),
    kg(store.meals.sum(meal => meal.amount), places),
    kg(store.remaining(), places),
  ]
  rows: List<List<Text>> = [["Starting", "Cut", "Lost", "Fed", "Remaining"], row]
  unicode.format_table(rows, [:right, :right, :right, :right, :right])
}

pub fn write(projection: Projection) -> Text {
  proved require silage.are_in_order(projection.store.meals)

  runs = silage.runs_of(projection.store.meals)
  places = places_needed(projection, runs)
  proof total_fits(runs, run => run.amount, places)
  layout = layout_for(projection.farm)
  need = kg(projection.farm.daily_need, places)
  var text = "From {projection.first_day} to {projection.today}, the herd needs {need} kg a day.\n"
  text.add(verdict(projection, layout, places))
  for section in layout.sections {
    text.add("\n{section.heading}\n")
    text.add(match section {
      :moves => moves(projection, places)
      :cuts => cuts(projection, places)
      :silage_fed => silage_fed(runs, places)
      :shortfalls => shortfalls(projection, places)
      :grass_balance => grass_balance(projection, layout, places)
      :silage_balance => silage_balance(projection, places)
    })
  }

  text
}
