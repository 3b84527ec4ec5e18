// Writes a projection out for the farmer.
import time
import unicode
import ./amounts { Mass, kilogram }
import ./paddock { Paddock }
import ./projection { Projection }

const max_places = 8

// Returns the fewest decimal places that show this amount exactly.
fn places_for(amount: Mass) -> Int {
  var places = 0, step = kilogram
  while amount % step != 0 {
    places += 1
    step /= 10
  }

  places
}

// Amounts are never rounded, so that the columns add up and a small shortfall can't show as 0.
// They all get the same number of places, so that they line up.
fn places_needed(projection: Projection) -> Int {
  var places = places_for(projection.farm.daily_need)
  for move in projection.moves { places = max(places, places_for(move.feed)) }
  for shortfall in projection.shortfalls { places = max(places, places_for(shortfall.amount)) }
  for paddock in projection.paddocks {
    for amount in balance_of(paddock) { places = max(places, places_for(amount)) }
  }

  places
}

fn kg(amount: Mass, places: Int) -> Text {
  require places_for(amount) <= places <= max_places

  whole = "{amount / kilogram}".with_commas()
  if places == 0 { return whole }
  "{whole}.{Int(amount % kilogram).zero_pad(max_places).first_bytes(places)}"
}

fn total_short(projection: Projection) -> Mass {
  projection.shortfalls.sum(shortfall => shortfall.amount)
}

fn verdict(projection: Projection, places: Int) -> Text {
  first = projection.shortfalls.first() else return "The grass lasts, with no shortfall.\n"
  days = projection.shortfalls.size.with_noun("day", "days")
  total = kg(total_short(projection), places)
  "The grass first runs short on {first.date}. In all, it's {total} kg short over {days}.\n"
}

fn moves(projection: Projection, places: Int) -> Text {
  if projection.moves.is_empty() { return "None.\n" }

  var rows: List<List<Text>> = [["Date", "From", "To", "Kg to eat"]]
  for move in projection.moves {
    from: Text = if move.from is some(at) { projection.paddocks[at].name } else { "-" }
    rows.push(["{move.date}", from, projection.paddocks[move.to].name, kg(move.feed, places)])
  }

  unicode.format_table(rows, [:left, :left, :left, :right])
}

fn shortfalls(projection: Projection, places: Int) -> Text {
  if projection.shortfalls.is_empty() { return "None.\n" }

  var rows: List<List<Text>> = [["Date", "Kg short"]]
  for shortfall in projection.shortfalls {
    rows.push(["{shortfall.date}", kg(shortfall.amount, places)])
  }

  rows.push(["Total", kg(total_short(projection), places)])
  unicode.format_table(rows, [:left, :right])
}

fn balance_of(paddock: Paddock) -> [Mass; 5] {
  [paddock.starting, paddock.grown, paddock.eaten, paddock.grass, paddock.residual]
}

fn balance_row(name: Str, amounts: [Mass], places: Int) -> List<Text> {
  var row: List<Text> = [name]
  for amount in amounts { row.push(kg(amount, places)) }
  row
}

fn balance(projection: Projection, places: Int) -> Text {
  var rows: List<List<Text>> = [["Paddock", "Starting", "Grown", "Eaten", "Remaining", "Residual"]]
  var totals: [Mass; 5] = [0; 5]
  for paddock in projection.paddocks {
    amounts = balance_of(paddock)
    rows.push(balance_row(paddock.name, amounts, places))
    for column, amount in amounts { totals[column] += amount }
  }

  rows.push(balance_row("Total", totals, places))
  unicode.format_table(rows, [:left, :right, :right, :right, :right, :right])
}

pub fn write(projection: Projection, first_day: time.Date) -> Text {
  places = places_needed(projection)
  need = kg(projection.farm.daily_need, places)
  [
    "From {first_day} to {projection.today}, the herd needs {need} kg a day.\n{verdict(projection, places)}",
    "Moves\n{moves(projection, places)}",
    "Shortfalls\n{shortfalls(projection, places)}",
    "Grass, in kg\n{balance(projection, places)}",
  ].join("\n")
}
