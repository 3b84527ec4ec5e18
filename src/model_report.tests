// What the report should say of the model's outcome. This compares words, and leaves the spaces
// between them to the examples in report.tests.
import time { Date }
import ./model { Balance, Outcome, name_of }

// Returns the lines that aren't blank, with single spaces between their words.
pub fn squeeze(report: Str) -> List<Text> {
  report.lines().filter(line => not line.is_blank()).map(line => line.words().list().join(" "))
}

// Writes a weight a digit at a time, from its eighth decimal place up.
fn spell(weight: i128, places: Int) -> Text {
  var text = "", rest = weight, power = -8
  while rest > 0 or power <= 0 {
    if power == 0 and places > 0 { text = ".{text}" }
    if power > 0 and power % 3 == 0 { text = ",{text}" }
    if power >= -places { text = "{rest % 10}{text}" }
    rest /= 10
    power += 1
  }

  text
}

fn fewest_places(weights: [i128]) -> Int {
  var places = 8
  while places > 0 and weights.all(weight => spell(weight, places).ends_with("0")) { places -= 1 }
  places
}

fn columns(balance: Balance, has_silage: Bool) -> List<i128> {
  var amounts: List<i128> = [balance.starting, balance.grown, balance.eaten]
  if has_silage { amounts.push(balance.cut) }
  amounts + [balance.remaining, balance.residual]
}

// Finds each day that begins a run, and then walks to the run's end.
fn runs(fed: [(Date, i128)]) -> List<(Date, Date, i128)> {
  by_day = Map.of(fed, ((date, amount)) => (Int(date.day_number()), amount))
  var found = List<(Date, Date, i128)>()
  for (date, _) in fed {
    var day = Int(date.day_number()), total: i128 = 0
    if by_day.has(day - 1) { continue }
    while by_day.get(day) is some(amount) {
      total += amount
      day += 1
    }

    found.push((date, Date.from_day_number(day - 1), total))
  }

  found
}

fn store_row(outcome: Outcome) -> List<i128> {
  stock = outcome.stock else return []
  cut = outcome.cuts.sum(harvest => harvest.amount)
  lost = outcome.cuts.sum(harvest => harvest.lost)
  [stock.starting, cut, lost, outcome.fed.sum(meal => meal.1), stock.remaining]
}

fn cut_and_fed_lines(outcome: Outcome, places: Int) -> List<Text> {
  var lines: List<Text> = ["Cuts"]
  lines.push(if outcome.cuts.is_empty() { "None." } else { "Date Paddock Ready Kg cut Kg lost" })
  for cut in outcome.cuts {
    lines.push(
      balance_line("{cut.date} {name_of(cut.field)} {cut.ready}", [cut.amount, cut.lost], places)
    )
  }

  lines.push("Silage fed")
  lines.push(if outcome.fed.is_empty() { "None." } else { "From To Kg fed" })
  for (from, to, amount) in runs(outcome.fed) { lines.push("{from} {to} {spell(amount, places)}") }
  lines
}

pub fn expected_lines(outcome: Outcome, first: Date, last: Date) -> List<Text> {
  missed = outcome.shortfalls.map(shortfall => shortfall.1)
  has_silage = outcome.stock is not none
  feed: Str = if has_silage { "feed" } else { "grass" }
  rows = outcome.balances.map(balance => columns(balance, has_silage))
  places = fewest_places(
    outcome.moves.map(move => move.spare)
      + missed
      + outcome.balances.flat_map(balance => columns(balance, has_silage))
      + outcome.cuts.map(cut => cut.amount)
      + runs(outcome.fed).map(run => run.2)
      + store_row(outcome)
      + [outcome.need]
  )

  var lines: List<Text> = [
    "From {first} to {last}, the herd needs {spell(outcome.need, places)} kg a day.",
  ]
  total_missed = spell(missed.sum(), places)
  if outcome.shortfalls.first() is some((date, _)) {
    days: Text = if missed.size == 1 { "1 day" } else { "{missed.size} days" }
    lines.push(
      "The {feed} first runs short on {date}. In all, it's {total_missed} kg short over {days}."
    )
  } else {
    lines.push("The {feed} lasts, with no shortfall.")
  }

  lines.push("Moves")
  lines.push(if outcome.moves.is_empty() { "None." } else { "Date From To Kg to eat" })
  for move in outcome.moves {
    from = move.from.map(name_of) else "-"
    lines.push("{move.date} {from} {name_of(move.to)} {spell(move.spare, places)}")
  }

  if has_silage { lines.append(cut_and_fed_lines(outcome, places)) }

  lines.push("Shortfalls")
  lines.push(if missed.is_empty() { "None." } else { "Date Kg short" })
  for (date, amount) in outcome.shortfalls { lines.push("{date} {spell(amount, places)}") }
  if not missed.is_empty() { lines.push("Total {total_missed}") }

  lines.push("Grass, in kg")
  lines.push(
    "Paddock Starting Grown Eaten {if has_silage { "Cut " } else { "" }}Remaining Residual"
  )
  for i, row in rows { lines.push(balance_line(name_of(i), row, places)) }
  totals = List.filled_by(rows[0].size, column => rows.sum(row => row[column]))
  lines.push(balance_line("Total", totals, places))
  if has_silage {
    lines.push("Silage, in kg")
    lines.push("Starting Cut Lost Fed Remaining")
    lines.push(store_row(outcome).map(weight => spell(weight, places)).join(" "))
  }

  lines
}

fn balance_line(name: Str, weights: [i128], places: Int) -> Text {
  "{name} {weights.map(weight => spell(weight, places)).join(" ")}"
}

// Reads the amounts after a row's labels. They all have the same places, so it drops the point.
fn amounts_in(line: Str, labels: Int = 1) -> List<i128> {
  line.words().list()[labels..].map(word => {
    var amount: i128 = 0
    for byte in word.bytes {
      if byte.is_digit() { amount = amount * 10 + (byte - '0') }
    }

    amount
  })
}

// Returns the rows of the table with this heading, which ends at the next.
fn table_rows(lines: [Text], heading: Str, next: Str) -> [Text] {
  start = lines.find(heading) else panic("a report with silage has that heading")
  end = lines.find(next) else panic("a report with silage has that heading")
  lines[start + 2..end]
}

// Checks the store's row against the tables above it, and returns what was cut and fed.
fn expect_store_to_balance(lines: [Text]) -> (i128, i128) {
  [starting, cut, lost, fed, remaining] =
    amounts_in(lines[lines.size - 1], labels: 0) else panic("the last row is the store's")
  cuts = table_rows(lines, "Cuts", "Silage fed").map(line => amounts_in(line, labels: 3))
  expect starting + cut - lost - fed == remaining
  expect cut == cuts.sum(row => row[0]) and lost == cuts.sum(row => row[1])
  expect fed
    == table_rows(lines, "Silage fed", "Shortfalls").sum(line => amounts_in(line, labels: 2)[0])
  (cut, fed)
}

// Adds up the printed figures as a farmer would, with no help from the model or the program.
pub fn expect_to_balance(lines: [Text], day_count: Int) {
  shortfalls_at = lines.find("Shortfalls") else panic("every report has that heading")
  grass_at = lines.find("Grass, in kg") else panic("every report has that heading")
  silage_at = lines.find("Silage, in kg")
  var rows = lines[grass_at + 2..silage_at else lines.size].map(line => amounts_in(line))
  if silage_at is none {
    for edit row in rows { row.insert(3, 0) }  // There's no Cut column.
  }

  for row in rows {
    expect row is [starting, grown, eaten, cut, remaining, _]
      and starting + grown - eaten - cut == remaining
  }

  totals = rows.pop() else panic("the last row is the total")
  for column, total in totals { expect total == rows.sum(row => row[column]) }
  for row in rows {
    expect row is [_, _, eaten, cut, remaining, residual]
      and (eaten + cut == 0 or remaining >= residual)
  }

  (stored, fed) = if silage_at is none {
    (i128(0), i128(0))
  } else {
    expect_store_to_balance(lines)
  }

  expect stored == totals[3]

  var missed = lines[shortfalls_at + 2..grass_at].flat_map(line => amounts_in(line))
  total_missed = missed.pop() else 0
  expect total_missed == missed.sum()

  (_, some(needs)) = lines[0].cut_text("the herd ") else panic("the first line gives the need")
  expect totals[2] + fed + total_missed == amounts_in(needs)[0] * day_count
}
