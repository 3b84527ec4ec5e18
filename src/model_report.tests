// What the report should say of the model's outcome. This compares words, and leaves the spaces
// between them to the examples in report.tests.
import time { Date }
import ./model { Balance, Outcome, name_of }

// Returns the lines that aren't blank, with single spaces between their words.
pub fn squeeze(report: Str) -> List<Text> {
  report.lines().filter(line => not line.is_blank()).map(line => line.words().list().join(" "))
}

// Writes a weight a digit at a time, from its eighth decimal place up.
fn spell(weight: i128, places: Int) -> Text {
  var text = "", rest = weight, power = -8
  while rest > 0 or power <= 0 {
    if power == 0 and places > 0 { text = ".{text}" }
    if power > 0 and power % 3 == 0 { text = ",{text}" }
    if power >= -places { text = "{rest % 10}{text}" }
    rest /= 10
    power += 1
  }

  text
}

fn fewest_places(weights: [i128]) -> Int {
  var places = 8
  while places > 0 and weights.all(weight => spell(weight, places).ends_with("0")) { places -= 1 }
  places
}

fn columns(balance: Balance) -> List<i128> {
  [balance.starting, balance.grown, balance.eaten, balance.remaining, balance.residual]
}

pub fn expected_lines(outcome: Outcome, first: Date, last: Date) -> List<Text> {
  missed = outcome.shortfalls.map(shortfall => shortfall.1)
  rows = outcome.balances.map(columns)
  places = fewest_places(
    outcome.moves.map(move => move.feed)
      + missed
      + outcome.balances.flat_map(columns)
      + [outcome.need]
  )

  var lines: List<Text> = [
    "From {first} to {last}, the herd needs {spell(outcome.need, places)} kg a day.",
  ]
  total_missed = spell(missed.sum(), places)
  if outcome.shortfalls.first() is some((date, _)) {
    days: Text = if missed.size == 1 { "1 day" } else { "{missed.size} days" }
    lines.push(
      "The grass first runs short on {date}. In all, it's {total_missed} kg short over {days}."
    )
  } else {
    lines.push("The grass lasts, with no shortfall.")
  }

  lines.push("Moves")
  lines.push(if outcome.moves.is_empty() { "None." } else { "Date From To Kg to eat" })
  for move in outcome.moves {
    from = move.from.map(name_of) else "-"
    lines.push("{move.date} {from} {name_of(move.to)} {spell(move.feed, places)}")
  }

  lines.push("Shortfalls")
  lines.push(if missed.is_empty() { "None." } else { "Date Kg short" })
  for (date, amount) in outcome.shortfalls { lines.push("{date} {spell(amount, places)}") }
  if not missed.is_empty() { lines.push("Total {total_missed}") }

  lines.push("Grass, in kg")
  lines.push("Paddock Starting Grown Eaten Remaining Residual")
  for i, row in rows { lines.push(balance_line(name_of(i), row, places)) }
  totals = List.filled_by(5, column => rows.sum(row => row[column]))
  lines.push(balance_line("Total", totals, places))
  lines
}

fn balance_line(name: Str, weights: [i128], places: Int) -> Text {
  "{name} {weights.map(weight => spell(weight, places)).join(" ")}"
}

// Reads the amounts after a row's first word. They all have the same places, so it drops the point.
fn amounts_in(line: Str) -> List<i128> {
  line.words().list()[1..].map(word => {
    var amount: i128 = 0
    for byte in word.bytes {
      if byte.is_digit() { amount = amount * 10 + (byte - '0') }
    }

    amount
  })
}

// Adds up the printed figures as a farmer would, with no help from the model or the program.
pub fn expect_to_balance(lines: [Text], day_count: Int) {
  shortfalls_at = lines.find("Shortfalls") else panic("every report has that heading")
  grass_at = lines.find("Grass, in kg") else panic("every report has that heading")
  var rows = lines[grass_at + 2..].map(line => amounts_in(line))
  for row in rows {
    expect row is [starting, grown, eaten, remaining, _] and starting + grown - eaten == remaining
  }

  totals = rows.pop() else panic("the last row is the total")
  for column, total in totals { expect total == rows.sum(row => row[column]) }
  for row in rows {
    expect row is [_, _, eaten, remaining, residual] and (eaten == 0 or remaining >= residual)
  }

  var missed = lines[shortfalls_at + 2..grass_at].flat_map(line => amounts_in(line))
  total_missed = missed.pop() else 0
  expect total_missed == missed.sum()

  (_, some(needs)) = lines[0].cut_text("the herd ") else panic("the first line gives the need")
  expect totals[2] + total_missed == amounts_in(needs)[0] * day_count
}
