// Reads a farm from its CSV files. Each file's own rules are here, and sheets.stet has those that
// they all share. Every value is checked as it comes in.
import csv
import time { Date }
import ./amounts { Conversion, Figure, Mass, Number, max_figure, weigh }
import ./farm { Farm, RestDays }
import ./names
import ./paddock { Paddock }
import ./seasons { MonthDay, Season, Seasons }
import ./sheets { Sheet, read_checked_rows, read_only_row, read_rows, refuse }
import ./silage { Percent, StoreSettings, WaitDays }

type Area = Number where 0 < it <= max_figure
type HeadCount = Int where 0 <= it <= max_figure

data PaddockRow {
  name: Text,
  area_ha: Area,
  cover_kg_ha: Figure,
  residual_cm: Figure,
  last_grazed: Date?,
}

data HerdRow { count: HeadCount, appetite_kg: Figure }
data ConversionRow { kg_ha_per_cm: Figure, base_kg_ha: Number }
data GrowthRow { month: Int, day: Int, growth_kg_ha: Figure }
data RestRow { month: Int, day: Int, rest_days: RestDays }
data SilageRow { store_kg: Figure, loss_percent: Percent, wait_days: WaitDays }
data CuttingRow { month: Int, day: Int, cut_at_kg_ha: Figure? }

PaddockRow is csv.Csv
HerdRow is csv.Csv
ConversionRow is csv.Csv
GrowthRow is csv.Csv
RestRow is csv.Csv
SilageRow is csv.Csv
CuttingRow is csv.Csv

fn read_conversion(text: Str) -> Conversion {
  claim if read_rows<ConversionRow>(:conversion, text) returns [(_, row)] {
    succeeds and result.cover_per_cm == row.kg_ha_per_cm and result.base_cover == row.base_kg_ha
  }

  row = read_only_row<ConversionRow>(:conversion, text, noun: "conversion")
  Conversion { cover_per_cm: row.kg_ha_per_cm, base_cover: row.base_kg_ha }
}

// Reads a list of paddocks or animals. A row of totals would be taken for one more, so it's
// refused, whatever its other cells hold.
fn read_named_rows<T: csv.Csv + Owned>(sheet: Sheet, text: Str) -> List<(Int, T)> {
  read_checked_rows<T>(sheet, text, reader => {
    if reader.get("name") is some(name) and names.marks_totals(name) {
      refuse(sheet, reader.line, "name: can't be {names.tidy(name)}, which marks a row of totals")
    }
  })
}

// Refuses a name that wouldn't tell its paddock apart in the report. `keys` has those of the
// paddocks above it, and gains this one's.
fn check_paddock_name(name: Str, line: Int, edit keys: Set<Text>) {
  key = names.key(name)
  if key.is_empty() { refuse(:paddocks, line, "name: can't be blank") }
  if key == names.key(names.no_paddock) {
    refuse(:paddocks, line, "name: can't be {name}, which the report uses")
  }

  if not keys.add(key) {
    refuse(:paddocks, line, "there's already a paddock called {name}")
  }
}

// Whether this is the row's paddock, before anything has grown or been eaten. Its residual is its
// area times the cover at its height, rounded up to a Figure.
spec fn PaddockRow.describes(self, paddock: Paddock, conversion: Conversion) -> Bool {
  paddock.name == names.tidy(@name)
    and paddock.area_ha == @area_ha
    and paddock.starting == @area_ha.units * @cover_kg_ha.units
    and paddock.residual == @area_ha.units * conversion.exact_cover(@residual_cm).ceil_div(10_000)
    and paddock.rest_began == @last_grazed
    and paddock.grown == 0
    and paddock.eaten == 0
    and paddock.cut == 0
}

fn read_paddocks(text: Str, conversion: Conversion, first_day: Date) -> List<Paddock> {
  // Each row becomes one paddock, in the order listed.
  claim if succeeds and read_named_rows<PaddockRow>(:paddocks, text) returns rows {
    result.size == rows.size
      and every at, paddock in result { rows[at].1.describes(paddock, conversion) }
  }

  // `project` requires this.
  claim if succeeds {
    every paddock in result { paddock.rest_began is not some(began) or began <= first_day }
  }

  var paddocks = List<Paddock>(), keys = Set<Text>()
  for (line, row) in read_named_rows<PaddockRow>(:paddocks, text) {
    name = names.tidy(row.name)
    check_paddock_name(name, line, edit keys)
    if row.last_grazed is some(date) and date > first_day {
      refuse(:paddocks, line, "last_grazed: can't be after the first day, {first_day}")
    }

    residual_cover = conversion.cover(row.residual_cm) else {
      refuse(:paddocks, line, "residual_cm: must convert to a cover from 0 to {max_figure}")
    }

    paddocks.push(Paddock(name, row.area_ha, row.cover_kg_ha, residual_cover, row.last_grazed))
  }

  paddocks
}

fn read_daily_need(text: Str) -> Mass {
  // Every animal's appetite is counted once. A Mass has four more decimal places than a Figure.
  claim if read_named_rows<HerdRow>(:herd, text) returns rows {
    succeeds and result == rows.sum(((_, row)) => row.count * row.appetite_kg.units * 10_000)
  }

  var need: Mass = 0
  for (_, row) in read_named_rows<HerdRow>(:herd, text) {
    need += weigh(Number(row.count), row.appetite_kg)
  }

  need
}

// `parts` gives a row's month, day and value.
fn read_seasons<Row: csv.Csv + Owned, T: Plain>(
  sheet: Sheet,
  text: Str,
  parts: fn(Row) -> (Int, Int, T),
) -> Seasons<T> {
  // No two seasons start on the same day, so each date has just one value.
  claim if succeeds {
    every later, season in result {
      every earlier in 0..later { result[earlier].starts != season.starts }
    }
  }

  var found = List<Season<T>>()
  for (line, row) in read_rows<Row>(sheet, text) {
    (month, day, value) = parts(row)
    starts =
      MonthDay.of(month, day) else refuse(sheet, line, "there's no day {day} in month {month}")
    if found.any(season => season.starts == starts) {
      refuse(sheet, line, "another season starts on the same day")
    }

    found.push(Season { starts, value })
  }

  found
}

spec fn is_day(start: MonthDay, month: Int, day: Int) -> Bool {
  start.month == month and start.day == day
}

fn read_growth(text: Str) -> Seasons<Figure> {
  // Each row becomes one season, with its own start and value.
  claim if succeeds and read_rows<GrowthRow>(:growth, text) returns rows {
    result.size == rows.size and every at, (_, row) in rows {
      is_day(result[at].starts, row.month, row.day) and result[at].value == row.growth_kg_ha
    }
  }

  read_seasons<GrowthRow, Figure>(:growth, text, row => (row.month, row.day, row.growth_kg_ha))
}

fn read_rest(text: Str) -> Seasons<RestDays> {
  // Each row becomes one season, with its own start and value.
  claim if succeeds and read_rows<RestRow>(:rest, text) returns rows {
    result.size == rows.size and every at, (_, row) in rows {
      is_day(result[at].starts, row.month, row.day) and result[at].value == row.rest_days
    }
  }

  read_seasons<RestRow, RestDays>(:rest, text, row => (row.month, row.day, row.rest_days))
}

fn read_silage(text: Str) -> StoreSettings {
  // A Mass has four more decimal places than a Figure.
  claim if read_rows<SilageRow>(:silage, text) returns rows {
    if rows is [(_, row)] {
      succeeds
        and result.starting == row.store_kg.units * 10_000
        and result.loss_percent == row.loss_percent
        and result.wait_days == row.wait_days
    } else {
      fails
    }
  }

  row = read_only_row<SilageRow>(:silage, text, noun: "row")
  StoreSettings {
    starting: weigh(1, row.store_kg),
    loss_percent: row.loss_percent,
    wait_days: row.wait_days,
  }
}

fn read_cutting(text: Str) -> Seasons<Figure?> {
  // Each row becomes one season, with its own start and value.
  claim if succeeds and read_rows<CuttingRow>(:cutting, text) returns rows {
    result.size == rows.size and every at, (_, row) in rows {
      is_day(result[at].starts, row.month, row.day) and result[at].value == row.cut_at_kg_ha
    }
  }

  read_seasons<CuttingRow, Figure?>(:cutting, text, row => (row.month, row.day, row.cut_at_kg_ha))
}

// Whether a farm has one of the optional files. It may only have that name in other capitals.
pub type Presence = present | absent | misnamed(Text)

fn refuse_misnamed(sheet: Sheet, found: Str) -> never {
  refuse(sheet, none, "found as {found}, but its name must be in lower case")
}

// Returns the farm on the morning of `first_day`. `text_of` gives each file's contents, and
// `presence_of` looks for the optional ones.
pub fn read_farm<E>(
  first_day: Date,
  text_of: fn(Sheet) -> Text fails E,
  presence_of: fn(Sheet) -> Presence fails E,
) -> Farm {
  conversion = read_conversion(text_of(:conversion))
  var farm = Farm {
    paddocks: read_paddocks(text_of(:paddocks), conversion, first_day),
    daily_need: read_daily_need(text_of(:herd)),
    growth: read_growth(text_of(:growth)),
    rest: read_rest(text_of(:rest)),
  }

  match presence_of(:silage) {
    :absent => {}
    :misnamed(found) => refuse_misnamed(:silage, found)
    :present => farm.silage = read_silage(text_of(:silage))
  }

  match presence_of(:cutting) {
    :absent => {}
    :misnamed(found) => refuse_misnamed(:cutting, found)
    :present => {
      if farm.silage is none {
        refuse(:cutting, none, "there's no silage.csv to store the cuts")
      }

      farm.cutting = read_cutting(text_of(:cutting))
    }
  }

  farm
}
