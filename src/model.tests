// Compares a projection of a farm's files with a slow, plain model of SPEC.md, NOTES.md and the
// rules for silage in README.md, which shares no code with the program. The numbers are few and
// small, so that ties are common.
//
// The model counts a file's figures in ten-thousandths, and a weight in the product of two of them.
import time { Date }
import ./farm { StayDays }
import ./farm_files
import ./projection { project }
import ./sheets { BadSheet, Sheet }

const one = 10_000
pub const kilogram = one * one

type Small = Int where 0 <= it <= 6
type Area = Int where 1 <= it <= 3
type Stay = Int where 1 <= it <= 6
type Digits = Int where 0 <= it <= 9999
type Places = Int where 0 <= it <= 4
type Percent = Int where 0 <= it <= 100
type Few<T> = List<T> where 1 <= it.size <= 5

data Quantity { whole: Small, fraction: Digits = 0 }

data Field {
  area: Area,
  area_less: Digits = 0,  // A fraction to take off, so that an area can be below 1 but never 0.
  cover: Quantity,
  height: Quantity,
  days_since_grazed: Small?,
}

data Group { count: Small, appetite: Quantity }
data Stick { per_cm: Quantity, base: Quantity, is_base_negative: Bool }

// These starts lie around New Year and the leap day, which every run passes through.
table Start | month: time.Month | day: time.Day {
  autumn    | 10                | 1
  year_end  | 12                | 31
  new_year  | 1                 | 1
  january   | 1                 | 15
  leap_day  | 2                 | 29
  march     | 3                 | 1
}

data Row<T> { start: Start, value: T }

data Pit { starting: Quantity, loss_percent: Percent, wait_days: Small }

pub data World {
  fields: Few<Field>,
  herd: Few<Group>,
  stick: Stick,
  growth: Few<Row<Quantity>>,
  rest: Few<Row<Quantity>>,
  pit: Pit? = none,
  cutting: Few<Row<Quantity?>>? = none,  // It's only used if there's a pit.
  is_leap_year: Bool,
  starts_in: Small?,
  max_stay: Stay? = none,
  places: Places,  // How many digits of each fraction are used.
  is_vast: Bool,   // Scales the farm up until its weights need more than 64 bits.
}

pub data Step { date: Date, from: Int?, to: Int, spare: i128 }

pub data Balance {
  starting: i128,
  grown: i128,
  eaten: i128,
  cut: i128,
  remaining: i128,
  residual: i128,
}

pub data Harvest { date: Date, field: Int, ready: Date, amount: i128, lost: i128 }
pub data Stock { starting: i128, remaining: i128 }

// What's left of one cut, or of the starting store.
data Batch { ready: Date, left: i128 }

fn Balance.spare(self) -> i128 { @remaining - @residual }

pub data Outcome {
  need: i128,
  moves: List<Step> = [],
  shortfalls: List<(Date, i128)> = [],
  balances: List<Balance> = [],
  cuts: List<Harvest> = [],
  fed: List<(Date, i128)> = [],
  stock: Stock? = none,
}

pub const day_count = 80

pub fn World.date(self, day: Int) -> Date {
  first = Date.of(if @is_leap_year { 2027 } else { 2026 }, 12, 20) else panic("that's a date")
  first.plus_days(day) else panic("that's near the first day")
}

fn World.fraction(self, digits: Digits) -> Int { digits % 10.pow(@places) * 10.pow(4 - @places) }

fn World.figure(self, quantity: Quantity, step: Int = 1) -> Int {
  quantity.whole * step * one + @fraction(quantity.fraction)
}

fn World.kg(self, quantity: Quantity, step: Int = 1) -> Int {
  @figure(quantity, if @is_vast { step * 10_000 } else { step })
}

// Scales a number of hectares or animals.
fn World.scaled(self, count: Int) -> Int {
  if @is_vast { count * 1_000_000 } else { count }
}

fn World.area(self, field: Field) -> Int { @scaled(field.area) * one - @fraction(field.area_less) }
fn World.cover(self, field: Field) -> Int { @kg(field.cover, 10) }
fn World.per_cm(self) -> Int { @kg(@stick.per_cm, 2) }

fn World.base(self) -> Int {
  @kg(@stick.base) * (if @stick.is_base_negative { -1 } else { 1 })
}

pub fn World.first_field(self) -> Int? { @starts_in.map(n => n % @fields.size) }

// Walks back, round and round a leap year's calendar, until it meets the start of a season.
fn look_up<T: Plain>(rows: [Row<T>], date: Date) -> T {
  var day = Date.of(2028, date.month, date.day) else panic("a leap year has every day")
  loop {
    for row in rows {
      if row.start.month == day.month and row.start.day == day.day { return row.value }
    }

    before = day.plus_days(-1) else panic("2028 isn't the first year")
    day = Date { ..before, year: 2028 }
  }
}

// Returns none if the field's height converts to a negative cover.
fn World.opening_balance(self, field: Field) -> Balance? {
  exact_cover = @figure(field.height) * @per_cm() + @base() * one
  if exact_cover < 0 { return none }

  starting = i128(@area(field)) * @cover(field)
  residual = i128(@area(field)) * ((exact_cover + one - 1) / one)
  Balance { starting, grown: 0, eaten: 0, cut: 0, remaining: starting, residual }
}

fn World.starting_silage(self, pit: Pit) -> i128 { i128(@kg(pit.starting, 100)) * one }

// A world partway through its run.
data Model {
  world: World,
  day: Int = 0,
  herd_in: Int?,
  days_here: Int = 0,  // The days that the herd has finished in its field.
  rested: List<Int>,   // Each field's whole days of rest. It's -1 on the day that a rest begins.
  batches: List<Batch> = [],
  outcome: Outcome,
}

// Returns none if the farm has to be refused.
pub fn World.expected(self) -> Outcome? {
  var model = try @first_morning()
  while model.day < day_count {
    model.grow()
    model.move_on_if_due()
    hunger = model.graze()
    short = hunger - model.feed_silage(hunger)
    if short > 0 { model.outcome.shortfalls.push((model.date(), short)) }
    model.mow()
    model.end_day()
  }

  Outcome { ..model.outcome, stock: model.stock() }
}

fn World.first_morning(self) -> Model? {
  need = @herd.sum(group => i128(@scaled(group.count)) * one * @kg(group.appetite))
  var model = Model {
    world: self,
    herd_in: @first_field(),
    rested: @fields.map(field => (field.days_since_grazed else 1000) - 1),
    outcome: Outcome { need },
  }

  for field in @fields { model.outcome.balances.push(try @opening_balance(field)) }
  if @pit is some(pit) {
    model.batches.push(Batch { ready: @date(0), left: @starting_silage(pit) })
  }

  model
}

fn Model.date(self) -> Date { @world.date(@day) }
fn Model.spare(self, field: Int) -> i128 { @outcome.balances[field].spare() }

// Whether the herd or the mower may enter this field.
fn Model.is_open(self, field: Int) -> Bool {
  @herd_in != field and @rested[field] >= look_up(@world.rest, @date()).whole
}

fn Model.grow(edit self) {
  rate = @world.kg(look_up(@world.growth, @date()))
  for i, field in @world.fields {
    growth = i128(@world.area(field)) * rate
    @outcome.balances[i].grown += growth
    @outcome.balances[i].remaining += growth
  }
}

// Of the open fields that have some grass to spare, and at least this much, returns the first that
// has the most.
fn Model.best_field(self, at_least: i128 = 0) -> Int? {
  var best: Int? = none, most: i128 = 0
  for i in 0..@world.fields.size {
    if @is_open(i) and @spare(i) >= at_least and @spare(i) > most {
      best = i
      most = @spare(i)
    }
  }

  best
}

fn Model.move_to(edit self, next: Int) {
  if @herd_in is some(here) { @rested[here] = -1 }
  @outcome.moves.push(Step { date: @date(), from: @herd_in, to: next, spare: @spare(next) })
  @herd_in = next
  @days_here = 0
}

fn Model.move_on_if_due(edit self) {
  is_due = @herd_in is not none and @world.max_stay is some(days) and @days_here >= days
  if is_due and @best_field(at_least: @outcome.need) is some(next) { @move_to(next) }
}

// Returns how much of the day's need the grass didn't meet.
fn Model.graze(edit self) -> i128 {
  var hunger = @outcome.need
  while hunger > 0 {
    if @herd_in is some(here) and @spare(here) > 0 {
      grazed = min(hunger, @spare(here))
      @outcome.balances[here].eaten += grazed
      @outcome.balances[here].remaining -= grazed
      hunger -= grazed
    } else {
      next = @best_field() else break
      @move_to(next)
    }
  }

  hunger
}

// Takes up to this much from the batches that are ready, and returns what it took.
fn Model.feed_silage(edit self, wanted: i128) -> i128 {
  date = @date()
  var fed: i128 = 0
  for edit batch in @batches {
    if batch.ready > date { continue }
    share = min(batch.left, wanted - fed)
    batch.left -= share
    fed += share
  }

  if fed > 0 { @outcome.fed.push((date, fed)) }
  fed
}

fn Model.mow(edit self) {
  pit = @world.pit else return
  cutting = @world.cutting else return
  cut_at = look_up(cutting, @date()) else return
  for i, field in @world.fields {
    amount = @spare(i)
    cover = @outcome.balances[i].remaining / @world.area(field)
    if not @is_open(i) or amount <= 0 or cover < @world.kg(cut_at, 10) { continue }

    @outcome.balances[i].cut += amount
    @outcome.balances[i].remaining = @outcome.balances[i].residual
    @rested[i] = -1
    share = amount * pit.loss_percent / 100
    lost = share - share % kilogram
    ready = @world.date(@day + pit.wait_days + 1)
    @outcome.cuts.push(Harvest { date: @date(), field: i, ready, amount, lost })
    @batches.push(Batch { ready, left: amount - lost })
  }
}

fn Model.end_day(edit self) {
  for edit days in @rested { days += 1 }
  @days_here += 1
  @day += 1
}

fn Model.stock(self) -> Stock? {
  pit = try @world.pit
  Stock { starting: @world.starting_silage(pit), remaining: @batches.sum(batch => batch.left) }
}

pub fn name_of(field: Int) -> Text { "Field{field}" }

// Writes a figure as a file has it.
fn World.cell(self, figure: Int) -> Text {
  whole = "{if figure < 0 { "-" } else { "" }}{figure.abs() / one}"
  if @places == 0 { return whole }
  "{whole}.{(figure.abs() % one).zero_pad(4).first_bytes(@places)}"
}

// A table can't repeat a start, so this writes the first row for each, which `look_up` finds.
fn season_lines<T: Plain>(rows: [Row<T>], cell: fn(T) -> Text) -> Text {
  var text = "", starts = Set<Start>()
  for row in rows {
    if starts.add(row.start) {
      text.add("{row.start.month},{row.start.day},{cell(row.value)}\n")
    }
  }

  text
}

fn World.paddock_lines(self) -> Text {
  var text = ""
  for i, field in @fields {
    figures = [@area(field), @cover(field), @figure(field.height)].map(figure => @cell(figure))
    grazed: Text = if field.days_since_grazed is some(days) { "{@date(-days)}" } else { "" }
    text.add("{name_of(i)},{figures.join(",")},{grazed}\n")
  }

  text
}

fn World.herd_lines(self) -> Text {
  @herd.map(group => "{@scaled(group.count)},{@cell(@kg(group.appetite))}\n").join("")
}

fn World.silage_line(self) -> Text {
  pit = @pit else panic("the farm has no silage.csv")
  "{@cell(@kg(pit.starting, 100))},{pit.loss_percent},{pit.wait_days}\n"
}

fn World.cutting_lines(self) -> Text {
  rows = @cutting else panic("the farm has no cutting.csv")
  season_lines(rows, cut_at => cut_at.map(cover => @cell(@kg(cover, 10))) else "")
}

pub fn World.has(self, sheet: Sheet) -> Bool {
  match sheet {
    :silage => @pit is not none
    :cutting => @pit is not none and @cutting is not none
    else => true
  }
}

pub fn World.file(self, sheet: Sheet) -> Text {
  match sheet {
    :paddocks => "name,area_ha,cover_kg_ha,residual_cm,last_grazed\n" + @paddock_lines()
    :herd => "count,appetite_kg\n" + @herd_lines()
    :conversion => "kg_ha_per_cm,base_kg_ha\n{@cell(@per_cm())},{@cell(@base())}\n"
    :growth => "month,day,growth_kg_ha\n" + season_lines(@growth, rate => @cell(@kg(rate)))
    :rest => "month,day,rest_days\n" + season_lines(@rest, days => "{days.whole}")
    :silage => "store_kg,loss_percent,wait_days\n" + @silage_line()
    :cutting => "month,day,cut_at_kg_ha\n" + @cutting_lines()
  }
}

fn World.actual(self) -> Outcome {
  var farm = farm_files.read_farm(
    @date(0),
    sheet => @file(sheet),
    sheet => if @has(sheet) { :present } else { :absent },
  )
  farm.herd_in = @first_field().map(at => Size(at))
  farm.max_stay = @max_stay.map(days => StayDays(days))
  projection = project(farm, @date(0), @date(day_count - 1))
  store = projection.store
  Outcome {
    need: projection.farm.daily_need,
    moves: projection.moves.map(move => Step {
      date: move.date,
      from: move.from.map(at => Int(at)),
      to: move.to,
      spare: move.spare_grass,
    }),
    shortfalls: projection.shortfalls.map(short => (short.date, i128(short.amount))),
    balances: projection.paddocks.map(paddock => Balance {
      starting: paddock.starting,
      grown: paddock.grown,
      eaten: paddock.eaten,
      cut: paddock.cut,
      remaining: paddock.grass,
      residual: paddock.residual,
    }),
    cuts: store.cuts.map(cut => Harvest {
      date: cut.date,
      field: cut.paddock,
      ready: cut.date.plus_days(store.settings.wait_days + 1)
        else panic("that's near the first day"),
      amount: cut.amount,
      lost: cut.lost,
    }),
    fed: store.meals.map(meal => (meal.date, i128(meal.amount))),
    stock: projection.farm.silage.map(settings => Stock {
      starting: settings.starting,
      remaining: store.remaining(),
    }),
  }
}

fn World.check(self) {
  if @expected() is some(outcome) {
    expect @actual() == outcome
  } else {
    expect @actual() fails BadSheet {
      message: "residual_cm: must convert to a cover from 0 to 10000000",
      ..,
    }
  }
}

fn whole(number: Small) -> Quantity { Quantity { whole: number } }

// Covers and residuals then both go up in tens.
const ten_per_cm = Stick { per_cm: whole(5), base: whole(0), is_base_negative: false }

fn World.in_round_numbers(self) -> World {
  World { ..self, stick: ten_per_cm, places: 0, is_vast: false }
}

test "a projection matches the model on any farm" (world: World) { world.check() }

test "a projection matches the model in round numbers, where ties are commonest" (world: World) {
  world.in_round_numbers().check()
}

// A world that always has a pit and a cutting table.
pub data Cutter { base: World, pit: Pit, cutting: Few<Row<Quantity?>>, is_round: Bool }

fn Cutter.world(self) -> World {
  world = World { ..@base, pit: @pit, cutting: @cutting }
  if @is_round { world.in_round_numbers() } else { world }
}

// This world is likely to feed what it cuts, which few others do: it has nothing in store at first,
// and a herd in one group.
pub fn Cutter.living_on_its_cuts(self) -> World {
  World { ..@world(), herd: [@base.herd[0]], pit: Pit { ..@pit, starting: whole(0) } }
}

test "a projection matches the model on a farm that cuts silage" (cutter: Cutter) {
  cutter.world().check()
}

test "a projection matches the model on a farm that lives on its own silage" (cutter: Cutter) {
  cutter.living_on_its_cuts().check()
}

// A world whose herd is likely to be moved on with grass left: it has a stay, and one animal.
pub data Mover { base: World, max_stay: Stay, appetite: Quantity }

pub fn Mover.world(self) -> World {
  World { ..@base, herd: [Group { count: 1, appetite: @appetite }], max_stay: @max_stay }
}

test "a projection matches the model on a farm that moves the herd on" (mover: Mover) {
  mover.world().check()
}

test "a season that starts on 29 February is still in force the next January" {
  world = World {
    fields: [Field { area: 1, cover: whole(0), height: whole(0), days_since_grazed: none }],
    herd: [Group { count: 0, appetite: whole(0) }],
    stick: ten_per_cm,
    growth: [Row { start: :january, value: whole(1) }, Row { start: :leap_day, value: whole(0) }],
    rest: [Row { start: :year_end, value: whole(0) }],
    is_leap_year: false,
    starts_in: none,
    places: 0,
    is_vast: false,
  }

  // The grass only grows from 15 January to 28 February.
  expect world.actual().balances[0].remaining == 45 * kilogram
  world.check()
}
