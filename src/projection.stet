// Runs a farm forward a day at a time. A paddock is known by its position in the farm's list.
import time { Date }
import unicode
import ./amounts { Figure, Mass }
import ./paddock { Paddock }
import ./rotation
import ./seasons { Seasons }

pub type RestDays = Int where it >= 0

// The farm on the first morning.
pub data Farm {
  paddocks: List<Paddock>,
  daily_need: Mass,         // For the whole herd.
  growth: Seasons<Figure>,  // In kg per hectare per day.
  rest: Seasons<RestDays>,
  herd_in: Size? = none,  // If it's in no paddock, the first move brings it in.
} where herd_in is not some(at) or at < paddocks.size

// Finds a paddock by its name, whatever its case.
pub fn Farm.find(self, name: Str) -> Size? {
  @paddocks.find_where(paddock => unicode.name_key(paddock.name) == unicode.name_key(name))
}

// `feed` is what the new paddock had above its residual when the herd arrived.
pub data Move { date: Date, from: Size?, to: Size, feed: Mass }
pub data Shortfall { date: Date, amount: Mass }

pub type Projection {
  pub readonly farm: Farm,
  pub readonly today: Date,
  pub readonly paddocks: List<Paddock>,
  pub readonly herd_in: Size?,
  pub readonly moves: List<Move>,
  pub readonly shortfalls: List<Shortfall>,
}

// Leaves one paddock, whose rest begins, for another.
fn Projection.move_herd(edit self, to: Size) {
  if @herd_in is some(from) { @paddocks[from].start_rest(@today) }
  @moves.push(Move { date: @today, from: @herd_in, to, feed: @paddocks[to].feed() })
  @herd_in = to
}

// Grazes the paddock that the herd is in, and returns how much it still wants.
fn Projection.graze(edit self, wanted: Mass) -> Mass {
  at = @herd_in else return wanted
  wanted - @paddocks[at].graze(wanted)
}

// The herd moves on whenever it's hungry and its paddock is bare, so it may move several times.
fn Projection.feed_herd(edit self) {
  rest_days = seasons.on(@farm.rest, @today).value
  var hunger = @graze(@farm.daily_need)
  while hunger > 0 {
    next = rotation.best_paddock(@paddocks, @today, rest_days) else break
    @move_herd(next)
    hunger = @graze(hunger)
  }

  if hunger > 0 { @shortfalls.push(Shortfall { date: @today, amount: hunger }) }
}

fn Projection.start_day(edit self, date: Date) {
  @today = date
  rate = seasons.on(@farm.growth, date).value
  for edit paddock in @paddocks { paddock.grow(rate) }
}

// Projects the days from `first` to `last`, including both.
pub fn project(take farm: Farm, first: Date, last: Date) -> Projection {
  var projection = Projection {
    paddocks: farm.paddocks,
    herd_in: farm.herd_in,
    farm,
    today: first,
    moves: [],
    shortfalls: [],
  }

  for date in first.through(last) {
    projection.start_day(date)
    projection.feed_herd()
  }

  projection
}
