// One paddock's grass and rest. Only this module can grow, graze or cut the grass.
import time { Date }
import ./amounts { Figure, Mass, weigh }

pub type Paddock {
  pub readonly name: Text,
  pub readonly area_ha: Figure,
  pub readonly residual: Mass,
  pub readonly starting: Mass,
  pub readonly grown: Mass,
  pub readonly eaten: Mass,
  pub readonly cut: Mass,
  pub readonly grass: Mass,
  pub readonly rest_began: Date?,  // None if it has never needed a rest.
}
  // **Balance.** Starting grass plus growth, less what's eaten and cut, equals what remains.
  claim @starting + @grown - @eaten - @cut == @grass

  // **Residual.** A paddock may start below its residual, but never is once it's grazed or cut.
  claim (@eaten == 0 and @cut == 0) or @grass >= @residual

pub spec fn total_eaten(paddocks: [Paddock]) -> Int { paddocks.sum(paddock => paddock.eaten) }
pub spec fn total_cut(paddocks: [Paddock]) -> Int { paddocks.sum(paddock => paddock.cut) }

// Both covers are in kg per hectare.
pub fn Paddock.new(
  name: Str,
  area_ha: Figure,
  cover: Figure,
  residual_cover: Figure,
  last_grazed: Date? = none,
) -> Paddock {
  claim result.name == name and result.area_ha == area_ha and result.rest_began == last_grazed
  claim result.starting == area_ha.units * cover.units
  claim result.residual == area_ha.units * residual_cover.units
  claim result.grown == 0 and result.eaten == 0 and result.cut == 0

  grass = weigh(area_ha, cover)
  residual = weigh(area_ha, residual_cover)
  Paddock {
    name,
    area_ha,
    residual,
    starting: grass,
    grown: 0,
    eaten: 0,
    cut: 0,
    grass,
    rest_began: last_grazed,
  }
}

// Returns what there is to eat: all the grass above the residual.
pub fn Paddock.spare_grass(self) -> Mass {
  claim if @grass <= @residual { result == 0 } else { @residual + result == @grass }

  max(@grass - @residual, 0)
}

// Whether this is the same field as `other`, whatever has grown or been taken since.
pub spec fn Paddock.is_same_field(self, other: Paddock) -> Bool {
  @name == other.name
    and @area_ha == other.area_ha
    and @residual == other.residual
    and @starting == other.starting
}

pub fn Paddock.grow(edit self, kg_per_ha: Figure) {
  claim @grown == old @grown + @area_ha.units * kg_per_ha.units
  claim @eaten == old @eaten and @cut == old @cut
  claim @rest_began == old @rest_began and @is_same_field(old self)

  growth = weigh(@area_ha, kg_per_ha)
  @grown += growth
  @grass += growth
}

// Feeds a herd that wants this much, and returns what it ate.
pub fn Paddock.graze(edit self, wanted: Mass) -> Mass {
  claim result == min(wanted, (old self).spare_grass())
  claim @eaten == old @eaten + result and @cut == old @cut
  claim @grown == old @grown and @rest_began == old @rest_began and @is_same_field(old self)

  grazed = min(wanted, @spare_grass())
  @eaten += grazed
  @grass -= grazed
  grazed
}

pub fn Paddock.start_rest(edit self, today: Date) {
  claim @rest_began == today
  claim @grown == old @grown and @eaten == old @eaten and @cut == old @cut
  claim @is_same_field(old self)

  @rest_began = today
}

// Cuts all the grass above the residual, which begins a rest, and returns how much that was.
pub fn Paddock.mow(edit self, today: Date) -> Mass {
  claim result == (old self).spare_grass()
  claim @cut == old @cut + result and @rest_began == today
  claim @grown == old @grown and @eaten == old @eaten and @is_same_field(old self)

  crop = @spare_grass()
  @cut += crop
  @grass -= crop
  @start_rest(today)
  crop
}

// The day that a rest begins and the day of return aren't days of rest.
pub fn Paddock.is_rested(self, today: Date, rest_days: Int) -> Bool {
  began = @rest_began else return true
  time.days_between(began, today) > rest_days
}
