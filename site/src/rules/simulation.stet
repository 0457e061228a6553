// Sixty years of businesses opening, moving and failing, played out a year at a time.
import random { Rng }
import ./building { Building, Ending, Year, first_year, last_year }
import ./directory { Business }
import ./draws
import ./people { Chapter, Family }
import ./times { Era, era_of }
import ./trades { Trade }

// A stranger won't take a wall that has this many coats. The family may add one more.
const crowded_wall = 4
const shortest_stay = 4
const chance_of_moving = 0.06

// Where a sign is. Lots count from the west, and depths from the bare wall.
pub data Place { lot: Size, depth: Size }

pub data History {
  buildings: List<Building>,
  family_places: List<Place>,  // One for each Chapter, in order.
  bypass_year: Year,
}

// Each of these places has a sign. The first went up in the first year, each of the others went up
// the year after the one before it was left, and the last was kept to the end.
pub spec fn is_unbroken(buildings: [Building], places: [Place]) -> Bool {
  (every place in places {
    place.lot < buildings.size and place.depth < buildings[place.lot].layers.size
  })
    and every i, place in places {
      stay = buildings[place.lot].layers[place.depth].stay
      (i > 0 or stay.first == first_year)
        and if places.get(i + 1) is some(next) {
          stay.last + 1 == buildings[next.lot].layers[next.depth].stay.first
        } else {
          stay.last == last_year
        }
    }
}

// A business that's settled on before the first year, so that nobody else takes its name.
data Plan { business: Business, year: Year }

type Simulation {
  rng: Rng,
  family: Family,
  unused: List<Business>,
  history: History,
  family_plans: List<Plan> = [],
  builders: Map<Size, Plan> = Map(),
}
  claim is_unbroken(@history.buildings, @history.family_places)

// The next four facts are carried from year to year. They show that a building is free whenever a
// business opens in it: a builder's lot is still bare, a tenant looks for a vacancy, and whoever
// the family buys out had arrived by the year before, and so can be closed then.

// The plans are as they were settled before the first year. No stranger is to build on a lot that
// the family will build on.
spec fn Simulation.is_planned(self) -> Bool {
  @family_plans.size == Chapter.all.size
    and @family_plans[Int(Chapter.arrival)].year == first_year
    and (every later in 0..@family_plans.size {
      every earlier in 0..later { @family_plans[earlier].year < @family_plans[later].year }
    })
    and @family_plans[Int(Chapter.motel)].business.trade == :motel
    and every lot, _ in @builders {
      lot < @history.buildings.size
        and @history.buildings[lot].built_as != :motel
        and @history.buildings[lot].built_as != @family_plans[0].business.trade
    }
}

// Every sign that's up was painted before this year.
spec fn Simulation.is_before(self, year: Int) -> Bool {
  every building in @history.buildings {
    every layer in building.layers { layer.stay.first < year }
  }
}

// The family has a place for each chapter that was due before this year, and for no other.
spec fn Simulation.is_on_schedule(self, year: Int) -> Bool {
  @history.family_places.size <= @family_plans.size
    and every i, plan in @family_plans { (i < @history.family_places.size) == (plan.year < year) }
}

// A lot stays bare until its builder's turn, and the next turn is this lot's in this year.
spec fn Simulation.awaits_builders(self, year: Int, next_lot: Int) -> Bool {
  every lot, plan in @builders {
    if plan.year > year or (plan.year == year and lot >= next_lot) {
      lot < @history.buildings.size and @history.buildings[lot].layers.is_empty()
    }
  }
}

pub fn run(take rng: Rng, listed: [Business], family: Family) -> History {
  claim result.family_places.size == Chapter.all.size
  claim is_unbroken(result.buildings, result.family_places)

  var roofs: List<Trade> = Trade.all
  rng.shuffle(edit roofs)
  history = History {
    buildings: roofs.map(trade => Building(trade)),
    family_places: [],
    bypass_year: draws.between(edit rng, 1965, 1969),
  }

  var simulation = Simulation { rng, family, unused: listed, history }
  simulation.plan_family()
  simulation.plan_builders()
  for year in first_year..=last_year { simulation.live_through(year) }

  simulation.history
}

fn Simulation.plan_family(edit self) {
  proved require @family_plans.is_empty() and @builders.is_empty()
  proved require 1965 <= @history.bypass_year <= 1969
  claim @is_planned() and @history == old @history and @builders.is_empty()

  var earlier_trades = List<Trade>()
  for chapter in Chapter.all {
    trades = people.trades_for(chapter).filter(trade => not earlier_trades.has(trade))
    business = if draws.choice(edit @rng, trades) is some(trade) {
      @take_name(trade)
    } else {
      @family_plans[@family_plans.size - 1].business
    }

    earlier_trades.push(business.trade)
    year = @opening_year(chapter)
    @family_plans.push(Plan { business, year })
  }
}

fn Simulation.opening_year(edit self, chapter: Chapter) -> Year {
  match chapter {
    :arrival => first_year
    :kitchen => draws.between(edit @rng, 1937, 1940)
    :expansion => draws.between(edit @rng, 1945, 1947)
    :motel => draws.between(edit @rng, 1951, 1954)
    :aftermath => @history.bypass_year + draws.between(edit @rng, 2, 4)
    :homecoming => draws.between(edit @rng, 1979, 1983)
  }
}

// The family builds its first place and the motel. Strangers build the rest.
fn Simulation.plan_builders(edit self) {
  proved require @is_planned()
  claim @is_planned() and @history == old @history

  for lot in 0..@history.buildings.size {
    trade = @history.buildings[lot].built_as
    if trade == :motel or trade == @family_plans[0].business.trade { continue }
    plan = Plan { business: @take_name(trade), year: trade.since + @rng.below(4) }
    @builders[lot] = plan
  }
}

// Everything happens on New Year's Day, so whoever leaves had the year before as their last.
fn Simulation.live_through(edit self, year: Year) {
  proved require @is_planned() and @is_before(year) and @awaits_builders(year, 0)
  proved require @is_on_schedule(year)
  claim @is_planned() and @is_before(year + 1) and @awaits_builders(year + 1, 0)
  claim @is_on_schedule(year + 1)

  if @family_plans.find_where(plan => plan.year == year) is some(index) {
    @begin_chapter(Chapter.all[index], year)
  }

  era = era_of(year, @history.bypass_year)
  for lot in 0..@history.buildings.size { @test_tenant(lot, year, era) }
  for lot in 0..@history.buildings.size { @seek_tenant(lot, year, era) }
}

fn Simulation.begin_chapter(edit self, chapter: Chapter, year: Year) {
  proved require @is_planned() and @is_before(year) and @awaits_builders(year, 0)
  proved require @is_on_schedule(year) and @family_plans[Int(chapter)].year == year
  claim @is_planned() and @is_before(year + 1) and @awaits_builders(year, 0)
  claim @is_on_schedule(year + 1)

  business = copy @family_plans[Int(chapter)].business
  lot = @family_lot(chapter, business.trade, year)
  if @history.family_places.last() is some(left) {
    ending: Ending = match chapter {
      :expansion => :moved(lot)
      :aftermath => :failed
      else => :sold
    }

    @history.buildings[left.lot].close(year - 1, ending)
    @history.buildings[lot].close(year - 1, :sold)
  }

  @history.family_places.push(Place { lot, depth: @history.buildings[lot].layers.size })
  @history.buildings[lot].open(business, @family.owner(chapter), year)
}

// The family never goes back to a building, and would sooner rent an empty one than buy one out.
fn Simulation.family_lot(edit self, chapter: Chapter, trade: Trade, year: Year) -> Size {
  claim identical(self, Simulation { ..old self, rng: @rng }) and result < @history.buildings.size
  claim if chapter is :arrival | :motel {
    @history.buildings[result].built_as == trade
  } else {
    not @history.buildings[result].layers.is_empty()
  }

  if chapter is :arrival | :motel {
    return @history.buildings.find_where(building => building.built_as == trade)
      else panic("every trade has a lot")
  }

  var lots = @lots_where(building => building.is_standing(year - 1))
  lots.retain(lot => not @history.family_places.any(place => place.lot == lot))
  @rng.shuffle(edit lots)
  lots.min_by(
    lot => (not @history.buildings[lot].is_free_from(year), @history.buildings[lot].layers.size)
  ) else panic("several buildings are up before the family first moves")
}

// A stranger's business may fail, or move to an empty building.
fn Simulation.test_tenant(edit self, lot: Size, year: Year, era: Era) {
  proved require @is_planned() and @is_before(year + 1) and @awaits_builders(year, 0)
  claim @is_planned() and @is_before(year + 1) and @awaits_builders(year, 0)
  claim @history.family_places == old @history.family_places and @family_plans == old @family_plans
  claim @history.buildings.size == old @history.buildings.size

  depth = @history.buildings[lot].layer_in(year) else return
  if @history.family_places.has(Place { lot, depth }) { return }
  stay = copy @history.buildings[lot].layers[depth].stay
  if year - stay.first < shortest_stay { return }

  if draws.chance(edit @rng, era.failing) {
    @history.buildings[lot].close(year - 1, :failed)
  } else if draws.chance(edit @rng, chance_of_moving) {
    choices = @lots_where(
      building => is_for_rent(building, year)
        and building.layers.all(layer => layer.stay.business != stay.business)
    )
    to = draws.choice(edit @rng, choices) else return
    @history.buildings[lot].close(year - 1, :moved(to))
    @history.buildings[to].open(stay.business, stay.owner, year)
  }
}

fn Simulation.seek_tenant(edit self, lot: Size, year: Year, era: Era) {
  proved require @is_planned() and @is_before(year + 1) and @awaits_builders(year, lot)
  claim @is_planned() and @is_before(year + 1) and @awaits_builders(year, lot + 1)
  claim @history.family_places == old @history.family_places and @family_plans == old @family_plans
  claim @history.buildings.size == old @history.buildings.size

  business = @newcomer(lot, year, era) else return
  owner = people.stranger(edit @rng)
  @history.buildings[lot].open(business, owner, year)
}

fn Simulation.newcomer(edit self, lot: Size, year: Year, era: Era) -> Business? {
  if @builders.get(lot) is some(plan) and plan.year == year { return plan.business }
  if not is_for_rent(@history.buildings[lot], year) or not draws.chance(edit @rng, era.opening) {
    return none
  }

  trades = Trade.all.filter(
    trade => trade.since <= year and @unused.any(business => business.trade == trade)
  )
  @take_name(try draws.choice(edit @rng, trades))
}

fn is_for_rent(building: Building, year: Year) -> Bool {
  building.is_standing(year) and building.is_free_from(year) and building.layers.size < crowded_wall
}

fn Simulation.lots_where(self, is_wanted: fn(Building) -> Bool) -> List<Size> {
  var lots = List<Size>()
  for lot, building in @history.buildings {
    if is_wanted(building) { lots.push(lot) }
  }

  lots
}

fn Simulation.take_name(edit self, trade: Trade) -> Business {
  business = draws.choice(edit @rng, @unused.filter(other => other.trade == trade))
    else panic("the directory has names to spare")
  @unused.retain(other => other != business)
  business
}
