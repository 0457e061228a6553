// A building, and the coats of paint that its tenants have left on it.
import ./directory { Business }
import ./trades { Trade }
import ./weathering { Remains, fits, fresh_paint, singles_out }

pub const first_year = 1930
pub const last_year = 1989
pub type Year = Int where first_year <= it <= last_year

pub type Ending = failed | sold | moved(lot: Size) | lasted

// One business's stay in one building, which includes both its first year and its last.
pub data Stay { business: Business, owner: Text, first: Year, last: Year, ending: Ending }
  where first <= last

pub fn Stay.covers(self, year: Int) -> Bool { @first <= year <= @last }

pub data Layer { stay: Stay, remains: Remains }

// What a camera sees of a building, apart from its roof.
pub type Front = unbuilt | empty | emblem(Trade)

// The layers are listed from the bare wall outward.
pub type Building { pub readonly built_as: Trade, pub readonly layers: List<Layer> }
  // Each business had gone before any that's painted over it arrived.
  claim every outer in 0..@layers.size {
    every inner in 0..outer { @layers[inner].stay.last < @layers[outer].stay.first }
  }
  // A letter that survives is the one that was painted in that place.
  claim every layer in @layers { fits(layer.remains, layer.stay.business.name) }

// An empty lot, on which this trade will be the first to build.
pub fn Building.new(built_as: Trade) -> Building { Building { built_as, layers: [] } }

pub fn Building.is_standing(self, year: Int) -> Bool {
  @layers.size > 0 and @layers[0].stay.first <= year
}

// Whether nobody is there in this year, or due later.
pub fn Building.is_free_from(self, year: Int) -> Bool {
  claim result == every layer in @layers { layer.stay.last < year }

  @layers.is_empty() or @layers[@layers.size - 1].stay.last < year
}

// The layer of the business that's there in this year.
pub fn Building.layer_in(self, year: Int) -> Size? {
  claim result is none or (result else 0) < @layers.size
  claim every depth, layer in @layers {
    (result == depth) == (layer.stay.first <= year <= layer.stay.last)
  }

  @layers.find_where(layer => layer.stay.covers(year))
}

pub fn Building.front_in(self, year: Int) -> Front {
  claim (result == :unbuilt) == every layer in @layers { year < layer.stay.first }
  claim every trade: Trade {
    (result == :emblem(trade)) == any layer in @layers {
      layer.stay.first <= year <= layer.stay.last and layer.stay.business.trade == trade
    }
  }

  if @layer_in(year) is some(depth) { return :emblem(@layers[depth].stay.business.trade) }
  if @is_standing(year) { :empty } else { :unbuilt }
}

// Paints a business's name over the others. It stays for good, unless it's closed.
pub fn Building.open(edit self, business: Business, owner: Str, year: Year) {
  require @is_free_from(year)
  proved require every layer in @layers { layer.stay.last < year }
  claim @built_as == old @built_as and @layers.size == old @layers.size + 1
  claim every depth, layer in old @layers { @layers[depth] == layer }
  claim @layers[@layers.size - 1].stay
    == Stay { business, owner, first: year, last: last_year, ending: :lasted }

  stay = Stay { business, owner, first: year, last: last_year, ending: :lasted }
  @layers.push(Layer { stay, remains: fresh_paint(business.name) })
}

// Makes this the last year of the newest business, if that's open in it.
pub fn Building.close(edit self, year: Year, ending: Ending) {
  claim @built_as == old @built_as and @layers.size == old @layers.size
  claim every depth, was in old @layers {
    if depth == @layers.size - 1 and was.stay.first <= year <= was.stay.last {
      @layers[depth] == Layer { ..was, stay: Stay { ..was.stay, last: year, ending } }
    } else {
      @layers[depth] == was
    }
  }

  if @layers.is_empty() { return }
  top = @layers.size - 1
  if not @layers[top].stay.covers(year) { return }
  @layers[top].stay = Stay { ..@layers[top].stay, last: year, ending }
}

// Wears each layer at the places that `exposed` lists for it.
pub fn Building.weather(edit self, exposed: [List<Int>], names: [Text]) {
  require exposed.size == @layers.size
  claim @layers.size == old @layers.size
  claim every depth, layer in @layers { layer.stay == old @layers[depth].stay }
  claim every layer in @layers { singles_out(layer.remains, layer.stay.business.name, names) }

  for depth in 0..@layers.size {
    name = copy @layers[depth].stay.business.name
    @layers[depth].remains = weathering.weather(name, exposed[depth], names)
  }
}
