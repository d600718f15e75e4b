// What the parents supply about one school run. Each number's range is checked here, where it comes
// in. The upper limits are far above any real run's, and keep all the arithmetic exact in 64 bits.

pub module

import json { Json }
import ./src/groups

pub const max_families = groups.max_members

// An amount in any currency that has cents.
pub type Money = Decimal(2)
pub type Cost = Money where 0 <= it <= 1_000_000_000

// Distances can be in any unit, as long as the rate is for the same one.
pub type Length = Decimal(3)
pub type Distance = Length where 0 <= it <= 100_000
pub type Rate = Decimal(4) where 0 <= it <= 100_000
pub type Riders = Int where 0 <= it <= 10_000

// The name of a family, a place or an extra. Names have to match exactly.
pub type Name = Text where not is_blank(it), "can't be blank"

// Direction marks count as blank too, since the report leaves them out.
fn is_blank(name: Str) -> Bool {
  name.chars.all(char => char is '\u{200e}' | '\u{200f}' | '\u{61c}' or "{char}".is_blank())
}

pub data Trip {
  driver: Name,  // The family that drove and paid for everything. It needn't have riders.
  start: Name,
  pickup_order: List<Name>,  // Stops, each listed once. One where nobody gets in is skipped.
  school: Name,
  return_to: Name? = none,  // Where the car goes after school, if that drive is shared too.
  running_costs: RunningCosts,
  parking: Cost = 0,  // What the driver paid to park. It's split among the families in the car.
  families: Families,
  roads: List<Road>,
}

pub type Families = List<Family> where it.size <= max_families, "can't be more than eight"

pub data RunningCosts { per_distance: Rate, per_rider: Cost = 0 }

pub data Family { name: Name, stop: Name, riders: Riders, extras: Extras = [] }

// Something that the driver paid for on behalf of one family.
pub data Extra { name: Name, cost: Cost }
pub type Extras = List<Extra> where it.size <= 1_000_000

// The drive from one place to another. It serves for the way back too, unless that has its own
// Road.
pub data Road { from: Name, to: Name, distance: Distance, toll: Cost = 0 }

pub Trip is Json

// Why a trip can't be priced.
pub type Problem =
  | repeated_family(Text)
  | unknown_driver(Text)
  | repeated_stop(Text)
  | not_picked_up(family: Text, stop: Text)
  | unknown_place(Text)
  | repeated_road(from: Text, to: Text)
  | road_to_itself(Text)
  | missing_road(from: Text, to: Text)

pub Problem is Shown {
  fn text(self) -> Text {
    match self {
      :repeated_family(name) => "two families are named \"{name}\""
      :unknown_driver(name) => "the driver, \"{name}\", isn't one of the families"
      :repeated_stop(stop) => "\"{stop}\" is in the pickup order twice"
      :not_picked_up(family, stop) =>
        "\"{family}\" has riders at \"{stop}\", which isn't in the pickup order"
      :unknown_place(place) => "a road leads to \"{place}\", which isn't a place in this trip"
      :repeated_road(from, to) => "the road from \"{from}\" to \"{to}\" is listed twice"
      :road_to_itself(place) =>
        "the road from \"{place}\" to itself can't have a distance or a toll"
      :missing_road(from, to) => "the distance from \"{from}\" to \"{to}\" is missing"
    }
  }
}

// Whether the trip's parts agree. It may still lack a road.
internal spec fn Trip.is_sound(self) -> Bool {
  @has_sound_families() and @has_sound_pickup_order() and @has_sound_roads()
}

spec fn Trip.has_sound_families(self) -> Bool {
  @families.all_distinct(family => family.name) and @families.any(family => family.name == @driver)
}

spec fn Trip.has_sound_pickup_order(self) -> Bool {
  @pickup_order.all_distinct(stop => stop)
    and @families.all(family => family.riders == 0 or @pickup_order.has(family.stop))
}

spec fn Trip.has_sound_roads(self) -> Bool {
  @roads.all_distinct(road => (road.from, road.to))
    and @roads.all(road => @mentions(road.from) and @mentions(road.to) and not is_costly_loop(road))
}

// Whether what the problem says about the trip's parts is true.
internal spec fn Trip.has_fault(self, problem: Problem) -> Bool {
  match problem {
    :repeated_family(name) => any j, family in @families {
      family.name == name and any i in 0..j { @families[i].name == name }
    }
    :unknown_driver(name) => name == @driver and @families.all(family => family.name != name)
    :repeated_stop(name) => any j, stop in @pickup_order {
      stop == name and any i in 0..j { @pickup_order[i] == name }
    }
    :not_picked_up(name, stop) => @pickup_order.all(listed => listed != stop)
      and @families.any(family => family.name == name and family.stop == stop and family.riders > 0)
    :unknown_place(place) =>
      not @mentions(place) and @roads.any(road => road.from == place or road.to == place)
    :repeated_road(from, to) => any j, road in @roads {
      road.from == from
        and road.to == to
        and any i in 0..j { @roads[i].from == from and @roads[i].to == to }
    }
    :road_to_itself(place) => @roads.any(road => road.from == place and is_costly_loop(road))
    :missing_road(_, _) => false
  }
}

spec fn Trip.mentions(self, place: Text) -> Bool {
  place == @start
    or place == @school
    or (@return_to is some(last) and place == last)
    or @pickup_order.any(stop => stop == place)
    or @families.any(family => family.stop == place)
}

spec fn is_costly_loop(road: Road) -> Bool {
  road.from == road.to and (road.distance != 0 or road.toll != 0)
}

// Refuses a trip whose parts don't agree. A missing road is only found as the routes are priced.
internal fn Trip.check(self) fails Problem {
  claim succeeds == @is_sound()
  claim if fails problem { @has_fault(problem) }

  @check_families()
  @check_pickup_order()
  @check_roads()
}

fn Trip.check_families(self) fails Problem {
  claim succeeds == @has_sound_families()
  claim if fails problem { @has_fault(problem) }

  if first_repeat(@families.map(family => family.name)) is some(name) {
    fail :repeated_family(name)
  }

  if not @families.any(family => family.name == @driver) { fail :unknown_driver(@driver) }
}

fn Trip.check_pickup_order(self) fails Problem {
  claim succeeds == @has_sound_pickup_order()
  claim if fails problem { @has_fault(problem) }

  if first_repeat(@pickup_order) is some(stop) { fail :repeated_stop(stop) }
  for family in @families {
    if family.riders > 0 and not @pickup_order.has(family.stop) {
      fail :not_picked_up(family.name, family.stop)
    }
  }
}

fn Trip.check_roads(self) fails Problem {
  claim succeeds == @has_sound_roads()
  claim if fails problem { @has_fault(problem) }

  check_roads_among(@roads, @places())
}

internal fn first_repeat(names: [Name]) -> Name? {
  claim (result is none) == names.all_distinct(name => name)
  claim if result is some(repeat) {
    any j, name in names {
      name == repeat and any i in 0..j { names[i] == repeat }
    }
  }

  var seen = Set<Text>()
  for at, name in names {
    invariant every other: Text {
      seen.has(other) == any i in 0..at { names[i] == other }
    }

    // No name so far was a repeat.
    invariant names[..at].all_distinct(each => each)

    if not seen.add(name) { return name }
  }

  none
}

internal fn check_roads_among(roads: [Road], places: Set<Text>) fails Problem {
  var listed = Set<(Text, Text)>()
  for at, road in roads {
    invariant every ends: (Text, Text) {
      listed.has(ends) == any i in 0..at { (roads[i].from, roads[i].to) == ends }
    }

    invariant roads[..at].all_distinct(each => (each.from, each.to))

    // If a misspelled way back were ignored, it would silently get the price of the way there.
    if not places.has(road.from) { fail :unknown_place(road.from) }
    if not places.has(road.to) { fail :unknown_place(road.to) }
    if not listed.add((road.from, road.to)) { fail :repeated_road(road.from, road.to) }

    // A full table of distances has zeros down its diagonal, so those are accepted.
    if road.from == road.to and (road.distance > 0 or road.toll > 0) {
      fail :road_to_itself(road.from)
    }
  }
}

fn Trip.places(self) -> Set<Text> {
  claim every place: Text { result.has(place) == @mentions(place) }

  var places = Set<Text>()
  places.add(@start)
  places.add(@school)
  if @return_to is some(place) { places.add(place) }
  for stop in @pickup_order { places.add(stop) }
  for family in @families { places.add(family.stop) }
  places
}
