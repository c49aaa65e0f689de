// Compares one station's reading with a neighbor's.
import ./history { Finding, Reading }
import ./quantity { AirTemperature, Quantity, Tenths, usual_air, Value }
import ./stations { Height, Kilometers }

// How far two good readings may differ once both are brought to sea level. It grows with the
// distance between them, with their difference in height and with the time between them.
data Tolerance { base: Tenths, per_100_km: Tenths, per_100_m: Tenths, per_hour: Tenths }

table tolerance_for(quantity: Quantity) -> Tolerance {
  :temperature    => Tolerance { base: 4.0, per_100_km: 3.0, per_100_m: 0.5, per_hour: 2.0 }
  :pressure       => Tolerance { base: 2.0, per_100_km: 4.0, per_100_m: 2.0, per_hour: 2.0 }
  :wind_speed     => Tolerance { base: 5.0, per_100_km: 3.0, per_100_m: 2.0, per_hour: 2.0 }
  :wind_direction => Tolerance { base: 60.0, per_100_km: 30.0, per_100_m: 10.0, per_hour: 30.0 }
}

// On a still winter night, cold air pools in the valleys, and a fell's top can be far warmer. This
// takes the place of `per_100_m` when the higher station is the warmer.
const inversion_per_100_m: Tenths = 3.0

// Cold air is denser, so most of the doubt over how pressure falls with height goes once the
// temperature is known. This then takes the place of `per_100_m`.
const known_air_per_100_m: Tenths = 0.5

// A front may have reached a neighbor this long before it reached the station.
const front_travel_time = 1h

// A reading, the height at which it was taken, and the temperature there if that was accepted.
pub data Site { reading: Reading, height: Height, air: AirTemperature? = none }

// `gap` is how far apart the readings are, at sea level.
pub data Comparison { gap: Tenths, agrees: Bool }

// Returns whether `other` supports `own`.
pub fn compare(quantity: Quantity, own: Site, other: Site, distance: Kilometers) -> Comparison {
  // Equal readings at one height always agree, however they got there.
  claim if own.height == other.height and own.reading.value == other.reading.value { result.agrees }

  // On level ground, a steady thermometer is never vouched for by one that's over 9 °C away, and
  // never contradicted by one that's within 4 °C.
  claim if quantity is :temperature
      and own.height == other.height
      and own.reading.finding is :steady {
    apart = (own.reading.value - other.reading.value).abs()
    (apart > 4 or result.agrees)
      and (apart <= 9
        or not result.agrees
        or (own.reading.time - other.reading.time).seconds().abs() > 3_600)
  }

  // A jump can open a wider gap than that, but can't excuse one that was already there.
  claim if quantity is :temperature
      and own.height == other.height
      and own.reading.finding is :jump(from)
      and (own.reading.time - other.reading.time).seconds().abs() <= 3_600
      and result.agrees {
    (own.reading.value - other.reading.value).abs() <= 9
      or any sample in other.reading.track { (from.value - sample.value).abs() <= 9 }
  }

  // A neighbor that's near where a jump ended, and far from where it began, confirms it, whatever
  // is known of that neighbor's past.
  claim if quantity is :temperature
      and own.height == other.height
      and own.reading.finding is :jump(from)
      and (own.reading.time - other.reading.time).seconds().abs() <= 3_600
      and (own.reading.value - other.reading.value).abs() <= 4
      and (from.value - other.reading.value).abs() > 9 {
    result.agrees
  }

  pair = Pair(quantity, own, other, distance)
  Difference { amount, room } = pair.difference(own.reading.value, other.reading.value)
  gap = amount.abs()
  Comparison { gap, agrees: gap <= allowed_gap(pair, own.reading, other.reading, room) }
}

// `amount` is a reading less its neighbor's, at sea level. `room` is how far two steady readings
// from those sites may differ.
pub data Difference { amount: Tenths, room: Tenths }

pub fn difference(quantity: Quantity, own: Site, other: Site, distance: Kilometers) -> Difference {
  claim result.room > 0

  // It's the difference and the room that the vote goes by, for a reading that hasn't jumped.
  claim if compare(quantity, own, other, distance) returns vote {
    vote.gap == result.amount.abs()
      and (own.reading.finding is :jump(_) or vote.agrees == (vote.gap <= result.room))
  }

  Pair(quantity, own, other, distance).difference(own.reading.value, other.reading.value)
}

// A neighbor's jump may be from a value that was withheld, so its finding mustn't count for or
// against a reading.
pub proof fn neighbors_finding_is_ignored(
  quantity: Quantity,
  own: Site,
  other: Site,
  distance: Kilometers,
  finding: Finding,
) {
  spec changed = Site { ..other, reading: Reading { ..other.reading, finding } }
  claim compare(quantity, own, changed, distance) == compare(quantity, own, other, distance)
  claim difference(quantity, own, changed, distance) == difference(quantity, own, other, distance)
}

// All that a comparison depends on, apart from the two values.
data Pair {
  quantity: Quantity,
  own_height: Height,
  other_height: Height,
  air: AirTemperature?,
  distance: Kilometers,
  seconds_apart: Int,
}

fn Pair.new(quantity: Quantity, own: Site, other: Site, distance: Kilometers) -> Pair {
  Pair {
    quantity,
    own_height: own.height,
    other_height: other.height,
    air: air_between(own.air, other.air),
    distance,
    seconds_apart: (own.reading.time - other.reading.time).seconds().abs(),
  }
}

fn Pair.difference(self, own: Value, other: Value) -> Difference {
  own_level = @quantity.at_sea_level(own, @own_height, @air else usual_air)
  other_level = @quantity.at_sea_level(other, @other_height, @air else usual_air)
  rise = @own_height - @other_height

  Tolerance { base, per_100_km, per_100_m, per_hour } = tolerance_for(@quantity)
  height_allowance = match @quantity {
    :temperature if (own_level > other_level) == (rise > 0) => inversion_per_100_m
    :pressure if @air is not none => known_air_per_100_m
    else => per_100_m
  }

  room = base
    + (per_100_km * @distance).div(100, :down)
    + (height_allowance * rise.abs()).div(100, :down)
    + (per_hour * @seconds_apart).div(3_600, :down)
  Difference { amount: @quantity.difference(own_level, other_level), room }
}

// Whether two steady readings with these values would agree.
fn Pair.would_agree(self, own: Value, other: Value) -> Bool {
  Difference { amount, room } = @difference(own, other)
  amount.abs() <= room
}

fn air_between(a: AirTemperature?, b: AirTemperature?) -> AirTemperature? {
  (some(first), some(second)) = (a, b) else return a else b
  AirTemperature.of((first + second).div(2, :down)) else panic("a mean is in range")
}

// A jump that the neighbor shares is weather, which hits some places harder than others, so it gets
// more room. But a faulty sensor follows the weather too, so the two must have agreed before it.
// A neighbor that hasn't moved that way, and still reads as the station did before, speaks against
// the jump, and gives it less room.
fn allowed_gap(pair: Pair, own: Reading, other: Reading, tolerance: Tenths) -> Tenths {
  :jump(from) = own.finding else return tolerance
  change = own.value - from.value
  since = from.time - front_travel_time
  starts =
    other.track.filter(start => start.time >= since and is_like(other.value - start.value, change))
  if starts.any(start => pair.would_agree(from.value, start.value)) {
    tolerance + change.abs().div(2, :down)
  } else if starts.is_empty() and pair.would_agree(from.value, other.value) {
    tolerance.div(2, :down)
  } else {
    tolerance
  }
}

// Whether a move goes the same way as a change, and at least half as far.
fn is_like(moved: Tenths, change: Tenths) -> Bool {
  (moved > 0) == (change > 0) and moved.abs() * 2 >= change.abs()
}
