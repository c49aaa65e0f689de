// Compares one station's reading with a neighbor's.
import ./history { Reading }
import ./quantity { AirTemperature, Quantity, Tenths, usual_air }
import ./stations { Height, Kilometers }

// How far two good readings may differ once both are brought to sea level. It grows with the
// distance between them, with their difference in height and with the time between them.
data Tolerance { base: Tenths, per_100_km: Tenths, per_100_m: Tenths, per_hour: Tenths }

table tolerance_for(quantity: Quantity) -> Tolerance {
  :temperature    => Tolerance { base: 4.0, per_100_km: 3.0, per_100_m: 0.5, per_hour: 2.0 }
  :pressure       => Tolerance { base: 2.0, per_100_km: 4.0, per_100_m: 2.0, per_hour: 2.0 }
  :wind_speed     => Tolerance { base: 5.0, per_100_km: 3.0, per_100_m: 2.0, per_hour: 2.0 }
  :wind_direction => Tolerance { base: 60.0, per_100_km: 30.0, per_100_m: 10.0, per_hour: 30.0 }
}

// On a still winter night, cold air pools in the valleys, and a fell's top can be far warmer. This
// takes the place of `per_100_m` when the higher station is the warmer.
const inversion_per_100_m: Tenths = 3.0

// Cold air is denser, so most of the doubt over how pressure falls with height goes once the
// temperature is known. This then takes the place of `per_100_m`.
const known_air_per_100_m: Tenths = 0.5

// A front may have reached a neighbor this long before it reached the station.
const front_travel_time = 1h

// A reading, the height at which it was taken, and the temperature there if that was accepted.
pub data Site { reading: Reading, height: Height, air: AirTemperature? = none }

// `gap` is how far apart the readings are, at sea level.
pub data Comparison { gap: Tenths, agrees: Bool }

// Returns whether `other` supports `own`.
pub fn compare(quantity: Quantity, own: Site, other: Site, distance: Kilometers) -> Comparison {
  // Equal readings at one height always agree, however they got there.
  claim if own.height == other.height and own.reading.value == other.reading.value { result.agrees }

  // On level ground, a steady thermometer is never vouched for by one that's over 9 °C away, and
  // never contradicted by one that's within 4 °C.
  claim if quantity is :temperature
      and own.height == other.height
      and own.reading.finding is :steady {
    apart = (own.reading.value - other.reading.value).abs()
    (apart > 4 or result.agrees)
      and (apart <= 9
        or not result.agrees
        or (own.reading.time - other.reading.time).seconds().abs() > 3_600)
  }

  // A jump can open a wider gap than that, but can't excuse one that was already there.
  claim if quantity is :temperature
      and own.height == other.height
      and own.reading.finding is :jump(from)
      and (own.reading.time - other.reading.time).seconds().abs() <= 3_600
      and result.agrees {
    (own.reading.value - other.reading.value).abs() <= 9
      or any sample in other.reading.track { (from.value - sample.value).abs() <= 9 }
  }

  air = air_between(own.air, other.air)
  own_level = quantity.at_sea_level(own.reading.value, own.height, air else usual_air)
  other_level = quantity.at_sea_level(other.reading.value, other.height, air else usual_air)
  rise = own.height - other.height
  seconds_apart = (own.reading.time - other.reading.time).seconds().abs()

  Tolerance { base, per_100_km, per_100_m, per_hour } = tolerance_for(quantity)
  height_allowance = match quantity {
    :temperature if (own_level > other_level) == (rise > 0) => inversion_per_100_m
    :pressure if air is not none => known_air_per_100_m
    else => per_100_m
  }

  tolerance = base
    + (per_100_km * distance).div(100, :down)
    + (height_allowance * rise.abs()).div(100, :down)
    + (per_hour * seconds_apart).div(3_600, :down)
  gap = quantity.gap(own_level, other_level)
  Comparison { gap, agrees: gap <= allowed_gap(own.reading, other.reading, tolerance) }
}

fn air_between(a: AirTemperature?, b: AirTemperature?) -> AirTemperature? {
  (some(first), some(second)) = (a, b) else return a else b
  AirTemperature.of((first + second).div(2, :down)) else panic("a mean is in range")
}

// A jump that the neighbor shares is weather, which hits some places harder than others, so it gets
// more room. One that it doesn't share has to land close to the neighbor, as a sensor does when it
// recovers.
fn allowed_gap(own: Reading, other: Reading, tolerance: Tenths) -> Tenths {
  :jump(from) = own.finding else return tolerance
  change = own.value - from.value
  if shares_change(other, change, from.time - front_travel_time) {
    tolerance + change.abs().div(2, :down)
  } else {
    tolerance.div(2, :down)
  }
}

// Whether a reading has moved the same way since then, and at least half as far.
fn shares_change(reading: Reading, change: Tenths, since: Moment) -> Bool {
  reading.track.any(sample => {
    moved = reading.value - sample.value
    sample.time >= since and (moved > 0) == (change > 0) and moved.abs() * 2 >= change.abs()
  })
}
