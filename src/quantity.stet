// What the stations measure, and how far it's physically possible to go.
import ./stations { Height }

// A number with one decimal place. A Value's range is far wider than any weather, so that a faulty
// sensor's value can be stored, and then rejected with a reason.
pub type Tenths = Decimal(1)
pub type Value = Tenths where -1_000_000 <= it <= 1_000_000

// A value as its station sent it. It's screened and published as a Value.
pub type Hundredths = Decimal(2)
pub type SentValue = Hundredths where -1_000_000 <= it <= 1_000_000

pub fn rounded(sent: SentValue) -> Value {
  claim is_nearest_tenth(result, sent)

  Tenths.units(sent.div(10, :half_up).units)
}

// A half goes away from zero.
pub spec fn is_nearest_tenth(value: Value, sent: SentValue) -> Bool {
  excess = value.units * 10 - sent.units
  if sent >= 0 { -5 < excess <= 5 } else { -5 <= excess < 5 }
}

pub fn in_hundredths(value: Value) -> SentValue {
  claim result.units == value.units * 10 and rounded(result) == value

  Hundredths.units(value.units * 10)
}

// In degrees Celsius, hectopascals at the station's own height, meters a second, and degrees
// clockwise from north.
pub type Quantity = temperature | pressure | wind_speed | wind_direction

// The standard atmosphere's cooling with height.
const cooling_per_km: Tenths = 6.5

// Pressure falls by a factor of e over this many meters for each kelvin of the air's temperature.
const scale_height_per_kelvin = 29.27

// The limits of this and of `is_possible` leave a margin beyond the Nordic records.
pub type AirTemperature = Tenths where -60 <= it <= 45

// What to assume when the air's temperature isn't known.
pub const usual_air: AirTemperature = -5.0

// What a sensor at this height would read at sea level. No simple rule does that for wind.
pub fn Quantity.at_sea_level(
  self,
  value: Value,
  height: Height,
  air: AirTemperature = usual_air,
) -> Tenths {
  match self {
    :temperature => value + (cooling_per_km * height).div(1_000, :half_even)
    :pressure => {
      scale_height = scale_height_per_kelvin * (273.15 + F64(air.units) / 10.0)
      scaled = F64(value.units) * (F64(height) / scale_height).exp()
      Tenths.units(scaled.round().to_int() else panic("a value and a height are small"))
    }
    :wind_speed | :wind_direction => value
  }
}

pub fn Quantity.is_possible(self, value: Value, height: Height) -> Bool {
  match self {
    :temperature => AirTemperature.of(value) is not none
    :pressure => 900 <= @at_sea_level(value, height) <= 1_090
    :wind_speed => 0 <= value <= 75
    :wind_direction => 0 <= value <= 360
  }
}

// How far `a` is above `b`. For directions it's the short way around, with clockwise positive and
// opposites at +180.
pub fn Quantity.difference(self, a: Tenths, b: Tenths) -> Tenths {
  claim if self is :wind_direction {
    -180 < result <= 180 and (a.units - b.units - result.units) % 3_600 == 0
  } else {
    result == a - b
  }

  if self is not :wind_direction { return a - b }
  clockwise = Tenths.units((a - b).units.floor_mod(3_600))
  if clockwise > 180 { clockwise - 360 } else { clockwise }
}
