// A report as it's stored: what the station sent, and which of that a set has since rejected.
import server/store
import ./quantity { in_hundredths, Quantity, Value }
import ./report { Values }

pub data Observation {
  values: Values,
  rejected: Rejections = Rejections {},
  biased: Rejections = Rejections {},  // those of the rejected values that were withheld as biased
}

pub Observation is store.Row {
  version = 3
  fn upgrade(take old: ObservationV2) -> Observation {
    values = Values {
      temperature: old.values.temperature.map(in_hundredths),
      pressure: old.values.pressure.map(in_hundredths),
      wind_speed: old.values.wind_speed.map(in_hundredths),
      wind_direction: old.values.wind_direction.map(in_hundredths),
    }

    Observation { values, rejected: old.rejected, biased: old.biased }
  }
}

// These are flags and not a list, since the server may hold two million of them.
pub data Rejections {
  temperature: Bool = false,
  pressure: Bool = false,
  wind_speed: Bool = false,
  wind_direction: Bool = false,
}

pub fn Rejections.has(self, quantity: Quantity) -> Bool {
  match quantity {
    :temperature => @temperature
    :pressure => @pressure
    :wind_speed => @wind_speed
    :wind_direction => @wind_direction
  }
}

pub fn Rejections.add(edit self, quantity: Quantity) {
  claim every other: Quantity { @has(other) == (other == quantity or (old self).has(other)) }

  match quantity {
    :temperature => @temperature = true
    :pressure => @pressure = true
    :wind_speed => @wind_speed = true
    :wind_direction => @wind_direction = true
  }
}

// ## What earlier releases stored

// Their values were in tenths.
data ValuesV1 { temperature: Value?, pressure: Value?, wind_speed: Value?, wind_direction: Value? }

data ObservationV2 {
  values: ValuesV1,
  rejected: Rejections = Rejections {},
  biased: Rejections = Rejections {},
}

// The first release stored only the values.
pub ObservationV2 is store.Row {
  version = 2
  fn upgrade(take old: ValuesV1) -> ObservationV2 { ObservationV2 { values: old } }
}
