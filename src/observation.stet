// A report as it's stored: what the station sent, and which of that a set has since rejected.
import server/store
import ./quantity { Quantity }
import ./report { Values }

pub data Observation {
  values: Values,
  rejected: Rejections = Rejections {},
  biased: Rejections = Rejections {},  // those of the rejected values that were withheld as biased
}

// The first release stored only the values.
pub Observation is store.Row {
  version = 2
  fn upgrade(take old: Values) -> Observation { Observation { values: old } }
}

// A biased sensor still follows the weather, so its withheld values say how it has moved.
pub fn Observation.is_own_past(self, quantity: Quantity) -> Bool {
  not @rejected.has(quantity) or @biased.has(quantity)
}

// These are flags and not a list, since the server may hold two million of them.
pub data Rejections {
  temperature: Bool = false,
  pressure: Bool = false,
  wind_speed: Bool = false,
  wind_direction: Bool = false,
}

pub fn Rejections.has(self, quantity: Quantity) -> Bool {
  match quantity {
    :temperature => @temperature
    :pressure => @pressure
    :wind_speed => @wind_speed
    :wind_direction => @wind_direction
  }
}

pub fn Rejections.add(edit self, quantity: Quantity) {
  claim every other: Quantity { @has(other) == (other == quantity or (old self).has(other)) }

  match quantity {
    :temperature => @temperature = true
    :pressure => @pressure = true
    :wind_speed => @wind_speed = true
    :wind_direction => @wind_direction = true
  }
}
