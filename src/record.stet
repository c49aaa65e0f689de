// A station's record: how its sensors have done in the sets' tests.
import ./leaning { Test }
import ./quantity { Quantity }

// One set's tests of a station.
pub data Tests {
  temperature: Test? = none,
  pressure: Test? = none,
  wind_speed: Test? = none,
  wind_direction: Test? = none,
}

pub fn Tests.of(self, quantity: Quantity) -> Test? {
  match quantity {
    :temperature => @temperature
    :pressure => @pressure
    :wind_speed => @wind_speed
    :wind_direction => @wind_direction
  }
}

// A station's tests with their sets' cutoffs, oldest first.
pub type Record = List<(Moment, Tests)>
