// A station's record: how its sensors have done in the sets' tests.
import ./leaning { Lean, Test }
import ./quantity { Quantity }
import ./schedule { Period }

// A bias takes this many tests that lean one way.
const min_leaning_tests = 6

// One of them has to be among this many of the latest, so that a repaired sensor soon comes back.
const recent_tests = 3

// One set's tests of a station.
pub data Tests {
  temperature: Test? = none,
  pressure: Test? = none,
  wind_speed: Test? = none,
  wind_direction: Test? = none,
}

pub fn Tests.of(self, quantity: Quantity) -> Test? {
  match quantity {
    :temperature => @temperature
    :pressure => @pressure
    :wind_speed => @wind_speed
    :wind_direction => @wind_direction
  }
}

// A station's tests with their sets' cutoffs, oldest first.
pub type Record = List<(Moment, Tests)>

// A sensor leaned this way in `leaning` of its `total` tests. An opposite test leans every way.
pub data Bias { lean: Lean, leaning: Size, total: Size }

// What a station's record shows of each of its sensors, in the order of the quantities.
pub type Biases = [Bias?; 4]

// `record` has the tests of the period before `cutoff`.
pub fn biases_in(record: Record, cutoff: Moment, period: Period) -> Biases {
  claim every quantity: Quantity {
    is_bias_of(result[Int(quantity)], leans_of(record, quantity), cutoff, period)
  }

  // A sensor is never withheld for one spell of odd weather that's shorter than half the period,
  // nor once it has passed three tests running.
  claim every quantity: Quantity {
    leans = leans_of(record, quantity)
    if result[Int(quantity)] is not none {
      (any (time, lean) in leans { lean is not :level and time + period / 2 <= cutoff })
        and any i in max(leans.size - 3, 0)..leans.size { leans[i].1 is not :level }
    }
  }

  [
    bias_in(record, :temperature, cutoff, period),
    bias_in(record, :pressure, cutoff, period),
    bias_in(record, :wind_speed, cutoff, period),
    bias_in(record, :wind_direction, cutoff, period),
  ]
}

// The rule's limits are written out again, so that a slip in the code can't change both.
spec fn is_bias_of(bias: Bias?, leans: [(Moment, Lean)], cutoff: Moment, period: Period) -> Bool {
  Bias { lean, leaning, total } = bias
    else return not is_steadily(:high, leans, cutoff, period)
      and not is_steadily(:low, leans, cutoff, period)

  lean is not :level
    and is_steadily(lean, leans, cutoff, period)
    and leaning == leans.count(((_, other)) => counts_toward(lean, other))
    and total == leans.size
}

spec fn is_steadily(way: Lean, leans: [(Moment, Lean)], cutoff: Moment, period: Period) -> Bool {
  count = leans.count(((_, lean)) => counts_toward(way, lean))
  count >= 6
    and 4 * count >= 3 * leans.size
    and (any (time, lean) in leans {
      counts_toward(way, lean) and 2 * (cutoff - time).micros() >= period.micros()
    })
    and any i in leans.size - 3..leans.size { counts_toward(way, leans[i].1) }
}

spec fn counts_toward(way: Lean, lean: Lean) -> Bool { lean == way or lean is :opposite }

spec fn leans_of(record: [(Moment, Tests)], quantity: Quantity) -> [(Moment, Lean)] {
  record.filter_map(((time, tests)) => (time, (try tests.of(quantity)).lean))
}

fn bias_in(record: Record, quantity: Quantity, cutoff: Moment, period: Period) -> Bias? {
  claim is_bias_of(result, leans_of(record, quantity), cutoff, period)

  leans = record.filter_map(((time, tests)) => (time, (try tests.of(quantity)).lean))

  // An opposite bias is a high and a low one too, and comes first so that the detail names it.
  bias_toward(:opposite, leans, cutoff, period)
    else bias_toward(:high, leans, cutoff, period)
    else bias_toward(:low, leans, cutoff, period)
}

fn bias_toward(way: Lean, leans: [(Moment, Lean)], cutoff: Moment, period: Period) -> Bias? {
  leaning = leans.count(((_, lean)) => lean.goes(way))
  is_biased = leaning >= min_leaning_tests
    and leaning * 4 >= leans.size * 3
    and leans.any(((time, lean)) => lean.goes(way) and (cutoff - time) * 2 >= period)
    and leans.last_items(recent_tests).any(((_, lean)) => lean.goes(way))
  if is_biased { Bias { lean: way, leaning, total: leans.size } } else { none }
}
