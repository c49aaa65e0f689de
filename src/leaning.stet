// Tests a set's readings against their panels, once the vote is over, to see which way each leans.
import ./comparison { Difference, Site }
import ./jury
import ./quantity { Quantity, Tenths }
import ./screening { Verdict }
import ./stations { Neighbor, Network }

// A test takes a panel of this many, and so does a lean.
pub const min_panel_size = 3

// A direction that's further than this from a neighbor's is both above and below it, since the
// short way around flips at 180°.
const max_one_sided_turn: Tenths = 135.0

// Only a vane can be `opposite`, which is to lean both ways.
pub type Lean = high | low | level | opposite

pub fn Lean.goes(self, way: Lean) -> Bool { self == way or self is :opposite }

// `offset` is the median of the reading's differences from its neighbors.
pub data Test { lean: Lean, offset: Tenths }

// The lists and the result have an item for each of the network's stations. `verdicts` are the
// final ones on the readings at `sites`.
pub fn test_all(
  network: Network,
  quantity: Quantity,
  sites: [Site?],
  verdicts: [Verdict],
) -> List<Test?> {
  require sites.size == verdicts.size == network.stations.size

  claim result.size == sites.size

  // Just the readings that aren't impossible, stuck, calm or a jump are tested, whatever their
  // verdicts.
  claim every i, test in result {
    if sites[i] is some(own) and own.reading.finding is not :faulty(_) | :jump(_) {
      is_test_of(
        test,
        quantity,
        differences_of(own, network.neighbors[i], quantity, sites, verdicts),
      )
    } else {
      test is none
    }
  }

  List.filled_by(sites.size, i => {
    own = try sites[i]
    if own.reading.finding is not :steady { return none }
    test_from(quantity, differences_of(own, network.neighbors[i], quantity, sites, verdicts))
  })
}

// ## The rules, for claims
// Their limits are written out again, so that a slip in the code can't change both.

spec fn panel_of(neighbors: [Neighbor], verdicts: [Verdict]) -> [Neighbor] {
  jury.first_eight(
    neighbors.filter(
      neighbor => verdicts.get(neighbor.station) is some(:accepted(_) | :unchecked(_))
    )
  )
}

spec fn is_test_of(test: Test?, quantity: Quantity, differences: [Difference]) -> Bool {
  Test { lean, offset } = test else return differences.size < 3
  differences.size >= 3
    and is_lean_of(lean, quantity, differences)
    and is_lower_median(offset, differences.map(difference => difference.amount))
}

spec fn is_lean_of(lean: Lean, quantity: Quantity, differences: [Difference]) -> Bool {
  above = count_above(quantity, differences)
  below = count_below(quantity, differences)
  (lean is :high | :opposite) == (above >= 3 and differences.size - above <= 1)
    and (lean is :low | :opposite) == (below >= 3 and differences.size - below <= 1)
}

spec fn count_above(quantity: Quantity, differences: [Difference]) -> Int {
  differences.count(difference => {
    2 * difference.amount.units > difference.room.units or is_backward(quantity, difference)
  })
}

spec fn count_below(quantity: Quantity, differences: [Difference]) -> Int {
  differences.count(difference => {
    -2 * difference.amount.units > difference.room.units or is_backward(quantity, difference)
  })
}

spec fn is_backward(quantity: Quantity, difference: Difference) -> Bool {
  tenths = difference.amount.units.abs()
  quantity is :wind_direction and tenths > 1_350 and 2 * tenths > difference.room.units
}

spec fn is_lower_median(median: Tenths, amounts: [Tenths]) -> Bool {
  2 * amounts.count(amount => amount < median) < amounts.size
    and 2 * amounts.count(amount => amount <= median) >= amounts.size
}

// A close neighbor is on neither side, and only a vane's can be on both.
proof fn sides_add_up(quantity: Quantity, differences: [Difference]) {
  require every difference in differences { difference.room > 0 }

  spec above = count_above(quantity, differences)
  spec below = count_below(quantity, differences)
  claim max(above, below)
    <= differences.size
      - differences.count(difference => 2 * difference.amount.units.abs() <= difference.room.units)

  claim quantity is :wind_direction or above + below <= differences.size

  if differences.size > 0 { sides_add_up(quantity, differences[..differences.size - 1]) }
}

// ## The tests

fn differences_of(
  own: Site,
  neighbors: [Neighbor],
  quantity: Quantity,
  sites: [Site?],
  verdicts: [Verdict],
) -> List<Difference> {
  // They're from just the eight nearest neighbors that weren't rejected.
  claim result.size == panel_of(neighbors, verdicts).size
  claim every i, neighbor in panel_of(neighbors, verdicts) {
    sites[neighbor.station] is some(other)
      and result[i] == comparison.difference(quantity, own, other, neighbor.distance)
  }

  claim every difference in result { difference.room > 0 }

  panel = jury.choose_panel(
    neighbors,
    neighbor => verdicts[neighbor.station] is :accepted(_) | :unchecked(_),
  )
  panel.map(neighbor => {
    other = sites[neighbor.station] else panic("a reading that's kept was sent")
    comparison.difference(quantity, own, other, neighbor.distance)
  })
}

fn test_from(quantity: Quantity, differences: [Difference]) -> Test? {
  proved require every difference in differences { difference.room > 0 }
  claim is_test_of(result, quantity, differences)
  claim quantity is :wind_direction or result?.lean is not some(:opposite)

  // Weather that two neighbors share never counts against a sensor.
  claim if differences.count(
    difference => 2 * difference.amount.units.abs() <= difference.room.units
  ) >= 2 {
    result?.lean is none | some(:level)
  }

  proof sides_add_up(quantity, differences)
  if differences.size < min_panel_size { return none }
  offset = lower_median(differences.map(difference => difference.amount))
  Test { lean: lean_of(quantity, differences), offset }
}

fn lower_median(amounts: [Tenths]) -> Tenths {
  require not amounts.is_empty()
  claim is_lower_median(result, amounts)

  sorted = amounts.sorted()
  middle = (sorted.size - 1) / 2
  sorted[middle]
}

// One neighbor may be off in the same way, but two are taken for real weather.
fn lean_of(quantity: Quantity, differences: [Difference]) -> Lean {
  claim is_lean_of(result, quantity, differences)

  needed = max(min_panel_size, differences.size - 1)
  above = differences.count(
    difference => difference.amount * 2 > difference.room or is_two_sided(quantity, difference)
  )
  below = differences.count(
    difference => difference.amount * -2 > difference.room or is_two_sided(quantity, difference)
  )
  match (above >= needed, below >= needed) {
    (true, true) => :opposite
    (true, false) => :high
    (false, true) => :low
    (false, false) => :level
  }
}

fn is_two_sided(quantity: Quantity, difference: Difference) -> Bool {
  claim result == is_backward(quantity, difference)

  turn = difference.amount.abs()
  quantity is :wind_direction and turn > max_one_sided_turn and turn * 2 > difference.room
}
