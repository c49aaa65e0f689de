// Tests a set's readings against the neighbors that it keeps, to see which way each one leans.
import ./comparison { Difference, Site }
import ./history { Reading }
import ./quantity { AirTemperature, Quantity, Tenths }
import ./screening { Verdict }
import ./stations { Neighbor, Network }

// A reading is tested against its nearest neighbors whose readings are kept, up to this many.
const max_witnesses = 8

// A test takes this many neighbors, and so does a lean.
pub const min_witnesses = 3

pub type Lean = high | low | level

// `offset` is the median of the reading's differences from its neighbors.
pub data Test { lean: Lean, offset: Tenths }

// The lists and the result have an item for each of the network's stations. `verdicts` are the
// final ones on `readings`.
pub fn test_all(
  network: Network,
  quantity: Quantity,
  readings: [Reading?],
  air: [AirTemperature?],
  verdicts: [Verdict],
) -> List<Test?> {
  require readings.size == air.size == verdicts.size == network.stations.size

  sites = List.filled_by(readings.size, i => {
    readings[i].map(reading => Site { reading, height: network.stations[i].height, air: air[i] })
  })

  List.filled_by(sites.size, i => {
    own = try sites[i]
    if own.reading.finding is not :steady | :biased(_) { return none }
    test_from(differences_of(own, network.neighbors[i], quantity, sites, verdicts))
  })
}

fn differences_of(
  own: Site,
  neighbors: [Neighbor],
  quantity: Quantity,
  sites: [Site?],
  verdicts: [Verdict],
) -> List<Difference> {
  kept = neighbors.filter(neighbor => verdicts[neighbor.station] is :accepted(_) | :unchecked(_))
  kept.first_items(max_witnesses).map(neighbor => {
    other = sites[neighbor.station] else panic("a reading that's kept was sent")
    comparison.difference(quantity, own, other, neighbor.distance)
  })
}

fn test_from(differences: [Difference]) -> Test? {
  if differences.size < min_witnesses { return none }
  amounts = differences.map(difference => difference.amount).sorted()
  Test { lean: lean_of(differences), offset: amounts[(amounts.size - 1) / 2] }
}

// One neighbor may be off in the same way, but two are taken for real weather.
fn lean_of(differences: [Difference]) -> Lean {
  needed = max(min_witnesses, differences.size - 1)
  above = differences.count(difference => difference.amount * 2 > difference.room)
  below = differences.count(difference => difference.amount * -2 > difference.room)
  if above >= needed { :high } else if below >= needed { :low } else { :level }
}
