// Gives each reading of one quantity its verdict.
import ./comparison { Site }
import ./history { Reading }
import ./jury { Opinion, Panel }
import ./quantity { Quantity }
import ./stations { Network }

pub type Reason = impossible | stuck(since: Moment) | calm | contradicted(Panel)
pub type Verdict = missing | accepted(Panel) | unchecked(Panel) | rejected(Reason)

// `readings` and the result have an item for each of the network's stations.
pub fn screen(network: Network, quantity: Quantity, readings: [Reading?]) -> List<Verdict> {
  require readings.size == network.stations.size

  opinions = List.filled_by(readings.size, i => opinions_of(i, network, quantity, readings))
  stands = jury.deliberate(opinions)
  List.filled_by(
    readings.size,
    i => verdict_on(readings[i], stands[i], jury.panel_for(opinions[i], stands)),
  )
}

// Only a reading that has passed its own checks is compared with others.
fn site_of(station: Size, network: Network, readings: [Reading?]) -> Site? {
  reading = try readings[station]
  match reading.finding {
    :steady | :jump(_) => Site { reading, height: network.stations[station].height }
    :impossible | :stuck(_) | :calm => none
  }
}

fn opinions_of(
  station: Size,
  network: Network,
  quantity: Quantity,
  readings: [Reading?],
) -> List<Opinion> {
  own = site_of(station, network, readings) else return []
  network.neighbors[station].filter_map(neighbor => {
    other = try site_of(neighbor.station, network, readings)
    Opinion {
      neighbor: neighbor.station,
      comparison: comparison.compare(quantity, own, other, neighbor.distance),
    }
  })
}

fn verdict_on(reading: Reading?, stands: Bool, take panel: Panel) -> Verdict {
  finding = reading?.finding else return :missing
  match finding {
    :impossible => :rejected(:impossible)
    :stuck(since) => :rejected(:stuck(since))
    :calm => :rejected(:calm)
    :steady | :jump(_) => {
      if not stands { return :rejected(:contradicted(panel)) }
      if panel.confirms() { :accepted(panel) } else { :unchecked(panel) }
    }
  }
}
