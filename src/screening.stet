// Gives each reading of one quantity its verdict.
part proofs/screening

import ./comparison { Site }
import ./history { Fault, Finding }
import ./jury { Opinion, Panel }
import ./quantity { Quantity }
import ./record { Bias }
import ./stations { Neighbor, Network }

pub type Reason = faulty(Fault) | biased(Bias) | contradicted(Panel)
pub type Verdict = missing | accepted(Panel) | unchecked(Panel) | rejected(Reason)

// The lists and the result have an item for each of the network's stations. `biases` has each
// sensor's bias, if it's to be withheld for one.
pub fn screen(
  network: Network,
  quantity: Quantity,
  sites: [Site?],
  biases: [Bias?],
) -> List<Verdict> {
  require sites.size == biases.size == network.stations.size

  claim result.size == sites.size

  // A reading is rejected for the fault that was found, whatever its neighbors say, or else for its
  // sensor's bias unless it's a jump. A verdict is missing only if the reading is.
  claim every i, verdict in result {
    match (sites[i]?.reading.finding, biases[i]) {
      (none, _) => verdict is :missing
      (some(:faulty(fault)), _) => verdict == :rejected(:faulty(fault))
      (some(:steady), some(bias)) => verdict == :rejected(:biased(bias))
      (some(:steady), none) | (some(:jump(_)), _) =>
        verdict is :accepted(_) | :unchecked(_) | :rejected(:contradicted(_))
    }
  }

  // A rejected reading is never used as evidence.
  claim every verdict in result {
    every opinion in evidence_for(verdict) {
      result[opinion.neighbor] is :accepted(_) | :unchecked(_)
    }
  }

  // The evidence on a sound reading comes from just its eight nearest neighbors that weren't
  // rejected.
  claim every i, verdict in result {
    if is_sound(sites[i], biases[i]) {
      voters(evidence_for(verdict))
        == jury.first_eight(kept_neighbors(network.neighbors[i], result))
    }
  }

  // No station is heard twice, or about itself.
  claim every i, verdict in result {
    not voters(evidence_for(verdict)).has(i) and has_no_repeats(voters(evidence_for(verdict)))
  }

  // Each opinion is the comparison of those two stations' own readings.
  claim every i, verdict in result {
    every opinion in evidence_for(verdict) {
      is_true_opinion(
        opinion,
        only_sound(sites, biases)[i],
        network.neighbors[i],
        quantity,
        only_sound(sites, biases),
      )
    }
  }

  // Two supporters are needed to accept a reading, and are always enough.
  claim every verdict in result {
    (verdict is :accepted(_))
      == (evidence_for(verdict).count(opinion => opinion.comparison.agrees) >= 2)
  }

  // Three dissenters are needed to vote one out.
  claim every verdict in result {
    if verdict is :rejected(:contradicted(panel)) {
      panel.opinions.count(opinion => not opinion.comparison.agrees) >= 3
    }
  }

  // A sound reading from a station with too few neighbors is unchecked.
  claim every i, verdict in result {
    if is_sound(sites[i], biases[i]) {
      (network.neighbors[i].size >= 2 or verdict is :unchecked(_))
        and (network.neighbors[i].size >= 3 or verdict is :unchecked(_) | :accepted(_))
    }
  }

  // A cold snap is accepted, whatever the stations outside it say.
  claim every bloc: List<Bool> {
    if is_shared_weather(bloc, network, quantity, only_sound(sites, biases)) {
      every i in 0..bloc.size {
        if bloc[i] { result[i] is :accepted(_) }
      }
    }
  }

  // A reading that a bloc outvotes is rejected.
  claim every bloc: List<Bool> {
    all_sound = only_sound(sites, biases)
    if is_shared_weather(bloc, network, quantity, all_sound) {
      every i in 0..bloc.size {
        if is_outvoted(all_sound[i], network.neighbors[i], quantity, all_sound, bloc) {
          result[i] is :rejected(:contradicted(_))
        }
      }
    }
  }

  // No readings are voted out that would each be accepted if they were put back together.
  claim every kept: List<Bool> {
    all_opinions = opinions_at(network, quantity, only_sound(sites, biases))
    not jury.puts_back_group(kept, all_opinions, not_voted_out(result))
  }

  // A reading that three milder ones outvote is rejected, whatever else is in dispute, unless some
  // would then have to be put back.
  claim every i in 0..result.size {
    all_opinions = opinions_at(network, quantity, only_sound(sites, biases))
    if jury.is_shielded(i, all_opinions, not_voted_out(result)) {
      not jury.is_fair(jury.without(i, not_voted_out(result)), all_opinions)
    }
  }

  sound = only_sound(sites, biases)
  opinions = opinions_at(network, quantity, sound)
  stands = jury.deliberate(opinions)
  prove every i in 0..sound.size { stands[i] or sound[i] is not none }
  verdicts = List.filled_by(
    sites.size,
    i => verdict_on(sites[i], biases[i], stands[i], jury.panel_for(opinions[i], stands)),
  )

  prove every i in 0..sound.size {
    (verdicts[i] is not :rejected(:contradicted(_))) == stands[i]
  }

  prove not_voted_out(verdicts) == stands
  prove every j in 0..sound.size {
    (verdicts[j] is :accepted(_) | :unchecked(_)) == (sound[j] is not none and stands[j])
  }

  prove every i in 0..sound.size {
    if sound[i] is not none {
      voters(evidence_for(verdicts[i]))
        == jury.first_eight(kept_neighbors(network.neighbors[i], verdicts))
    }
  } by {
    standing_are_kept(opinions[i], network.neighbors[i], sound, stands, verdicts)
  }

  prove every i in 0..sound.size {
    not kept_neighbors(network.neighbors[i], verdicts).has(i)
      and has_no_repeats(kept_neighbors(network.neighbors[i], verdicts))
  } by {
    kept_are_distinct(network.neighbors[i], verdicts)
  }

  verdicts
}

spec fn is_sound(site: Site?, bias: Bias?) -> Bool {
  finding = site?.reading.finding
  finding is some(:jump(_)) or (finding is some(:steady) and bias is none)
}

spec fn evidence_for(verdict: Verdict) -> [Opinion] {
  match verdict {
    :accepted(panel) | :unchecked(panel) | :rejected(:contradicted(panel)) => panel.opinions
    :missing | :rejected(_) => []
  }
}

spec fn not_voted_out(verdicts: [Verdict]) -> [Bool] {
  verdicts.map(verdict => verdict is not :rejected(:contradicted(_)))
}

spec fn voters(opinions: [Opinion]) -> [Size] { opinions.map(opinion => opinion.neighbor) }

spec fn kept_neighbors(neighbors: [Neighbor], verdicts: [Verdict]) -> [Size] {
  neighbors
    .map(neighbor => neighbor.station)
    .filter(station => verdicts.get(station) is some(:accepted(_) | :unchecked(_)))
}

spec fn is_true_opinion(
  opinion: Opinion,
  site: Site?,
  neighbors: [Neighbor],
  quantity: Quantity,
  sites: [Site?],
) -> Bool {
  any neighbor in neighbors {
    opinion.neighbor == neighbor.station
      and site is some(own)
      and sites.get(neighbor.station) is some(some(other))
      and opinion.comparison == comparison.compare(quantity, own, other, neighbor.distance)
  }
}

spec fn has_no_repeats(stations: [Size]) -> Bool {
  every i in 0..stations.size {
    every j in 0..i { stations[j] != stations[i] }
  }
}

// Whether these readings are a bloc: each agrees with two more of them, among its station's eight
// nearest neighbors.
spec fn is_shared_weather(
  bloc: [Bool],
  network: Network,
  quantity: Quantity,
  sites: [Site?],
) -> Bool {
  bloc.size == sites.size and every i in 0..bloc.size {
    if bloc[i] {
      backers(sites[i], network.neighbors[i], quantity, sites, bloc) >= 2
    }
  }
}

spec fn backers(
  site: Site?,
  neighbors: [Neighbor],
  quantity: Quantity,
  sites: [Site?],
  bloc: [Bool],
) -> Int {
  own = site else return 0
  neighbors[..min(neighbors.size, 8)].count(neighbor => {
    bloc.get(neighbor.station) == true
      and sites.get(neighbor.station) is some(some(other))
      and comparison.compare(quantity, own, other, neighbor.distance).agrees
  })
}

// Whether three members of a bloc disagree with a reading, and at most one neighbor of any kind
// agrees. Those beyond the bloc's eighth member needn't be counted, as they'd never be heard.
spec fn is_outvoted(
  site: Site?,
  neighbors: [Neighbor],
  quantity: Quantity,
  sites: [Site?],
  bloc: [Bool],
) -> Bool {
  own = site else return false
  any reach in 0..=neighbors.size {
    near = opinions_from(neighbors[..reach], own, quantity, sites)
    jury.outvotes(near, bloc) and (reach == neighbors.size or jury.fills_panel(near, bloc))
  }
}

spec fn opinions_from(
  neighbors: [Neighbor],
  own: Site,
  quantity: Quantity,
  sites: [Site?],
) -> [Opinion] {
  neighbors.filter_map(neighbor => opinion_of(own, neighbor, quantity, sites))
}

// Only a reading that nothing has rejected yet is compared with others.
fn only_sound(sites: [Site?], biases: [Bias?]) -> List<Site?> {
  require sites.size == biases.size
  claim result.size == sites.size
  claim every i, site in result {
    site == if is_sound(sites[i], biases[i]) { sites[i] } else { none }
  }

  List.filled_by(sites.size, i => {
    site = try sites[i]
    if reason_before_vote(site.reading.finding, biases[i]) is none { site } else { none }
  })
}

// A fault comes before a bias, and a jump is left to the vote, since it may be a cold snap.
fn reason_before_vote(finding: Finding, bias: Bias?) -> Reason? {
  match finding {
    :faulty(fault) => :faulty(fault)
    :steady => :biased(try bias)
    :jump(_) => none
  }
}

fn opinions_at(network: Network, quantity: Quantity, sites: [Site?]) -> List<List<Opinion>> {
  require sites.size == network.stations.size
  claim result.size == sites.size
  claim every i, of_one in result {
    opinions_of(sites[i], network.neighbors[i], quantity, sites) returns _
      and of_one == opinions_of(sites[i], network.neighbors[i], quantity, sites)
  }

  List.filled_by(sites.size, i => opinions_of(sites[i], network.neighbors[i], quantity, sites))
}

fn opinions_of(
  site: Site?,
  neighbors: [Neighbor],
  quantity: Quantity,
  sites: [Site?],
) -> List<Opinion> {
  proved require every neighbor in neighbors { neighbor.station < sites.size }
  claim if site is not none {
    voters(result) == neighbors
      .map(neighbor => neighbor.station)
      .filter(station => sites.get(station) is some(some(_)))
  }

  claim every opinion in result { is_true_opinion(opinion, site, neighbors, quantity, sites) }
  claim every bloc: List<Bool> {
    jury.support_among(result, bloc) >= backers(site, neighbors, quantity, sites, bloc)
  }

  claim every bloc: List<Bool> {
    if is_outvoted(site, neighbors, quantity, sites, bloc) { jury.is_outvoted(result, bloc) }
  }

  own = site else return []
  proof outvoted_by_opinions(own, neighbors, quantity, sites)
  neighbors.filter_map(neighbor => opinion_of(own, neighbor, quantity, sites))
}

fn opinion_of(own: Site, neighbor: Neighbor, quantity: Quantity, sites: [Site?]) -> Opinion? {
  claim if sites[neighbor.station] is some(other) {
    result is some(opinion)
      and opinion.neighbor == neighbor.station
      and opinion.comparison == comparison.compare(quantity, own, other, neighbor.distance)
  } else {
    result is none
  }

  other = try sites[neighbor.station]
  Opinion {
    neighbor: neighbor.station,
    comparison: comparison.compare(quantity, own, other, neighbor.distance),
  }
}

fn verdict_on(site: Site?, bias: Bias?, stands: Bool, take panel: Panel) -> Verdict {
  finding = site?.reading.finding else return :missing
  if reason_before_vote(finding, bias) is some(reason) { return :rejected(reason) }
  if not stands { return :rejected(:contradicted(panel)) }
  if panel.confirms() { :accepted(panel) } else { :unchecked(panel) }
}
