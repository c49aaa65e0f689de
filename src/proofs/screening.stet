// Lemmas for the claims in screening.stet.
part of screening

// The jury lets a reading stand if it had none to judge, so a neighbor is kept just when it both
// has a site and stands.
proof fn standing_are_kept(
  opinions: [Opinion],
  neighbors: [Neighbor],
  sites: [Site?],
  stands: [Bool],
  verdicts: [Verdict],
) {
  require sites.size == stands.size == verdicts.size
  require voters(opinions) == neighbors
    .map(neighbor => neighbor.station)
    .filter(station => sites.get(station) is some(some(_)))
  require every j in 0..sites.size {
    (verdicts[j] is :accepted(_) | :unchecked(_)) == (sites[j] is not none and stands[j])
  }

  claim voters(opinions.filter(opinion => stands.get(opinion.neighbor) == true))
    == kept_neighbors(neighbors, verdicts)
}

proof fn kept_are_distinct(neighbors: [Neighbor], verdicts: [Verdict]) {
  require stations.are_distinct(neighbors)
  claim has_no_repeats(kept_neighbors(neighbors, verdicts))
}

// The nearest neighbors' opinions are the first of all the opinions.
proof fn outvoted_by_opinions(
  own: Site,
  neighbors: [Neighbor],
  quantity: Quantity,
  sites: [Site?],
) {
  require every neighbor in neighbors { neighbor.station < sites.size }
  claim every bloc: List<Bool> {
    every reach in 0..=neighbors.size {
      near = opinions_from(neighbors[..reach], own, quantity, sites)
      if jury.outvotes(near, bloc) and (reach == neighbors.size or jury.fills_panel(near, bloc)) {
        jury.is_outvoted(opinions_from(neighbors, own, quantity, sites), bloc)
      }
    }
  } by {
    all = opinions_from(neighbors, own, quantity, sites)
    first = opinions_from(neighbors[..reach], own, quantity, sites)
    prove jury.is_outvoted_within(all, first.size, bloc)
  }
}
