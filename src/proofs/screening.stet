// Lemmas for the claims in screening.stet.
part of screening

// The jury lets a reading stand if it had none to judge, so a neighbor is kept just when it both
// has a site and stands.
proof fn standing_are_kept(
  opinions: [Opinion],
  neighbors: [Neighbor],
  sites: [Site?],
  stands: [Bool],
  verdicts: [Verdict],
) {
  require sites.size == stands.size == verdicts.size
  require witnesses(opinions) == neighbors
    .map(neighbor => neighbor.station)
    .filter(station => sites.get(station) is some(some(_)))
  require every j in 0..sites.size {
    (verdicts[j] is :accepted(_) | :unchecked(_)) == (sites[j] is not none and stands[j])
  }

  claim witnesses(opinions.filter(opinion => stands.get(opinion.neighbor) == true))
    == kept_neighbors(neighbors, verdicts)

  prove witnesses(opinions.filter(opinion => stands.get(opinion.neighbor) == true))
    == witnesses(opinions).filter(j => stands.get(j) == true)
}

proof fn kept_are_distinct(neighbors: [Neighbor], verdicts: [Verdict]) {
  require stations.are_distinct(neighbors)
  claim has_no_repeats(kept_neighbors(neighbors, verdicts))
}
