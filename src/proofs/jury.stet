// Lemmas for the claims in jury.stet.
part of jury

// The position of a reading that no other is worse than, so that the vote always makes progress.
spec fn worst_among(severities: [Severity?]) -> Int? {
  claim if result is some(at) {
    0 <= at < severities.size
      and severities[at] is some(worst)
      and every severity in severities { not (severity is some(other) and other > worst) }
  } else {
    every severity in severities { severity is none }
  }

  if severities.is_empty() { return none }
  last = severities.size - 1
  earlier = worst_among(severities[..last])
  severity = severities[last] else return earlier
  if earlier is some(at) and severities[at] is some(other) and other > severity { at } else { last }
}

proof fn outvoted_is_contradicted(opinions: [Opinion], stands: [Bool], heard: [Opinion]) {
  require heard == first_eight(opinions.filter(opinion => stands.get(opinion.neighbor) == true))
  claim every group: List<Bool> {
    every reach in 0..=opinions.size {
      if all_stand(group, stands) and is_outvoted_within(opinions, reach, group) {
        heard.count(opinion => opinion.comparison.agrees) <= 1
          and heard.count(opinion => not opinion.comparison.agrees) >= 3
      }
    }
  } by {
    contradicted_within(opinions, reach, group, stands, heard)
  }
}

// The panel is drawn from the neighbors within reach, and is either full or has the whole group.
proof fn contradicted_within(
  opinions: [Opinion],
  reach: Int,
  group: [Bool],
  stands: [Bool],
  heard: [Opinion],
) {
  require all_stand(group, stands), is_outvoted_within(opinions, reach, group)
  require heard == first_eight(opinions.filter(opinion => stands.get(opinion.neighbor) == true))
  claim heard.count(opinion => opinion.comparison.agrees) <= 1
  claim heard.count(opinion => not opinion.comparison.agrees) >= 3

  near = opinions[..reach]
  standing = near.filter(opinion => stands.get(opinion.neighbor) == true)
  prove opinions == near + opinions[reach..]
  filter_join(near, opinions[reach..], opinion => stands.get(opinion.neighbor) == true)
  prove standing.size >= near.count(opinion => group.get(opinion.neighbor) == true)
  prove heard == first_eight(standing)
  prove standing.count(opinion => opinion.comparison.agrees) <= 1
  dissent_stands(near, group, stands)
}

proof fn dissent_stands(opinions: [Opinion], group: [Bool], stands: [Bool]) {
  require all_stand(group, stands)
  claim opinions
      .filter(opinion => stands.get(opinion.neighbor) == true)
      .count(opinion => not opinion.comparison.agrees)
    >= opinions.count(
      opinion => group.get(opinion.neighbor) == true and not opinion.comparison.agrees
    )
}
