// Lemmas for the claims in jury.stet.
part of jury

// The position of a reading that no other is worse than, so that the vote always makes progress.
spec fn worst_among(severities: [Severity?]) -> Int? {
  claim if result is some(at) {
    0 <= at < severities.size
      and severities[at] is some(worst)
      and every severity in severities { not (severity is some(other) and other > worst) }
  } else {
    every severity in severities { severity is none }
  }

  if severities.is_empty() { return none }
  last = severities.size - 1
  earlier = worst_among(severities[..last])
  severity = severities[last] else return earlier
  if earlier is some(at) and severities[at] is some(other) and other > severity { at } else { last }
}

proof fn outvoted_is_contradicted(opinions: [Opinion], stands: [Bool], heard: [Opinion]) {
  require heard == first_eight(opinions.filter(opinion => stands.get(opinion.neighbor) == true))
  claim every bloc: List<Bool> {
    every reach in 0..=opinions.size {
      if all_stand(bloc, stands) and is_outvoted_within(opinions, reach, bloc) {
        heard.count(opinion => opinion.comparison.agrees) <= 1
          and heard.count(opinion => not opinion.comparison.agrees) >= 3
      }
    }
  } by {
    contradicted_within(opinions, reach, bloc, stands, heard)
  }
}

// The panel is drawn from the neighbors within reach, and is either full or has the whole bloc.
proof fn contradicted_within(
  opinions: [Opinion],
  reach: Int,
  bloc: [Bool],
  stands: [Bool],
  heard: [Opinion],
) {
  require all_stand(bloc, stands), is_outvoted_within(opinions, reach, bloc)
  require heard == first_eight(opinions.filter(opinion => stands.get(opinion.neighbor) == true))
  claim heard.count(opinion => opinion.comparison.agrees) <= 1
  claim heard.count(opinion => not opinion.comparison.agrees) >= 3

  near = opinions[..reach]
  standing = near.filter(opinion => stands.get(opinion.neighbor) == true)
  prove opinions == near + opinions[reach..]
  filter_join(near, opinions[reach..], opinion => stands.get(opinion.neighbor) == true)
  prove standing.size >= near.count(opinion => bloc.get(opinion.neighbor) == true)
  prove heard == first_eight(standing)
  prove standing.count(opinion => opinion.comparison.agrees) <= 1
  dissent_stands(near, bloc, stands)
}

proof fn dissent_stands(opinions: [Opinion], bloc: [Bool], stands: [Bool]) {
  require all_stand(bloc, stands)
  claim opinions
      .filter(opinion => stands.get(opinion.neighbor) == true)
      .count(opinion => not opinion.comparison.agrees)
    >= opinions.count(
      opinion => bloc.get(opinion.neighbor) == true and not opinion.comparison.agrees
    )
}

// ## Groups that come back

proof fn outvoted_are_unconfirmed(opinions: [List<Opinion>], stands: [Bool]) {
  claim every bloc: List<Bool> {
    every i in 0..opinions.size {
      if all_stand(bloc, stands) and is_outvoted(opinions[i], bloc) {
        not is_confirmed(opinions[i], stands)
      }
    }
  } by {
    outvoted_is_contradicted(opinions[i], stands, heard_from(opinions[i], stands))
  }
}

spec fn standing_among(opinions: [Opinion], stands: [Bool]) -> Int {
  opinions.count(opinion => stands.get(opinion.neighbor) == true)
}

// Whether the list has each allowed supporter that has fallen, as far as the eighth that stands.
spec fn has_fallen_supporters(
  supporters: [Size],
  opinions: [Opinion],
  stands: [Bool],
  allowed: [Bool],
) -> Bool {
  every at, opinion in opinions {
    if standing_among(opinions[..at], stands) < 8
        and opinion.comparison.agrees
        and stands.get(opinion.neighbor) == false
        and allowed.get(opinion.neighbor) == true {
      supporters.has(opinion.neighbor)
    }
  }
}

proof fn confirming_takes_one_of(
  supporters: [Size],
  opinions: [Opinion],
  stands: [Bool],
  allowed: [Bool],
) {
  require has_fallen_supporters(supporters, opinions, stands, allowed)
  claim every kept: List<Bool> {
    if all_stand(stands, kept)
        and all_stand(kept, allowed)
        and every i in supporters { kept.get(i) != true } {
      is_confirmed(opinions, stands) or not is_confirmed(opinions, kept)
    }
  } by {
    others_add_no_support(supporters, opinions, stands, allowed, kept)
  }
}

// Putting back any other readings can only push supporters off a panel.
proof fn others_add_no_support(
  supporters: [Size],
  opinions: [Opinion],
  stands: [Bool],
  allowed: [Bool],
  kept: [Bool],
) {
  require has_fallen_supporters(supporters, opinions, stands, allowed)
  require all_stand(stands, kept), all_stand(kept, allowed)
  require every i in supporters { kept.get(i) != true }
  claim standing_among(opinions, kept) >= standing_among(opinions, stands)
  claim heard_from(opinions, kept).count(opinion => opinion.comparison.agrees)
    <= heard_from(opinions, stands).count(opinion => opinion.comparison.agrees)

  if opinions.last() is some(last) {
    nearer = opinions[..opinions.size - 1]
    others_add_no_support(supporters, nearer, stands, allowed, kept)
    one_more_is_heard(nearer, last, stands)
    one_more_is_heard(nearer, last, kept)
  }
}

proof fn one_more_is_heard(nearer: [Opinion], last: Opinion, stands: [Bool]) {
  claim heard_from(nearer + [last], stands)
    == if stands.get(last.neighbor) == true and standing_among(nearer, stands) < 8 {
      heard_from(nearer, stands) + [last]
    } else {
      heard_from(nearer, stands)
    }
}

// ## Shielded readings

proof fn contradicted_are_in_no_bloc(opinions: [List<Opinion>], stands: [Bool]) {
  claim every bloc: List<Bool> {
    every i in 0..opinions.size {
      if is_bloc(bloc, opinions) and all_stand(bloc, stands) and bloc[i] {
        not is_contradicted(heard_from(opinions[i], stands))
      }
    }
  } by {
    support_is_heard(opinions[i], bloc, stands)
  }
}

proof fn support_is_heard(opinions: [Opinion], bloc: [Bool], stands: [Bool]) {
  require all_stand(bloc, stands)
  claim heard_from(opinions, stands).count(opinion => opinion.comparison.agrees)
    >= support_among(opinions, bloc)

  if opinions.size > 0 {
    support_is_heard(opinions[..opinions.size - 1], bloc, stands)
  }
}

spec fn is_severity_of(severity: Severity?, panel: [Opinion]) -> Bool {
  Severity { is_alone, scaled_mean_gap } = severity else return not is_contradicted(panel)
  is_contradicted(panel)
    and is_alone == (panel.count(opinion => opinion.comparison.agrees) == 0)
    and scaled_mean_gap.units == 64 * total_gap(panel) / panel.size
}

// `gap_scale` is enough for this, since two different averages of at most eight gaps are over a
// 64th of a unit apart.
proof fn milder_is_less_severe(
  at: Int,
  opinions: [List<Opinion>],
  stands: [Bool],
  severities: [Severity?],
) {
  require 0 <= at < opinions.size == severities.size
  require every i, severity in severities {
    severity is none or is_severity_of(severity, heard_from(opinions[i], stands))
  }

  claim every i in 0..opinions.size {
    if severities[at] is some(own)
        and severities[i] is some(other)
        and is_milder(heard_from(opinions[i], stands), heard_from(opinions[at], stands)) {
      other < own
    }
  }
}
