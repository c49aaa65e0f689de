// The terms in which jury.stet's claims are written. Their limits are written out again, and they
// call none of the vote's code, so that one slip can't change both.
part of jury

// ## Panels

pub spec fn first_eight<T: Exact>(items: [T]) -> [T] { items[..min(items.size, 8)] }

spec fn heard_from(opinions: [Opinion], stands: [Bool]) -> [Opinion] {
  first_eight(opinions.filter(opinion => stands.get(opinion.neighbor) == true))
}

spec fn is_confirmed(opinions: [Opinion], stands: [Bool]) -> Bool {
  heard_from(opinions, stands).count(opinion => opinion.comparison.agrees) >= 2
}

spec fn is_contradicted(panel: [Opinion]) -> Bool {
  panel.count(opinion => opinion.comparison.agrees) <= 1
    and panel.count(opinion => not opinion.comparison.agrees) >= 3
}

spec fn all_stand(readings: [Bool], stands: [Bool]) -> Bool {
  readings.size == stands.size and every i in 0..readings.size {
    if readings[i] { stands[i] }
  }
}

// ## Blocs

// How many of a reading's eight nearest neighbors are in a bloc and agree with it.
pub spec fn support_among(opinions: [Opinion], bloc: [Bool]) -> Int {
  opinions[..min(opinions.size, 8)].count(
    opinion => opinion.comparison.agrees and bloc.get(opinion.neighbor) == true
  )
}

// Whether each of these readings has two supporters among them, as those in a cold snap do.
pub spec fn is_bloc(bloc: [Bool], opinions: [List<Opinion>]) -> Bool {
  bloc.size == opinions.size and every i in 0..bloc.size {
    if bloc[i] { support_among(opinions[i], bloc) >= 2 }
  }
}

// Whether three members of a bloc disagree with a reading, and at most one neighbor of any kind
// agrees. Those beyond the bloc's eighth member needn't be counted, as they'd never be heard.
pub spec fn is_outvoted(opinions: [Opinion], bloc: [Bool]) -> Bool {
  any reach in 0..=opinions.size { is_outvoted_within(opinions, reach, bloc) }
}

pub spec fn is_outvoted_within(opinions: [Opinion], reach: Int, bloc: [Bool]) -> Bool {
  if reach < 0 or reach > opinions.size { return false }
  outvotes(opinions[..reach], bloc)
    and (reach == opinions.size or fills_panel(opinions[..reach], bloc))
}

pub spec fn outvotes(opinions: [Opinion], bloc: [Bool]) -> Bool {
  opinions.count(opinion => opinion.comparison.agrees) <= 1
    and opinions.count(
      opinion => bloc.get(opinion.neighbor) == true and not opinion.comparison.agrees
    ) >= 3
}

pub spec fn fills_panel(opinions: [Opinion], bloc: [Bool]) -> Bool {
  opinions.count(opinion => bloc.get(opinion.neighbor) == true) >= 8
}

spec fn have_fallen(bloc: [Bool], opinions: [List<Opinion>], stands: [Bool]) -> Bool {
  stands.size == opinions.size and every i in 0..opinions.size {
    if is_outvoted(opinions[i], bloc) { not stands[i] }
  }
}

// Whether each bloc stands, and all that it outvotes has fallen.
spec fn sides_with_blocs(stands: [Bool], opinions: [List<Opinion>]) -> Bool {
  every bloc: List<Bool> {
    if is_bloc(bloc, opinions) {
      all_stand(bloc, stands) and have_fallen(bloc, opinions, stands)
    }
  }
}

// ## Groups that come back

// Whether `kept` is the readings that stand and some more, each of which it would confirm.
pub spec fn puts_back_group(kept: [Bool], opinions: [List<Opinion>], stands: [Bool]) -> Bool {
  stands.size == opinions.size
    and all_stand(stands, kept)
    and (any i in 0..kept.size { kept[i] and not stands[i] })
    and every i in 0..kept.size {
      if kept[i] and not stands[i] { is_confirmed(opinions[i], kept) }
    }
}

// Whether `kept` confirms the `members`, and each reading that it adds to those that stand.
spec fn completes_group(
  kept: [Bool],
  opinions: [List<Opinion>],
  stands: [Bool],
  members: [Size],
) -> Bool {
  stands.size == opinions.size and all_stand(stands, kept) and every i in 0..kept.size {
    if members.has(i) or (kept[i] and not stands[i]) { is_confirmed(opinions[i], kept) }
  }
}

// Whether the vote may end here, with nothing fallen that has to be put back.
pub spec fn is_fair(stands: [Bool], opinions: [List<Opinion>]) -> Bool {
  stands.size == opinions.size
    and (every i in 0..stands.size {
      stands[i] or is_contradicted(heard_from(opinions[i], stands))
    })
    and every kept: List<Bool> { not puts_back_group(kept, opinions, stands) }
}

// ## Shielded readings

// Whether a reading is less bad than a contradicted one, going by their panels.
spec fn is_milder(panel: [Opinion], than: [Opinion]) -> Bool {
  supporters = panel.count(opinion => opinion.comparison.agrees)
  other_supporters = than.count(opinion => opinion.comparison.agrees)
  not is_contradicted(panel)
    or supporters > other_supporters
    or (supporters == other_supporters
      and total_gap(panel) * than.size < total_gap(than) * panel.size)
}

spec fn total_gap(panel: [Opinion]) -> Int { panel.sum(opinion => opinion.comparison.gap.units) }

// Whether a reading stands, though it would be contradicted even without the dissenters that are as
// bad as it is.
pub spec fn is_shielded(at: Int, opinions: [List<Opinion>], stands: [Bool]) -> Bool {
  own = opinions.get(at) else return false
  panel = heard_from(own, stands)
  stands.get(at) == true
    and is_contradicted(panel)
    and panel.count(opinion => {
      not opinion.comparison.agrees
        and opinions.get(opinion.neighbor) is some(theirs)
        and is_milder(heard_from(theirs, stands), panel)
    }) >= 3
}

pub spec fn without(at: Int, stands: [Bool]) -> [Bool] {
  if 0 <= at < stands.size { stands[..at] + [false] + stands[at + 1..] } else { stands }
}
