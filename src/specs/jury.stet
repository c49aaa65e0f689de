// The terms in which jury.stet's claims are written. Their limits are written out again, and they
// call none of the vote's code, so that one slip can't change both.
part of jury

// ## Panels

pub spec fn first_eight<T: Exact>(items: [T]) -> [T] { items[..min(items.size, 8)] }

spec fn heard_from(opinions: [Opinion], stands: [Bool]) -> [Opinion] {
  first_eight(opinions.filter(opinion => stands.get(opinion.neighbor) == true))
}

spec fn is_confirmed(opinions: [Opinion], stands: [Bool]) -> Bool {
  heard_from(opinions, stands).count(opinion => opinion.comparison.agrees) >= 2
}

spec fn is_contradicted(panel: [Opinion]) -> Bool {
  panel.count(opinion => opinion.comparison.agrees) <= 1
    and panel.count(opinion => not opinion.comparison.agrees) >= 3
}

spec fn all_stand(group: [Bool], stands: [Bool]) -> Bool {
  group.size == stands.size and every i in 0..group.size {
    if group[i] { stands[i] }
  }
}

// ## Groups that hold together

// How many of a reading's eight nearest neighbors are in a group and agree with it.
pub spec fn support_among(opinions: [Opinion], group: [Bool]) -> Int {
  opinions[..min(opinions.size, 8)].count(
    opinion => opinion.comparison.agrees and group.get(opinion.neighbor) == true
  )
}

// Whether each member of a group has two supporters in it, as the stations in a cold snap do.
pub spec fn holds_together(group: [Bool], opinions: [List<Opinion>]) -> Bool {
  group.size == opinions.size and every i in 0..group.size {
    if group[i] { support_among(opinions[i], group) >= 2 }
  }
}

// Whether three members of a group disagree with a reading, and at most one neighbor of any kind
// agrees. Those beyond the group's eighth member needn't be counted, as they'd never be heard.
pub spec fn is_outvoted(opinions: [Opinion], group: [Bool]) -> Bool {
  any reach in 0..=opinions.size { is_outvoted_within(opinions, reach, group) }
}

pub spec fn is_outvoted_within(opinions: [Opinion], reach: Int, group: [Bool]) -> Bool {
  if reach < 0 or reach > opinions.size { return false }
  outvotes(opinions[..reach], group)
    and (reach == opinions.size or fills_panel(opinions[..reach], group))
}

pub spec fn outvotes(opinions: [Opinion], group: [Bool]) -> Bool {
  opinions.count(opinion => opinion.comparison.agrees) <= 1
    and opinions.count(
      opinion => group.get(opinion.neighbor) == true and not opinion.comparison.agrees
    ) >= 3
}

pub spec fn fills_panel(opinions: [Opinion], group: [Bool]) -> Bool {
  opinions.count(opinion => group.get(opinion.neighbor) == true) >= 8
}

spec fn have_fallen(group: [Bool], opinions: [List<Opinion>], stands: [Bool]) -> Bool {
  stands.size == opinions.size and every i in 0..opinions.size {
    if is_outvoted(opinions[i], group) { not stands[i] }
  }
}

// Whether each group that holds together stands, and all that it outvotes has fallen.
spec fn sides_with_groups(stands: [Bool], opinions: [List<Opinion>]) -> Bool {
  every group: List<Bool> {
    if holds_together(group, opinions) {
      all_stand(group, stands) and have_fallen(group, opinions, stands)
    }
  }
}

// ## Groups that are put back

// Whether `kept` is the readings that stand and some more, each of which it would confirm.
pub spec fn puts_back_group(kept: [Bool], opinions: [List<Opinion>], stands: [Bool]) -> Bool {
  stands.size == opinions.size
    and all_stand(stands, kept)
    and (any i in 0..kept.size { kept[i] and not stands[i] })
    and every i in 0..kept.size {
      if kept[i] and not stands[i] { is_confirmed(opinions[i], kept) }
    }
}

// Whether `kept` confirms the `members`, and each reading that it adds to those that stand.
spec fn completes_group(
  kept: [Bool],
  opinions: [List<Opinion>],
  stands: [Bool],
  members: [Size],
) -> Bool {
  stands.size == opinions.size and all_stand(stands, kept) and every i in 0..kept.size {
    if members.has(i) or (kept[i] and not stands[i]) { is_confirmed(opinions[i], kept) }
  }
}

// Whether the vote may end here, with nothing fallen that has to be put back.
pub spec fn is_fair(stands: [Bool], opinions: [List<Opinion>]) -> Bool {
  stands.size == opinions.size
    and (every i in 0..stands.size {
      stands[i] or is_contradicted(heard_from(opinions[i], stands))
    })
    and every kept: List<Bool> { not puts_back_group(kept, opinions, stands) }
}

// ## Spared readings

// Whether a reading is less bad than a contradicted one, going by their panels.
spec fn is_milder(panel: [Opinion], than: [Opinion]) -> Bool {
  supporters = panel.count(opinion => opinion.comparison.agrees)
  other_supporters = than.count(opinion => opinion.comparison.agrees)
  not is_contradicted(panel)
    or supporters > other_supporters
    or (supporters == other_supporters
      and total_gap(panel) * than.size < total_gap(than) * panel.size)
}

spec fn total_gap(panel: [Opinion]) -> Int { panel.sum(opinion => opinion.comparison.gap.units) }

// Whether a reading stands, though it would be contradicted even without the dissenters that are as
// bad as it is.
pub spec fn is_spared(at: Int, opinions: [List<Opinion>], stands: [Bool]) -> Bool {
  own = opinions.get(at) else return false
  panel = heard_from(own, stands)
  stands.get(at) == true
    and is_contradicted(panel)
    and panel.count(opinion => {
      not opinion.comparison.agrees
        and opinions.get(opinion.neighbor) is some(theirs)
        and is_milder(heard_from(theirs, stands), panel)
    }) >= 3
}

pub spec fn without(at: Int, stands: [Bool]) -> [Bool] {
  if 0 <= at < stands.size { stands[..at] + [false] + stands[at + 1..] } else { stands }
}
