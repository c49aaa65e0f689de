// Decides which readings stand, given which neighbors agree with which. Readings are known here
// only by their positions in the list of stations.
//
// - A reading's *panel* is its eight nearest neighbors whose readings stand.
// - A *bloc* is readings that each have two supporters among the others, as those in a cold snap
//   do. It always stands.
// - A *group* is removed readings that would each be confirmed if they were put back together.
// - A reading is *shielded* if it still stands, though three milder ones contradict it. That can
//   happen beside a tie.
part specs/jury, proofs/jury

import ./comparison { Comparison }
import ./quantity { Tenths }

// A reading is heard, in the vote and in a test, by this many of its nearest neighbors that stand.
const panel_size = 8

// Two are enough, however many disagree, so that the first stations that a cold front reaches
// aren't outvoted by those that it hasn't.
const supporters_needed = 2

// Three are needed, so that of two pairs that disagree, neither can throw out the other.
const dissenters_needed = 3

// A reading that's put back may tip the vote on others, so the hearing is repeated. In a dispute
// with no stable answer, as when four stations all disagree equally, that could go on forever.
const max_rounds = 4

// A reading that comes back in exchange for a shielded one may be shielded in its turn, so the
// exchanges could go on forever too.
const max_exchange_passes = 4

pub data Opinion { neighbor: Size, comparison: Comparison }

pub data Panel { opinions: List<Opinion> }

pub fn Panel.supporters(self) -> Size { @opinions.count(opinion => opinion.comparison.agrees) }

pub fn Panel.dissenters(self) -> Size { @opinions.count(opinion => not opinion.comparison.agrees) }

pub fn Panel.confirms(self) -> Bool { @supporters() >= supporters_needed }

pub fn Panel.contradicts(self) -> Bool { not @confirms() and @dissenters() >= dissenters_needed }

// Returns whether each reading stands, given its neighbors' opinions of it.
pub fn deliberate(opinions: [List<Opinion>]) -> List<Bool> {
  claim terminates
  claim result.size == opinions.size

  // Every reading that falls is contradicted by those that stand.
  claim every i in 0..opinions.size {
    result[i] or is_contradicted(heard_from(opinions[i], result))
  }

  // No readings fall that would each be confirmed if they were put back together.
  claim every kept: List<Bool> { not puts_back_group(kept, opinions, result) }

  // A cold snap stands and is confirmed, whatever the stations outside it say.
  claim every bloc: List<Bool> {
    if is_bloc(bloc, opinions) {
      all_stand(bloc, result) and every i in 0..bloc.size {
        if bloc[i] { support_among(opinions[i], result) >= 2 }
      }
    }
  }

  // A reading that a bloc outvotes falls, whatever else is in dispute.
  claim every bloc: List<Bool> {
    if is_bloc(bloc, opinions) {
      every i in 0..opinions.size {
        if is_outvoted(opinions[i], bloc) { not result[i] }
      }
    }
  }

  // So does any that three milder ones outvote, unless something would then have to be put back.
  claim every i in 0..opinions.size {
    if is_shielded(i, opinions, result) { not is_fair(without(i, result), opinions) }
  }

  var stands = hold_rounds(opinions)
  _ = put_back(opinions, edit stands)
  exchange_shielded(opinions, edit stands)
  remove_shielded(opinions, edit stands)
  stands
}

// `opinions` is nearest first.
pub fn panel_for(opinions: [Opinion], stands: [Bool]) -> Panel {
  claim result.opinions == heard_from(opinions, stands)
  claim result.supporters() >= support_among(opinions, stands)
  claim every bloc: List<Bool> {
    if all_stand(bloc, stands) and is_outvoted(opinions, bloc) { result.contradicts() }
  }

  heard = choose_panel(opinions, opinion => stands[opinion.neighbor])
  proof outvoted_is_contradicted(opinions, stands, heard)
  Panel { opinions: heard }
}

// Chooses a reading's panel from its neighbors, which are nearest first.
pub fn choose_panel<T: Copy>(neighbors: [T], is_standing: fn(T) -> Bool) -> List<T> {
  claim identical(result[..], first_eight(neighbors.filter(is_standing)))

  var panel = List<T>()
  for neighbor in neighbors {
    if panel.size == panel_size { break }
    if is_standing(neighbor) { panel.push(neighbor) }
  }

  panel
}

// ## Rounds

// Each round removes the contradicted readings, worst first, and then reconsiders them.
fn hold_rounds(opinions: [List<Opinion>]) -> List<Bool> {
  claim result.size == opinions.size and sides_with_blocs(result, opinions)

  var stands = List.filled(opinions.size, true)
  for round in 0..max_rounds {
    invariant every bloc: List<Bool> {
      if is_bloc(bloc, opinions) {
        all_stand(bloc, stands) and (round == 0 or have_fallen(bloc, opinions, stands))
      }
    }

    loop {
      decreases stands.count(is_standing => is_standing)

      if not remove_worst(opinions, edit stands) { break }
    }

    if not reconsider(opinions, edit stands) { break }
  }

  stands
}

// Having no supporter is worse than having one, and after that, a wider average gap is worse.
data Severity { is_alone: Bool, scaled_mean_gap: Tenths }

Severity is Ordered

// Enough that rounding can't make a tie of two panels' different averages.
const gap_scale = panel_size * panel_size

fn severity_of(panel: Panel) -> Severity? {
  claim is_severity_of(result, panel.opinions)

  if not panel.contradicts() { return none }
  total_gap = panel.opinions.sum(opinion => opinion.comparison.gap)
  Severity {
    is_alone: panel.supporters() == 0,
    scaled_mean_gap: (total_gap * gap_scale).div(panel.opinions.size, :down),
  }
}

fn severities_of(panels: [Panel], stands: [Bool]) -> List<Severity?> {
  List.filled_by(panels.size, i => if stands[i] { severity_of(panels[i]) } else { none })
}

// Removes each contradicted reading that has no worse one on its panel. The rest wait to be heard
// again without those. Ties go together, so a station's name never matters. Returns whether any
// was removed.
fn remove_worst(opinions: [List<Opinion>], edit stands: List<Bool>) -> Bool {
  require stands.size == opinions.size
  claim stands.size == opinions.size
  claim if result {
    stands.count(is_standing => is_standing) < (old stands).count(is_standing => is_standing)
  }

  claim every bloc: List<Bool> {
    if is_bloc(bloc, opinions) and all_stand(bloc, old stands) { all_stand(bloc, stands) }
  }

  // It only stops once nothing that's outvoted is left.
  claim every bloc: List<Bool> {
    if not result and all_stand(bloc, stands) { have_fallen(bloc, opinions, stands) }
  }

  panels = opinions.map(of_one => panel_for(of_one, stands))
  severities = severities_of(panels, stands)

  var has_removed = false
  spec worst = worst_among(severities)
  for i, panel in panels {
    invariant if worst is some(at) and at < i { has_removed }

    severity = severities[i] else continue
    has_worse = panel.opinions.any(
      opinion => severities[opinion.neighbor] is some(other) and other > severity
    )
    if not has_worse {
      stands[i] = false
      has_removed = true
    }
  }

  has_removed
}

// Puts back each removed reading that those still standing don't contradict, since what removed it
// may have been removed in turn. Returns whether any was put back.
fn reconsider(opinions: [List<Opinion>], edit stands: List<Bool>) -> Bool {
  require stands.size == opinions.size
  claim all_stand(old stands, stands)
  claim every i in 0..opinions.size {
    stands[i] or is_contradicted(heard_from(opinions[i], stands))
  }

  claim if result { not is_fair(old stands, opinions) } else { stands == old stands }
  claim every bloc: List<Bool> {
    if all_stand(bloc, old stands) and have_fallen(bloc, opinions, old stands) {
      have_fallen(bloc, opinions, stands)
    }
  }

  var has_restored = false
  loop {
    decreases stands.count(is_standing => not is_standing)

    next = List.filled_by(
      stands.size,
      i => stands[i] or not panel_for(opinions[i], stands).contradicts(),
    )
    if next == stands { return has_restored }
    stands = next
    has_restored = true
  }
}

// ## Putting back

// Puts back the removed readings that those still standing don't outvote, alone or in a group. A
// cold snap can fall one station at a time, if a reading that's removed later took the place of a
// supporter on their panels, and no member can then come back without the others. Returns whether
// any was put back.
fn put_back(opinions: [List<Opinion>], edit stands: List<Bool>) -> Bool {
  require stands.size == opinions.size
  claim all_stand(old stands, stands) and is_fair(stands, opinions)
  claim if result { not is_fair(old stands, opinions) } else { stands == old stands }
  claim every bloc: List<Bool> {
    if all_stand(bloc, old stands) and have_fallen(bloc, opinions, old stands) {
      have_fallen(bloc, opinions, stands)
    }
  }

  var has_restored = false
  loop {
    decreases stands.count(is_standing => not is_standing)

    if reconsider(opinions, edit stands) { has_restored = true }
    stands = with_group(opinions, stands) else return has_restored
    has_restored = true
    proof outvoted_are_unconfirmed(opinions, stands)
  }
}

// Returns `stands` with some removed readings put back, each of which is then confirmed, if there
// are any such.
fn with_group(opinions: [List<Opinion>], stands: [Bool]) -> List<Bool>? {
  require stands.size == opinions.size
  claim if result is some(kept) {
    puts_back_group(kept, opinions, stands)
  } else {
    every kept: List<Bool> { not puts_back_group(kept, opinions, stands) }
  }

  fallen = List<Size>.filled_by(stands.size, i => i).filter(i => not stands[i])
  grow_group(opinions, stands, [], fallen, List.filled(stands.size, true))
}

// `stands` already has the `members` put back. Adds one of the `candidates`, and then whichever
// `allowed` readings it takes to confirm every member. Each choice has to be tried, since putting
// back one reading can push another's supporter off its panel.
fn grow_group(
  opinions: [List<Opinion>],
  stands: [Bool],
  members: [Size],
  candidates: [Size],
  take allowed: List<Bool>,
) -> List<Bool>? {
  require stands.size == allowed.size == opinions.size
  proved require every i in members { i < stands.size and stands[i] }
  proved require every i in candidates { i < stands.size and not stands[i] }
  decreases stands.count(is_standing => not is_standing)
  claim terminates
  claim if result is some(kept) {
    completes_group(kept, opinions, stands, members) and any i in candidates { kept[i] }
  } else {
    every kept: List<Bool> {
      if completes_group(kept, opinions, stands, members) and all_stand(kept, old allowed) {
        every i in candidates { not kept[i] }
      }
    }
  }

  for at, candidate in candidates {
    invariant allowed.size == stands.size
    invariant every kept: List<Bool> {
      if completes_group(kept, opinions, stands, members) and all_stand(kept, old allowed) {
        all_stand(kept, allowed) and every i in candidates[..at] { not kept[i] }
      }
    }

    if not allowed[candidate] { continue }
    var trial = copy stands
    trial[candidate] = true
    group = members + [candidate]
    unconfirmed = group.filter(member => not panel_for(opinions[member], trial).confirms())
    prove every member in group {
      is_confirmed(opinions[member], trial) or unconfirmed.has(member)
    }

    // The member with the fewest left to turn to goes first, so that a dead end is soon found.
    wanted = unconfirmed
        .map(member => fallen_supporters(opinions[member], trial, allowed))
        .min_by(supporters => supporters.size)
      else return trial

    // allow(deep-input): each level puts back one more station's reading
    if grow_group(opinions, trial, group, wanted, copy allowed) is some(kept) { return kept }
    allowed[candidate] = false
  }

  none
}

// The `allowed` removed readings that agree with one, and would get on its panel if put back.
fn fallen_supporters(opinions: [Opinion], stands: [Bool], allowed: [Bool]) -> List<Size> {
  require stands.size == allowed.size
  claim every i in result { i < stands.size and not stands[i] }
  claim every kept: List<Bool> {
    if all_stand(stands, kept) and all_stand(kept, allowed) and is_confirmed(opinions, kept) {
      is_confirmed(opinions, stands) or any i in result { kept[i] }
    }
  }

  var supporters = List<Size>(), heard = 0
  for opinion in opinions {
    if heard == panel_size { break }
    if stands[opinion.neighbor] {
      heard += 1
    } else if opinion.comparison.agrees and allowed[opinion.neighbor] {
      supporters.push(opinion.neighbor)
    }
  }

  proof confirming_takes_one_of(supporters, opinions, stands, allowed)
  supporters
}

// ## Shielded readings
// Two readings that tie fall together, and all that needed them to be outvoted come back with them.
// So the last two stages remove, worst first, those that milder readings outvote by themselves.

// Removes the shielded readings, even if others then come back in their place.
fn exchange_shielded(opinions: [List<Opinion>], edit stands: List<Bool>) {
  require stands.size == opinions.size
  proved require is_fair(stands, opinions) and sides_with_blocs(stands, opinions)
  claim is_fair(stands, opinions) and sides_with_blocs(stands, opinions)

  for _ in 0..max_exchange_passes {
    if not exchange_pass(opinions, edit stands) { break }
  }
}

// Tries each shielded reading once. Ties go together, so that the list's order can't choose between
// them. Returns whether any was removed.
fn exchange_pass(opinions: [List<Opinion>], edit stands: List<Bool>) -> Bool {
  require stands.size == opinions.size
  proved require is_fair(stands, opinions) and sides_with_blocs(stands, opinions)
  claim is_fair(stands, opinions) and sides_with_blocs(stands, opinions)

  var is_tried = List.filled(stands.size, false), has_removed = false
  loop {
    decreases is_tried.count(was_tried => not was_tried)
    invariant is_fair(stands, opinions) and sides_with_blocs(stands, opinions)

    shielded = untried_shielded(opinions, stands, is_tried)
    worst = shielded.filter_map(severity => severity).max() else return has_removed
    leaving = List.filled_by(shielded.size, i => shielded[i] == worst)
    prove shielded.find(worst) is some(first) and leaving[first] and not is_tried[first]
    is_tried = List.filled_by(leaving.size, i => is_tried[i] or leaving[i])
    var trial = List.filled_by(leaving.size, i => stands[i] and not leaving[i])
    proof contradicted_are_in_no_bloc(opinions, stands)

    _ = put_back(opinions, edit trial)
    any_stays_out = List.filled_by(trial.size, i => leaving[i] and not trial[i]).has(true)
    if any_stays_out {
      stands = trial
      has_removed = true
    }
  }
}

// Removes every shielded reading that can go without any coming back. Since none does, this ends.
fn remove_shielded(opinions: [List<Opinion>], edit stands: List<Bool>) {
  require stands.size == opinions.size
  proved require is_fair(stands, opinions) and sides_with_blocs(stands, opinions)
  claim is_fair(stands, opinions) and sides_with_blocs(stands, opinions)
  claim every i in 0..opinions.size {
    if is_shielded(i, opinions, stands) { not is_fair(without(i, stands), opinions) }
  }

  loop {
    decreases stands.count(is_standing => is_standing)

    if not removal_pass(opinions, edit stands) { break }
  }
}

// Tries each shielded reading once, by itself. Returns whether any was removed.
fn removal_pass(opinions: [List<Opinion>], edit stands: List<Bool>) -> Bool {
  require stands.size == opinions.size
  proved require is_fair(stands, opinions) and sides_with_blocs(stands, opinions)
  claim is_fair(stands, opinions) and sides_with_blocs(stands, opinions)
  claim if result {
    stands.count(is_standing => is_standing) < (old stands).count(is_standing => is_standing)
  } else {
    every i in 0..opinions.size {
      if is_shielded(i, opinions, stands) { not is_fair(without(i, stands), opinions) }
    }
  }

  var is_tried = List.filled(stands.size, false), has_removed = false
  loop {
    decreases is_tried.count(was_tried => not was_tried)
    invariant if has_removed {
      stands.count(is_standing => is_standing) < (old stands).count(is_standing => is_standing)
    } else {
      stands == old stands and every i in 0..opinions.size {
        if is_tried[i] { not is_fair(without(i, stands), opinions) }
      }
    }

    shielded = untried_shielded(opinions, stands, is_tried)
    worst = shielded.filter_map(severity => severity).max() else return has_removed
    leaving = shielded.find(worst) else panic("it's one of them")
    is_tried[leaving] = true
    var trial = copy stands
    trial[leaving] = false
    proof contradicted_are_in_no_bloc(opinions, stands)

    if not put_back(opinions, edit trial) {
      stands = trial
      has_removed = true
    }
  }
}

// The severity of each standing reading that three milder ones contradict, unless it's been tried.
fn untried_shielded(
  opinions: [List<Opinion>],
  stands: [Bool],
  is_tried: [Bool],
) -> List<Severity?> {
  require stands.size == is_tried.size == opinions.size
  claim result.size == opinions.size
  claim every i, severity in result {
    if severity is none {
      is_tried[i] or not is_shielded(i, opinions, stands)
    } else {
      stands[i] and not is_tried[i] and is_contradicted(heard_from(opinions[i], stands))
    }
  }

  panels = opinions.map(of_one => panel_for(of_one, stands))
  severities = severities_of(panels, stands)
  List.filled_by(panels.size, i => {
    severity = try severities[i]
    milder = panels[i].opinions.count(opinion => {
      not opinion.comparison.agrees
        and not (severities[opinion.neighbor] is some(other) and other >= severity)
    })

    proof milder_is_less_severe(i, opinions, stands, severities)
    if milder >= dissenters_needed and not is_tried[i] { severity } else { none }
  })
}
