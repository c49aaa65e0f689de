// Each station has a value and a list of neighbors, and agrees with those within 4 of it.
fn opinions_among(values: [Int], neighbors: [List<Size>]) -> List<List<Opinion>> {
  List.filled_by(values.size, i => neighbors[i].map(neighbor => {
    gap = (values[i] - values[neighbor]).abs()
    Opinion { neighbor, comparison: Comparison { gap: Tenths.units(gap * 10), agrees: gap <= 4 } }
  }))
}

fn fallen(values: [Int], neighbors: [List<Size>]) -> List<Int> {
  stands = deliberate(opinions_among(values, neighbors))
  List.filled_by(values.size, i => Int(i)).filter(i => not stands[i])
}

fn all_near(count: Size) -> List<List<Size>> {
  List.filled_by(count, i => List<Size>.filled_by(count, j => j).filter(j => j != i))
}

fn fallen_in_town(values: [Int]) -> List<Int> { fallen(values, all_near(values.size)) }

test "a reading falls if three contradict it and fewer than two agree" {
  expect fallen_in_town([0, 0, 0, 20]) == [3]
  expect fallen_in_town([0, 0, 0, 20, 20]) == [3, 4]
  expect fallen_in_town([0, 0, 20]).is_empty()
  expect fallen_in_town([0, 0, 20, 20]).is_empty()
  expect fallen_in_town([0, 0, 0, 0, 0, 0, 20, 20, 20]).is_empty()
}

test "the worst goes first, and a borderline reading is heard again without it" {
  // At first, stations 0 and 1 each have one supporter and three dissenters.
  expect fallen_in_town([0, 0, 6, 6, 40]) == [4]
}

test "a reading whose supporter falls loses that support" {
  // Station 4 is backed by stations 5 and 6, which nobody else backs.
  expect fallen_in_town([0, 0, 0, 0, 20, 16, 24]) == [4, 5, 6]
}

test "a reading is put back when the neighbors that removed it fall too" {
  // Station 0 is right, and sees only three faulty ones. It's the worst at first, since they're
  // close to one another and to the three good stations beyond them.
  faulty_sees: List<Size> = [0, 4, 5, 6]
  neighbors: List<List<Size>> = [
    [1, 2, 3],
    faulty_sees,
    faulty_sees,
    faulty_sees,
    [5, 6],
    [4, 6],
    [4, 5],
  ]
  expect fallen([0, 20, 20, 20, 10, 10, 10], neighbors) == [1, 2, 3]
}

test "only the eight nearest are heard, and a fallen one makes room for the next" {
  nearest_first = all_near(11)[0]
  var neighbors = List<List<Size>>.filled(11, [])
  neighbors[0] = nearest_first
  values = [20, 0, 0, 0, 0, 0, 0, 0, 0, 20, 20]
  expect fallen(values, neighbors) == [0]

  for i in 1..=2 { neighbors[i] = [3, 4, 5] }
  expect fallen([20, 50, 50, 0, 0, 0, 0, 0, 0, 20, 20], neighbors) == [1, 2]
}

test "a group comes back together, once the reading that crowded out its supporters has fallen" {
  expect fallen_in_town([0, -4, -5, -5, -5, -5, -5, -20, -20, -20]) == [0]
}

test "a group comes back without a fallen reading that would crowd it out again" {
  // Station 10 agrees with 9, which would push it off the panel of 7.
  expect fallen_in_town([0, -4, -5, -5, -5, -5, -5, -20, -23, -26, -23]) == [0, 9]
}

test "in an even dispute, nobody is thrown out" {
  neighbors = all_near(4)
  opinions = neighbors.map(near => near.map(neighbor => {
    Opinion { neighbor, comparison: Comparison { gap: 9.0, agrees: false } }
  }))

  expect deliberate(opinions) == [true, true, true, true]
}

test "a tie doesn't shield a reading that's needed to outvote a worse one, which comes back" {
  // Station 5 has only three neighbors, and so too few once station 4 has fallen.
  var neighbors = all_near(5)
  neighbors.push([1, 2, 4])
  expect fallen([-25, -20, -20, -15, 10, -60], neighbors) == [4]
}

test "a rejected reading can tip a choice between two others" {
  expect fallen_in_town([0, -5, -20, -20, -34]) == [0, 4]
  expect fallen_in_town([-5, -20, -20, -34]) == [0]
}

test "a vote can fail to settle without a tie" {
  // Station 6 is contradicted. But without it, 4, 5 and 9 confirm one another, and then 4 and 2
  // confirm it. With it, it takes the place of 9 on the panel of 5.
  values = [12, 15, 9, 12, 3, 0, 6, 12, 12, 0]
  opinions = opinions_among(values, all_near(values.size))
  stands = deliberate(opinions)
  expect fallen_in_town(values) == [4, 5, 9]
  expect panel_for(opinions[6], stands).contradicts()
}

// Few levels, which don't agree, so that there are ties. Each station hears all of the others.
type Level = Int where 0 <= it <= 5
type Levels = List<Level> where 3 <= it.size <= 7
type Wildness = Int where 1_000 <= it <= 1_001

test "wild readings fall, even if they tie, and the rest are judged as if they hadn't been sent" (
  levels: Levels,
  warm: Wildness,
  cold: Wildness?,
) {
  values = levels.map(level => level * 5)
  var wild: List<Int> = [warm]
  if cold is some(depth) { wild.push(25 - depth) }
  expect fallen_in_town(wild + values)
    == List.filled_by(wild.size, i => Int(i)) + fallen_in_town(values).map(i => i + wild.size)
}

test "two readings that tie beyond another tie fall together" {
  expect fallen_in_town([0, 5, 10, 15, 20, 25]) == [0, 5]
  expect fallen_in_town([-100, -90, -80, 80, 90, 100]) == [0, 5]
}

// Each step is from the last value. Mirroring them makes a tie of every pair.
type Step = Int where 0 <= it <= 9
type Steps = List<Step> where 2 <= it.size <= 4

test "where all hear one another, a station's place in the list doesn't matter" (
  steps: Steps,
  extra: Level?,
) {
  var values = List<Int>(), value = 0
  for step in steps {
    value += step
    values.extend([value, -value])
  }

  if extra is some(level) { values.push(level * 5) }
  expect fallen_in_town(values.reversed()).map(i => values.size - 1 - i).reversed()
    == fallen_in_town(values)
}
