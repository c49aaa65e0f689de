import ./fixtures { along, network_of, noon, reading }
import ./quantity { Tenths, Value }

fn network_along(kilometers: [Int]) -> Network { network_of(along(kilometers.map(km => F64(km)))) }

// A letter for each verdict: accepted, unchecked, rejected or missing.
fn letters(verdicts: [Verdict]) -> Text {
  verdicts
    .map(verdict => match verdict {
      :accepted(_) => "a"
      :unchecked(_) => "u"
      :rejected(_) => "r"
      :missing => "m"
    })
    .join("")
}

fn screen_along(kilometers: [Int], readings: [Site?]) -> Text {
  unbiased = List<Bias?>.filled(readings.size, none)
  letters(screen(network_along(kilometers), :temperature, readings, unbiased))
}

// Screens the temperatures of stations that are 1 km apart.
fn screen_town(readings: [Site?]) -> Text {
  screen_along(List.filled_by(readings.size, i => i), readings)
}

test "a reading that its neighbors contradict is rejected" {
  expect screen_town([reading(-20.0), reading(-21.0), reading(-19.0), reading(0.0), none])
    == "aaarm"
}

test "a station with too few neighbors is unchecked" {
  readings = [reading(-20.0), reading(-20.0), reading(-20.0), reading(0.0)]
  expect screen_along([0, 1, 2, 200], readings) == "aaau"
  expect screen_town([reading(-20.0), reading(-20.0)]) == "uu"
  expect screen_town([reading(-20.0), reading(-20.0), reading(0.0), none]) == "uuum"
}

test "iced sensors neither outvote a good one nor vouch for another" {
  iced = reading(0.0, :faulty(:stuck(noon - 5h)))
  expect screen_town([reading(-20.0), iced, iced, iced]) == "urrr"
  expect screen_town([reading(0.0), iced, iced, reading(-20.0), reading(-20.0), reading(-20.0)])
    == "rrraaa"
}

// ## Generated networks

type Condition = working | iced | broken | biased | silent
type Level = Int where 0 <= it <= 4
type Place = Int where 0 <= it <= 10

// Few levels and places, so that there are ties, factions and stations at the edge of range.
data Spot { place: Place, level: Level, condition: Condition, is_working: Bool }

// No more than can all be one another's neighbors.
type Spots = List<Spot> where it.size <= 65

fn Spot.site(self) -> Site? {
  value = Value.of(Tenths.units(@level * -60)) else panic("it's small")
  match if @is_working { :working } else { @condition } {
    :working | :biased => reading(value)
    :iced => reading(value, :faulty(:stuck(noon - 5h)))
    :broken => reading(-99.9, :faulty(:impossible))
    :silent => none
  }
}

fn Spot.bias(self) -> Bias? {
  if not @is_working and @condition is :biased {
    Bias { lean: :high, leaning: 6, total: 6 }
  } else {
    none
  }
}

fn screen_spots(spots: [Spot]) -> List<Verdict> {
  if spots.is_empty() { return [] }
  screen(
    network_along(spots.map(spot => spot.place * 20)),
    :temperature,
    spots.map(spot => spot.site()),
    spots.map(spot => spot.bias()),
  )
}

// This works from the published statuses alone, as a modeler who doubted one might.
test "each verdict follows from the eight nearest readings that weren't rejected" (spots: Spots) {
  statuses = letters(screen_spots(spots))
  for i, spot in spots {
    if spot.site()?.reading.finding != :steady or spot.bias() is not none { continue }
    kilometers_to = spots.map(other => (other.place - spot.place).abs() * 20)
    kept = List
      .filled_by(spots.size, j => j)
      .filter(j => j != i and kilometers_to[j] <= 100)
      .sorted_by(j => kilometers_to[j])
      .filter(j => statuses[j] is 'a' | 'u')
    panel = kept.first_items(8)
    agreeing =
      panel.count(j => (spots[j].level - spot.level).abs() * 600 <= 400 + 3 * kilometers_to[j])
    expect (statuses[i] == 'a') == (agreeing >= 2)
    if statuses[i] == 'r' { expect panel.size - agreeing >= 3 }
  }
}

test "a reading that fails its own checks might as well be missing, to its neighbors" (
  spots: Spots,
) {
  silenced = spots.map(spot => if spot.condition is :working {
    spot
  } else {
    Spot { ..spot, condition: :silent }
  })

  before = screen_spots(spots)
  after = screen_spots(silenced)
  for i, verdict in after { expect verdict is :missing or verdict == before[i] }
}
