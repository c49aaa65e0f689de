import ./fixtures { noon }
import ./history { Sample }

fn site(value: Value, height: Height = 0, time: Moment = noon) -> Site {
  Site { reading: Reading { time, value, finding: :steady }, height }
}

fn agree(
  own: Site,
  other: Site,
  distance: Kilometers = 0,
  quantity: Quantity = :temperature,
) -> Bool {
  compare(quantity, own, other, distance).agrees
}

test "readings may differ by more the further apart they are, in space or time" {
  expect agree(site(0.0), site(4.0)) and not agree(site(0.0), site(4.1))
  expect agree(site(0.0), site(7.0), 100) and not agree(site(0.0), site(7.1), 100)
  expect agree(site(0.0), site(5.0, time: noon - 30m))
  expect not agree(site(0.0), site(5.1, time: noon - 30m))
}

test "a fell station agrees with the valley once its height is allowed for" {
  expect compare(:temperature, site(-15.2, 800), site(-10.0), 0).gap == 0
  expect compare(:pressure, site(915.0, 800), site(1_013.2), 0).gap == 0
  expect not agree(site(975.0, 800), site(975.0), quantity: :pressure)
}

test "pressures still agree in the dense air of a cold snap" {
  // At -40 °C, pressure falls by a factor of e in 6,820 m.
  expect agree(site(925.0, 800), site(1_040.0), quantity: :pressure)
}

test "a known temperature exposes a hill station's barometer that's 12 hPa out" {
  expect agree(site(937.0, 800), site(1_040.0), quantity: :pressure)

  coast = Site { ..site(1_040.0), air: -38.0 }
  air = each<AirTemperature?>(none, -42.0)
  expect agree(Site { ..site(925.0, 800), air }, coast, quantity: :pressure)
  expect not agree(Site { ..site(937.0, 800), air }, coast, quantity: :pressure)
}

test "a valley may be far colder than a fell, but not far warmer" {
  expect agree(site(-32.0, 200), site(-18.0, 700))
  expect not agree(site(-18.0, 200), site(-32.0, 700))
}

test "steady readings agree both ways or neither" (
  quantity: Quantity,
  a: Value,
  a_height: Height,
  b: Value,
  b_height: Height,
  distance: Kilometers,
) {
  first = site(a, a_height)
  second = site(b, b_height, noon - 7m)
  expect compare(quantity, first, second, distance) == compare(quantity, second, first, distance)
}

test "a difference is signed, and taken at sea level" {
  expect difference(:temperature, site(-16.2, 800), site(-10.0), 0)
    == Difference { amount: -1.0, room: 8.0 }
  expect difference(:pressure, site(1_017.2), site(915.0, 800), 50)
    == Difference { amount: 4.0, room: 20.0 }
}

// A site that read `before` at `time`.
fn moved(before: Value, value: Value, time: Moment = noon - 10m) -> Site {
  Site {
    reading: Reading {
      time: noon,
      value,
      finding: :steady,
      track: [Sample { time, value: before }],
    },
    height: 0,
  }
}

fn jumped(before: Value, value: Value) -> Site {
  var jumper = moved(before, value)
  jumper.reading.finding = :jump(jumper.reading.track[0])
  jumper
}

test "a jump that the neighbor shares gets more room" {
  expect agree(jumped(-5.0, -21.0), moved(-5.0, -13.0))
  expect agree(jumped(-5.0, -21.0), moved(-1.0, -9.0))
  expect not agree(jumped(-5.0, -21.0), moved(-0.9, -8.9))
}

test "a shared jump gets only the usual room if the two disagreed before it" {
  expect agree(jumped(-5.0, -21.0), moved(-9.0, -30.0))
  expect not agree(jumped(-5.0, -21.0), moved(-9.1, -30.0))
  expect agree(jumped(-5.0, -21.0), moved(-9.1, -25.0))
  expect not agree(jumped(-5.0, -21.0), moved(-9.1, -25.1))
}

test "a neighbor doesn't share a jump by moving too little, the other way or too long ago" {
  expect not agree(jumped(-5.0, -21.0), moved(-5.0, -12.9))
  expect not agree(jumped(-5.0, -21.0), moved(-21.0, -13.0))
  expect agree(jumped(-5.0, -21.0), moved(-5.0, -13.0, noon - 70m))
  expect not agree(jumped(-5.0, -21.0), moved(-5.0, -13.0, noon - 71m))
}

test "a jump gets half the room from a neighbor that still reads as the station did" {
  expect agree(jumped(0.0, -6.0), site(-4.0))
  expect not agree(jumped(0.0, -6.1), site(-4.0))
  expect agree(jumped(0.0, -6.2), site(-4.1))
}

test "a jump into line with a neighbor gets the usual room" {
  expect agree(jumped(0.0, -20.0), site(-24.0))
  expect not agree(jumped(0.0, -20.0), site(-24.1))
}

// The room that README.md gives two neighbors, in one place, then 100 km, an hour or 100 m apart.
test "each quantity has its own tolerances" {
  (quantity, start, limits) = each<(Quantity, Value, List<Tenths>)>(
    (:temperature, -10.0, [4.0, 7.0, 6.0, 4.5]),
    (:pressure, 1_000.0, [2.0, 6.0, 4.0, 4.0]),
    (:wind_speed, 10.0, [5.0, 8.0, 7.0, 7.0]),
    (:wind_direction, 10.0, [60.0, 90.0, 90.0, 70.0]),
  )
  other_places: List<(Kilometers, Moment, Height)> = [
    (0, noon, 0),
    (100, noon, 0),
    (0, noon - 1h, 0),
    (0, noon, 100),
  ]
  for i, (distance, time, height) in other_places {
    at_limit = quantity.at_sea_level(start, height) + limits[i]
    for (value, should_agree) in [(at_limit, true), (at_limit + 0.1, false)] {
      own = site(Value.of(value) else panic("it's small"))
      expect agree(own, site(start, height, time), distance, quantity) == should_agree
    }
  }
}

test "a higher station may be 3 °C warmer for each 100 m, and a known air tightens pressure" {
  // At sea level, these read -8.7 °C and 1,012.8 hPa.
  fell = site(-10.0, 200)
  expect agree(site(-18.7), fell) and not agree(site(-18.8), fell)

  hill = Site { ..site(1_000.0, 100), air: -5.0 }
  expect agree(site(1_015.3), hill, quantity: :pressure)
  expect not agree(site(1_015.4), hill, quantity: :pressure)
}
