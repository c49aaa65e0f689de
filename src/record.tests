const noon = Moment.from_seconds(1_799_323_200)  // 2027-01-07T12:00:00Z

// `letters` has a barometer's hourly tests up to 11:00: high, low, level (=) or none (a space). The
// thermometer beside it is always level.
fn bias_after(letters: Str, period: Period = 24h) -> Bias? {
  record: Record = List.filled_by(letters.size, i => {
    lean: Lean? = match letters[i] {
      'h' => :high
      'l' => :low
      '=' => :level
      else => none
    }

    tests = Tests {
      temperature: Test { lean: :level, offset: 0.0 },
      pressure: lean.map(way => Test { lean: way, offset: 0.0 }),
    }

    (noon - 1h * (letters.size - i), tests)
  })

  expect bias_in(record, :temperature, noon, period) is none
  bias_in(record, :pressure, noon, period)
}

test "a bias takes six tests that lean one way" {
  expect bias_after("hhhhhh      ") == Bias { lean: :high, leaning: 6, total: 6 }
  expect bias_after("llllll      ") == Bias { lean: :low, leaning: 6, total: 6 }
  expect bias_after("hhhhh=      ") is none
  expect bias_after("") is none
}

test "they have to be three quarters of the sensor's tests" {
  expect bias_after("h=l=hhhhhhhh") == Bias { lean: :high, leaning: 9, total: 12 }
  expect bias_after("h=l==hhhhhhhhhh") is none
}

test "one of them has to be from at least half the period ago" {
  expect bias_after("hhhhhhhhhhhh") is not none
  expect bias_after("hhhhhhhhhhhh", 24h + 1us) is none
  expect bias_after("=hhhhhhhhhhh") is none
  expect bias_after("hhhhhh", 12h) is not none
}

test "one of them has to be among the sensor's latest three tests" {
  expect bias_after("hhhhhhhhhhhh= =  ") == Bias { lean: :high, leaning: 12, total: 14 }
  expect bias_after("hhhhhhhhhhhh= l =") is none
}
