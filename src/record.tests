import ./fixtures { noon }

// `letters` has a vane's hourly tests up to 11:00: high, low, opposite, level (=) or none (a
// space). The thermometer beside it is always level.
fn bias_after(letters: Str, period: Period = 24h) -> Bias? {
  record: Record = List.filled_by(letters.size, i => {
    lean: Lean? = match letters[i] {
      'h' => :high
      'l' => :low
      'o' => :opposite
      '=' => :level
      else => none
    }

    tests = Tests {
      temperature: Test { lean: :level, offset: 0.0 },
      wind_direction: lean.map(way => Test { lean: way, offset: 0.0 }),
    }

    (noon - 1h * (letters.size - i), tests)
  })

  expect bias_in(record, :temperature, noon, period) is none
  bias_in(record, :wind_direction, noon, period)
}

test "a bias takes six tests that lean one way" {
  expect bias_after("hhhhhh      ") == Bias { lean: :high, leaning: 6, total: 6 }
  expect bias_after("llllll      ") == Bias { lean: :low, leaning: 6, total: 6 }
  expect bias_after("hhhhh=      ") is none
  expect bias_after("") is none
}

test "they have to be three quarters of the sensor's tests" {
  expect bias_after("h=l=hhhhhhhh") == Bias { lean: :high, leaning: 9, total: 12 }
  expect bias_after("h=l==hhhhhhhhhh") is none
}

test "one of them has to be from at least half the period ago" {
  expect bias_after("hhhhhhhhhhhh") is not none
  expect bias_after("hhhhhhhhhhhh", 24h + 1us) is none
  expect bias_after("=hhhhhhhhhhh") is none
  expect bias_after("hhhhhh", 12h) is not none
}

test "one of them has to be among the sensor's latest three tests" {
  expect bias_after("hhhhhhhhhhhh= =  ") == Bias { lean: :high, leaning: 12, total: 14 }
  expect bias_after("hhhhhhhhhhhh= l =") is none
}

test "an opposite test counts toward both a high bias and a low one" {
  expect bias_after("ohhhho      ") == Bias { lean: :high, leaning: 6, total: 6 }
  expect bias_after("ollllo==    ") == Bias { lean: :low, leaning: 6, total: 8 }
  expect bias_after("oooooo      ") == Bias { lean: :opposite, leaning: 6, total: 6 }
  expect bias_after("hhhoooooolll") is none  // No high one is recent, and no low one is old.
  expect bias_after("hhhllloooooo") == Bias { lean: :high, leaning: 9, total: 12 }
  expect bias_after("hhhhoooollll") is none
}
