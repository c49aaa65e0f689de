import ./fixtures { along, network_of, noon, reading }
import ./history { Finding, Sample }
import ./quantity { Value }
import ./record { Bias }

fn test_with(amounts: [Tenths], room: Tenths = 4.0, quantity: Quantity = :temperature) -> Test? {
  test_from(quantity, amounts.map(amount => Difference { amount, room }))
}

test "a reading leans once it's over half the room from three neighbors" {
  expect test_with([2.1, 2.1, 2.1])?.lean == :high
  expect test_with([-2.1, -2.1, -2.1])?.lean == :low
  expect test_with([2.1, 2.1, 2.0])?.lean == :level
  expect test_with([-2.1, -2.1, -2.0])?.lean == :level
  expect test_with([2.3, 2.3, 2.3], 4.5)?.lean == :high
  expect test_with([2.3, 2.3, 2.2], 4.5)?.lean == :level
  expect test_with([9.0, 9.0]) is none
}

test "one neighbor may be an exception, but not two" {
  expect test_with([3.0, 3.0, 3.0, -9.0])?.lean == :high
  expect test_with([3.0, 3.0, 3.0, 3.0, 3.0, 3.0, 0.0, each<Tenths>(0.0, -9.0)])?.lean == :level
}

test "the offset is the median, or the lower of two middle ones" {
  expect test_with([9.0, -1.0, 0.5])?.offset == 0.5
  expect test_with([1.0, -4.0, 2.0, -3.0])?.offset == -3.0
}

// Screens and tests the readings of stations at sea level, in a line and `spacing` km apart.
fn tests_of(
  readings: [Site?],
  quantity: Quantity = :temperature,
  spacing: F64 = 0.0,
  first_bias: Bias? = none,
) -> List<Test?> {
  network = network_of(along(List.filled_by(readings.size, i => F64(i) * spacing)))
  biases = [first_bias] + List<Bias?>.filled(readings.size - 1, none)
  test_all(network, quantity, readings, screening.screen(network, quantity, readings, biases))
}

test "an outlier is tested, and counts in no other reading's test" {
  expect tests_of([reading(0.0), reading(-20.0), reading(-20.5), reading(-21.0)])
    == [Test { lean: :high, offset: 20.5 }, none, none, none]
}

test "a biased reading is tested, and counts in no other reading's test" {
  readings = [reading(-20.0), reading(-20.0), reading(-20.5), reading(-21.0)]
  expect tests_of(readings, first_bias: Bias { lean: :high, leaning: 6, total: 6 })
    == [Test { lean: :level, offset: 0.5 }, none, none, none]
}

test "a reading that's impossible, stuck, calm or a jump isn't tested" {
  jump: Finding = :jump(Sample { time: noon - 10m, value: -30.0 })
  finding = each<Finding>(:faulty(:impossible), :faulty(:stuck(noon - 5h)), :faulty(:calm), jump)
  tests = tests_of([reading(-20.0, finding)] + List.filled(3, reading(-20.0)))
  expect tests[0] is none

  // Of these only the jump is kept, and so gives the others a third neighbor.
  expect (tests[1] is not none) == (finding is :jump(_))
}

test "an unchecked reading counts in a test" {
  // The last has just two neighbors in range, and the one before it has just three.
  readings = [reading(-10.0), reading(-10.0), reading(-10.0), reading(-10.0), reading(20.0)]
  expect tests_of(readings, spacing: 45.0)[3] == Test { lean: :level, offset: 0.0 }
}

test "a test is against the eight nearest readings that are kept" {
  near = [reading(-7.0), none, reading(-99.9, :faulty(:impossible)), reading(-7.0)]
  expect tests_of(near + List.filled(7, reading(-10.0)) + [reading(-7.0)], spacing: 1.0)[0]?.lean
    == :high
  expect tests_of(near + List.filled(6, reading(-10.0)) + [reading(-7.0)], spacing: 1.0)[0]?.lean
    == :level
}

test "each pair has its own room" {
  // The furthest neighbor is 90 km away, where the room is 6.7 °C.
  others = List.filled(3, reading(-10.0))
  expect tests_of([reading(-6.6)] + others, spacing: 30.0)[0]?.lean == :high
  expect tests_of([reading(-6.7)] + others, spacing: 30.0)[0]?.lean == :level
}

test "a vane is tested the short way around" {
  others = [reading(340.0), reading(341.0), reading(342.0), reading(343.0)]
  expect tests_of([reading(20.0)] + others, :wind_direction)[0]
    == Test { lean: :high, offset: 38.0 }
  expect tests_of([reading(300.0)] + others, :wind_direction)[0]
    == Test { lean: :low, offset: -42.0 }
}

test "a vane that's over 135° from its neighbors is opposite" {
  (direction, lean, offset) = each<(Value, Lean, Tenths)>(
    (335.0, :high, 135.0),
    (335.1, :opposite, 135.1),
    (65.0, :low, -135.0),
    (64.9, :opposite, -135.1),
  )
  expect tests_of([reading(direction)] + List.filled(3, reading(200.0)), :wind_direction)[0]
    == Test { lean, offset }
}

test "a difference of over 135° goes with the others, whichever way they are" {
  expect test_with([120.0, 130.0, -170.0], 60.0, :wind_direction)?.lean == :high
  expect test_with([-120.0, -130.0, 170.0], 60.0, :wind_direction)?.lean == :low
  expect test_with([120.0, -120.0, 170.0], 60.0, :wind_direction)?.lean == :level
  expect test_with([0.0, 170.0, -170.0, 180.0], 60.0, :wind_direction)?.lean == :opposite
}

test "it still has to be over half the room, and a direction" {
  expect test_with([140.0, 140.0, -140.0], 279.9, :wind_direction)?.lean == :opposite
  expect test_with([140.0, 140.0, -140.0], 280.0, :wind_direction)?.lean == :level
  expect test_with([140.0, 140.0, 140.0], 2.0, :pressure)?.lean == :high
}
