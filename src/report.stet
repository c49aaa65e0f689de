// The datagram that a station sends:
// `OBS STATION TIME TEMPERATURE PRESSURE SPEED DIRECTION SIGNATURE`.
import codec
import time
import ./quantity { Hundredths, Quantity, rounded, SentValue, Value }
import ./stations { Network, StationId }

// A value is none if the station has no such sensor, or got nothing from it.
pub data Values {
  temperature: SentValue?,
  pressure: SentValue?,
  wind_speed: SentValue?,
  wind_direction: SentValue?,
}

// The value that's screened and published.
pub fn Values.of(self, quantity: Quantity) -> Value? { @as_sent(quantity).map(rounded) }

pub fn Values.as_sent(self, quantity: Quantity) -> SentValue? {
  match quantity {
    :temperature => @temperature
    :pressure => @pressure
    :wind_speed => @wind_speed
    :wind_direction => @wind_direction
  }
}

pub data Report { station: StationId, time: Moment, values: Values }

pub type Unreadable = malformed | denied

// The signature is in hex, and covers all that comes before the last space.
pub fn read_signed(line: Str, network: Network) -> Report fails Unreadable {
  // The report's own station signed the very text that it was read from.
  claim if succeeds {
    any Network.is_signed_by(_, station, message, _) returned is_signed {
      is_signed and station == result.station and message == line.trim_end().cut_last(' ').0
    }
  }

  claim if succeeds { result == parse(line.trim_end().cut_last(' ').0) }

  (message, last_word) = line.trim_end().cut_last(' ')
  signature = codec.from_hex(last_word else fail :malformed) else fail :malformed
  report = parse(message)
  if not network.is_signed_by(report.station, message, signature) { fail :denied }
  report
}

fn parse(line: Str) -> Report fails Unreadable {
  ["OBS", station, measured, temperature, pressure, wind_speed, wind_direction] =
    line.words().list()[..] else fail :malformed
  Report {
    station: StationId.of(station) else fail :malformed,
    time: time.parse(measured) else fail :malformed,
    values: Values {
      temperature: parse_value(temperature),
      pressure: parse_value(pressure),
      wind_speed: parse_value(wind_speed),
      wind_direction: parse_value(wind_direction),
    },
  }
}

fn parse_value(word: Str) -> SentValue? fails Unreadable {
  if word == "-" { return none }
  number = Hundredths.read(word) else fail :malformed
  SentValue.of(number) else fail :malformed
}

// No value is refused for having two decimals, and none loses them.
pub proof fn two_decimals_are_taken(value: SentValue) {
  claim (parse_value(value.text()) catch _ { none }) == value
}
