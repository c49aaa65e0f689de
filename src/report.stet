// The datagram that a station sends: `OBS STATION TIME TEMPERATURE PRESSURE WIND`.
import time
import ./quantity { Value }

const id_characters = ascii_set_where(c => c is 'a'..='z' | 'A'..='Z' | '0'..='9' | '-' | '_')

pub type StationId = Text where 1 <= it.size <= 32 and it.bytes.all(c => id_characters.has(c))

// A value is none if the station has no such sensor, or got nothing from it.
pub data Values { temperature: Value?, pressure: Value?, wind_speed: Value? }

pub data Report { station: StationId, time: Moment, values: Values }

pub data Malformed {}

pub fn parse(line: Str) -> Report fails Malformed {
  ["OBS", station, measured, temperature, pressure, wind_speed] = line.words().list()[..]
    else fail Malformed {}
  Report {
    station: StationId.of(station) else fail Malformed {},
    time: time.parse(measured) else fail Malformed {},
    values: Values {
      temperature: parse_value(temperature),
      pressure: parse_value(pressure),
      wind_speed: parse_value(wind_speed),
    },
  }
}

fn parse_value(word: Str) -> Value? fails Malformed {
  if word == "-" { return none }
  number = quantity.Tenths.read(word) else fail Malformed {}
  Value.of(number) else fail Malformed {}
}
