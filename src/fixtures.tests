// What the tests of several modules share.
import ./comparison { Site }
import ./history { Finding, Reading }
import ./quantity { Quantity, SentValue, Value }
import ./report { Values }
import ./stations { Height, Network }

pub const noon = Moment.from_seconds(1_799_323_200)  // 2027-01-07T12:00:00Z
pub const midnight = noon - 12h

// ## Lists of stations

// The columns that every list has.
pub const header = "id,latitude,longitude,height,key"

pub fn key_of(station: Str) -> Text { "key-of-{station}-0123456789" }

// A line of a list.
pub data Place {
  id: Text,
  latitude: F64 = 65.0,
  longitude: F64 = 25.0,
  height: Height = 0,
  exempt: Text? = none,
}

// The ids begin a, b, c, and sort in the order of their positions.
pub fn id_at(position: Int) -> Text {
  if position < 26 { "{Char(u8('a' + position))}" } else { "z{position.zero_pad(4)}" }
}

pub fn in_one_place(count: Size) -> List<Place> {
  List.filled_by(count, i => Place { id: id_at(i) })
}

// Stations at these distances north of one place.
pub fn along(kilometers: [F64]) -> List<Place> {
  List.filled_by(kilometers.size, i => Place {
    id: id_at(i),
    latitude: 60.0 + kilometers[i] / 111.195,
  })
}

// The list only has the column `exempt` if some place needs it.
pub fn list_of(places: [Place]) -> Text {
  has_exempt = places.any(place => place.exempt is not none)
  var list = if has_exempt { "{header},exempt\n" } else { "{header}\n" }
  for place in places {
    list.add("{place.id},{place.latitude},{place.longitude},{place.height},{key_of(place.id)}")
    list.add(if has_exempt { ",{place.exempt else ""}\n" } else { "\n" })
  }

  list
}

pub fn network_of(places: [Place]) -> Network { stations.parse(list_of(places)) }

// ## Reports and sets

// A report's values, if it has just this one.
pub fn values_of(quantity: Quantity, value: SentValue) -> Values {
  Values {
    temperature: if quantity is :temperature { value } else { none },
    pressure: if quantity is :pressure { value } else { none },
    wind_speed: if quantity is :wind_speed { value } else { none },
    wind_direction: if quantity is :wind_direction { value } else { none },
  }
}

// A reading at noon, from a station at sea level.
pub fn reading(value: Value, finding: Finding = :steady) -> Site? {
  Site { reading: Reading { time: noon, value, finding }, height: 0 }
}

// Returns the columns of a set's row from `value` on. A reply's first line may come before the set.
pub fn row_of(set: Str, station: Str, quantity: Quantity = :temperature) -> Text {
  row = set.lines()
      .first_where(line => line.starts_with("{station},") and line.contains(",{quantity.name},"))
    else panic("the set has no such row")
  row.split(',').list()[6..].join(",")
}
