// The operator's list of stations, and which are near which.
import csv
import sha256
import ./quantity { Quantity }

pub const max_stations = 2_000

// A station's neighbors are the nearest others within this distance, up to this many.
const max_neighbor_km = 100
const max_neighbors = 64

const earth_radius_km = 6_371.0

const id_characters = ascii_set_where(c => c is 'a'..='z' | 'A'..='Z' | '0'..='9' | '-' | '_')

pub type StationId = Text
  where 1 <= it.size <= 32 and it.bytes.all(c => id_characters.has(c)),
    "must be 1 to 32 letters, digits, dashes or underscores"

type Latitude = F64 where -90.0 <= it <= 90.0
type Longitude = F64 where -180.0 <= it <= 180.0
pub type Height = Int where -100 <= it <= 3_000  // meters above sea level
type SigningKey = Text where it.size >= 16, "must have at least 16 characters"

type QuantityNames = Text
  where it.words().all(word => Quantity.from_name(word) is not none),
    "must have only temperature, pressure, wind_speed or wind_direction, between spaces"

pub data Station {
  id: StationId,
  latitude: Latitude,
  longitude: Longitude,
  height: Height,
  exempt: List<Quantity> = [],  // the sensors that are never biased, since the site really differs
}

// A line of the file.
data Entry {
  id: StationId,
  latitude: Latitude,
  longitude: Longitude,
  height: Height,
  key: SigningKey,
  exempt: QuantityNames = "",
}

Entry is csv.Csv

pub type Kilometers = Int where 0 <= it <= max_neighbor_km

// `station` is a position in the network's list.
pub data Neighbor { station: Size, distance: Kilometers }

pub type Network {
  pub readonly stations: List<Station>,          // in the order of their ids
  pub readonly neighbors: List<List<Neighbor>>,  // for each station, nearest first
  keys: Map<Text, SigningKey>,
}
  // No station is listed twice, so two positions are two stations.
  claim every i in 0..@stations.size {
    every j in 0..i { @stations[j].id != @stations[i].id }
  }

  claim @neighbors.size == @stations.size
    and every i in 0..@stations.size { are_neighbors_of(@neighbors[i], i, @stations) }

// Whether these are the other stations within 100 km, or the nearest 64 of them.
spec fn are_neighbors_of(neighbors: [Neighbor], center: Int, stations: [Station]) -> Bool {
  0 <= center < stations.size
    and neighbors.size <= 64
    and (every neighbor in neighbors {
      neighbor.station != center
        and neighbor.station < stations.size
        and kilometers_between(stations[center], stations[neighbor.station])
          == Int(neighbor.distance)
        and neighbor.distance <= 100
    })
    and are_distinct(neighbors)
    and (every i in 0..neighbors.size {
      every j in 0..i { neighbors[j].distance <= neighbors[i].distance }
    })
    and every other in 0..stations.size {
      if other != center
          and kilometers_between(stations[center], stations[other]) is some(kilometers)
          and 0 <= kilometers <= 100 {
        (any neighbor in neighbors { neighbor.station == other })
          or (neighbors.size == 64 and neighbors[63].distance <= kilometers)
      }
    }
}

pub spec fn are_distinct(neighbors: [Neighbor]) -> Bool {
  every i in 0..neighbors.size {
    every j in 0..i { neighbors[j].station != neighbors[i].station }
  }
}

// A column is given by its position, from 1, since its heading might be a key.
pub type InvalidList =
  | empty
  | too_long
  | repeated(StationId)
  | unknown_column(position: Int, line: Int)

pub InvalidList is Shown {
  fn text(self) -> LogLine {
    match self {
      :empty => "there are no stations"
      :too_long => "there are more than {max_stations} stations"
      :repeated(id) => "the station {id} is listed twice"
      :unknown_column(at, line) =>
        "column {at} on line {line} isn't headed id, latitude, longitude, height, key or exempt"
    }
  }
}

pub fn parse(text: Str) -> Network {
  check_header(text)
  entries = read_entries(text).sorted_by(entry => entry.id[..])
  if entries.is_empty() { fail InvalidList.empty }
  if entries.size > max_stations { fail InvalidList.too_long }

  var stations = List<Station>(), keys = Map<Text, SigningKey>()
  for entry in entries {
    invariant every station in stations { keys.has(station.id) }

    Entry { id, latitude, longitude, height, key, exempt: names } = entry
    if keys.has(id) { fail InvalidList.repeated(id) }
    keys[id] = key
    exempt = names.words().map(name => Quantity.from_name(name) else panic("its type says so"))
    stations.push(Station { id, latitude, longitude, height, exempt })
  }

  neighbors = List.filled_by(stations.size, i => neighbors_of(i, stations))
  Network { stations, neighbors, keys }
}

// Decoding would ignore a column that has no field, such as a misspelled `exempt`.
fn check_header(text: Str) {
  var reader = csv.reader(text, ',')
  if not reader.next() { return }
  known = csv.column_names<Entry>()
  if reader.row.find_where(heading => not known.has(heading)) is some(at) {
    fail InvalidList.unknown_column(at + 1, reader.line)
  }
}

// An error's hint is left out, since it quotes the file, where any cell might be a key.
fn read_entries(text: Str) -> List<Entry> {
  options = csv.RecordOptions { allow_missing: ["exempt"] }
  csv.decode<Entry>(text, ',', options) catch csv.RecordError(e) {
    fail csv.RecordError { ..e, hint: "" }
  }
}

fn neighbors_of(center: Size, stations: [Station]) -> List<Neighbor> {
  require center < stations.size
  claim are_neighbors_of(result, center, stations)

  var nearby = List<Neighbor>()
  for i, other in stations {
    invariant every neighbor in nearby {
      neighbor.station != center
        and neighbor.station < i
        and kilometers_between(stations[center], stations[neighbor.station])
          == Int(neighbor.distance)
    }

    invariant are_distinct(nearby)
    invariant every j in 0..i {
      if j != center
          and kilometers_between(stations[center], stations[j]) is some(kilometers)
          and 0 <= kilometers <= 100 {
        any neighbor in nearby { neighbor.station == j }
      }
    }

    if i == center { continue }
    kilometers = kilometers_between(stations[center], other) else panic("it's finite")
    distance = Kilometers.of(kilometers) else continue
    nearby.push(Neighbor { station: i, distance })
  }

  nearby.sort_by(neighbor => neighbor.distance)
  prove are_distinct(nearby)
  copy nearby.first_items(max_neighbors)
}

// The haversine formula. Rounding can take its sum just past 1 for opposite ends of the earth.
fn kilometers_between(a: Station, b: Station) -> Int? {
  north = ((b.latitude - a.latitude).to_radians() / 2.0).sin()
  east = ((b.longitude - a.longitude).to_radians() / 2.0).sin()
  sum = north * north + a.latitude.to_radians().cos() * b.latitude.to_radians().cos() * east * east
  kilometers = 2.0 * earth_radius_km * sum.sqrt().clamp(0.0, 1.0).asin()
  kilometers.round().to_int()
}

// Returns whether the station is listed, and `signature` is the message's HMAC under its key.
pub fn Network.is_signed_by(self, station: Str, message: [u8], signature: [u8]) -> Bool {
  claim result == (@keys.get(station) is some(key) and sha256.hmac_of(key, message) == signature)

  key = @keys.get(station) else return false
  sha256.verify(key, message, signature)
}
