// The operator's list of stations.
import csv
import sha256

pub const max_stations = 2_000

const id_characters = ascii_set_where(c => c is 'a'..='z' | 'A'..='Z' | '0'..='9' | '-' | '_')

pub type StationId = Text
  where 1 <= it.size <= 32 and it.bytes.all(c => id_characters.has(c)),
    "must be 1 to 32 letters, digits, dashes or underscores"

type Latitude = F64 where -90.0 <= it <= 90.0
type Longitude = F64 where -180.0 <= it <= 180.0
pub type Height = Int where -100 <= it <= 3_000  // meters above sea level
type SigningKey = Text where it.size >= 16, "must have at least 16 characters"

pub data Station { id: StationId, latitude: Latitude, longitude: Longitude, height: Height }

// A line of the file.
data Entry {
  id: StationId,
  latitude: Latitude,
  longitude: Longitude,
  height: Height,
  key: SigningKey,
}

Entry is csv.Csv

pub type Network {
  pub readonly stations: List<Station>,  // in the order of their ids
  keys: Map<Text, SigningKey>,
}

pub type InvalidList = empty | too_long | repeated(StationId)

pub InvalidList is Shown {
  fn text(self) -> LogLine {
    match self {
      :empty => "there are no stations"
      :too_long => "there are more than {max_stations} stations"
      :repeated(id) => "the station {id} is listed twice"
    }
  }
}

pub fn parse(text: Str) -> Network {
  entries = csv.decode<Entry>(text, ',').sorted_by(entry => entry.id[..])
  if entries.is_empty() { fail InvalidList.empty }
  if entries.size > max_stations { fail InvalidList.too_long }

  var stations = List<Station>(), keys = Map<Text, SigningKey>()
  for entry in entries {
    Entry { id, latitude, longitude, height, key } = entry
    if keys.has(id) { fail InvalidList.repeated(id) }
    keys[id] = key
    stations.push(Station { id, latitude, longitude, height })
  }

  Network { stations, keys }
}

// Returns whether the station is listed, and `signature` is the message's HMAC under its key.
pub fn Network.is_signed_by(self, station: Str, message: [u8], signature: [u8]) -> Bool {
  key = @keys.get(station) else return false
  sha256.verify(key, message, signature)
}
