const header = "id,latitude,longitude,height,key\n"

fn line(id: Str) -> Text { "{id},67.4,26.6,179,key-of-{id}-0123456789\n" }

test "stations are read in any order, and kept in the order of their ids" {
  network = parse(header + line("b") + line("a"))
  expect network.stations.map(station => station.id) == ["a", "b"]
  expect network.stations[0] == Station { id: "a", latitude: 67.4, longitude: 26.6, height: 179 }
}

test "a list can't be empty, too long or name a station twice" {
  expect parse(header) fails InvalidList.empty
  expect parse(header + line("a") + line("b") + line("a")) fails InvalidList.repeated("a")

  lines = List.filled_by(max_stations + 1, i => line("s{i}"))
  expect parse(header + lines.join("")) fails InvalidList.too_long
}

test "a station has to have a plain id, a real place and a long key" {
  bad = each(
    "a b,60,25,10,0123456789abcdef",
    "a,91,25,10,0123456789abcdef",
    "a,NaN,25,10,0123456789abcdef",
    "a,60,181,10,0123456789abcdef",
    "a,60,25,3001,0123456789abcdef",
    "a,60,25,10,short",
  )
  expect parse(header + bad) fails csv.RecordError { line: 2, .. }
}

test "a signature is good only for its own station and message" {
  network = parse(header + line("a") + line("b"))
  signature = sha256.hmac_bytes("key-of-a-0123456789", "hello")
  expect network.is_signed_by("a", "hello", signature)
  expect not network.is_signed_by("a", "hullo", signature)
  expect not network.is_signed_by("b", "hello", signature)
  expect not network.is_signed_by("c", "hello", signature)
  expect not network.is_signed_by("a", "hello", signature[..31])
  expect not network.is_signed_by("a", "hello", [])
}
