import ./fixtures { header, id_at, in_one_place, key_of, list_of, network_of, Place }

fn list_with_ids(ids: [Text]) -> Text {
  list_of(ids.map(id => Place { id, latitude: 67.4, longitude: 26.6, height: 179 }))
}

test "stations are read in any order, and kept in the order of their ids" {
  network = parse(list_with_ids(["b", "a"]))
  expect network.stations.map(station => station.id) == ["a", "b"]
  expect network.stations[0] == Station { id: "a", latitude: 67.4, longitude: 26.6, height: 179 }
}

test "a list can't be empty, too long or name a station twice" {
  expect parse(list_of([])) fails InvalidList.empty
  expect parse(list_with_ids(["a", "b", "a"])) fails InvalidList.repeated("a")
  expect parse(list_of(in_one_place(max_stations + 1))) fails InvalidList.too_long
}

test "a station has to have a plain id, a real place and a long key" {
  bad = each(
    "a b,60,25,10,0123456789abcdef",
    "a,91,25,10,0123456789abcdef",
    "a,NaN,25,10,0123456789abcdef",
    "a,60,181,10,0123456789abcdef",
    "a,60,25,3001,0123456789abcdef",
    "a,60,25,10,short",
  )
  expect parse("{header}\n{bad}") fails csv.RecordError { line: 2, .. }
}

test "whichever cell a key lands in, the error doesn't quote it" {
  secret = "secret+0123456789"
  var rows = list_with_ids(["a", "b"]).lines().map(line => line.split(',').map(cell => Text(cell)))
  cell = each("{secret}", "\"{secret}", "{secret}\"", "{secret},{secret}")
  rows[each(0..3)][each(0..4)] = cell
  message = {
    _ = parse(rows.map(cells => cells.join(",")).join("\n"))
    panic("a key can't be used there")
  } catch e {
    "{e}"
  }

  expect message.contains("line") and not message.contains("secret")
}

fn list_with_exempt(cell: Str) -> Text { list_of([Place { id: "a", exempt: cell }]) }

test "a list may name each station's exempt sensors" {
  expect parse(list_with_exempt(each("", " "))).stations[0].exempt.is_empty()
  expect parse(list_with_exempt(" wind_direction  pressure")).stations[0].exempt
    == [:wind_direction, :pressure]
}

test "any other word there is an error, which doesn't quote it" {
  cell = each("humidity", "Pressure", "pressure;wind_speed", "pressure secret+0123456789")
  expect parse(list_with_exempt(cell)) fails csv.RecordError { line: 2, column: "exempt", .. }
  _ = parse(list_with_exempt(cell)) catch e { expect not "{e}".contains("secret") }
}

const known: List<Text> = ["id", "latitude", "longitude", "height", "key", "exempt"]

// A heading is a known one, which may have been mistyped, or any other text.
type Column = Int where 0 <= it < 6
type Heading = spelled(Column) | upper(Column) | padded(Column) | other(Text)

fn Heading.text(self) -> Text {
  match self {
    :spelled(column) => known[column]
    :upper(column) => known[column].upper_ascii()
    :padded(column) => " {known[column]}"
    :other(text) => text
  }
}

test "a list is refused at its first unknown column, wherever that is and whatever it's called" (
  extra: List<(Column, Heading)>,
) {
  var headings = copy known[..5], cells: List<Text> = ["a", "60", "25", "0", "0123456789abcdef"]
  for (at, heading) in extra.first_items(3) {
    headings.insert(at, heading.text())
    cells.insert(at, "")
  }

  var writer = csv.Writer.for_programs(',', :lf)
  for row in [headings, cells] { writer.write_row(row) }
  message = {
    _ = parse(writer.take_text())
    Text("")
  } catch e {
    "{e}"
  }

  if headings.find_where(heading => not known.has(heading)) is some(at) {
    expect message
      == "column {at + 1} on line 1 isn't headed id, latitude, longitude, height, key or exempt"
  } else {
    expect message.is_empty() == (Set.of(headings).size == headings.size)
  }
}

test "a signature is good only for its own station and message" {
  network = network_of(in_one_place(2))
  signature = sha256.hmac_bytes(key_of("a"), "hello")
  expect network.is_signed_by("a", "hello", signature)
  expect not network.is_signed_by("a", "hullo", signature)
  expect not network.is_signed_by("b", "hello", signature)
  expect not network.is_signed_by("c", "hello", signature)
  expect not network.is_signed_by("a", "hello", signature[..31])
  expect not network.is_signed_by("a", "hello", [])
}

fn network_at(places: [(F64, F64)]) -> Network {
  network_of(List.filled_by(places.size, i => Place {
    id: id_at(i),
    latitude: places[i].0,
    longitude: places[i].1,
  }))
}

test "a station's neighbors are the others within 100 km, nearest first" {
  // Helsinki, Tallinn, Tampere and Porvoo.
  network = network_at([(60.17, 24.94), (59.44, 24.75), (61.5, 23.76), (60.39, 25.66)])
  expect network.neighbors[0]
    == [Neighbor { station: 3, distance: 47 }, Neighbor { station: 1, distance: 82 }]
  expect network.neighbors[2].is_empty()
}

test "distances hold across the date line, the pole and the whole earth" {
  expect network_at([(0.0, 179.9), (0.0, -179.9)]).neighbors[0][0].distance == 22
  expect network_at([(89.9, 0.0), (89.9, 180.0)]).neighbors[0][0].distance == 22
  expect network_at([(60.0, 25.0), (-60.0, -155.0)]).neighbors[0].is_empty()
}

test "in a crowd, only the nearest are neighbors" {
  network = network_at(List.filled_by(70, i => (60.0 + F64(i) / 100.0, 25.0)))
  expect network.neighbors[0].map(neighbor => Int(neighbor.station))
    == List.filled_by(64, i => i + 1)
}
