import ./report { Values }

const noon = Moment.from_seconds(1_799_323_200)  // 2027-01-07T12:00:00Z

// Three coastal stations read -40 °C and 1,040 hPa. Returns the status of the pressure from a fell
// beside them, which should be 925 hPa.
fn fell_pressure_status(temperature: Value?, pressure: Value) -> Text {
  var list = "id,latitude,longitude,height,key\n", histories = List<History>()
  for id in ["a", "b", "c", "fell"] {
    is_fell = id == "fell"
    list.add("{id},69,21,{if is_fell { 800 } else { 0 }},0123456789abcdef\n")
    values = Values {
      temperature: -40.0,
      pressure: 1_040.0,
      wind_speed: none,
      wind_direction: none,
    }

    histories.push([
      (noon, if is_fell { Values { ..values, temperature, pressure } } else { values }),
    ])
  }

  rows = csv.rows(build(stations.parse(list), histories, noon - 1h), ',')
  row = rows.first_where(cells => cells[0] == "fell" and cells[4] == "pressure")
    else panic("no row")
  row[7]
}

test "pressure is adjusted by the accepted temperatures, and never by a rejected one" {
  temperature = each<Value?>(-42.0, none, 30.0, -99.9)
  expect fell_pressure_status(temperature, 925.0) == "accepted"
  expect fell_pressure_status(temperature, 937.0) == "rejected"
}
