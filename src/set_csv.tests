import ./fixtures { noon }
import ./sets { Entry }
import ./stations { Station }

test "each cell is under its column's name" {
  row = Row {
    station: Station { id: "levi", latitude: 67.78, longitude: 24.85, height: 530 },
    quantity: :wind_speed,
    time: noon,
    entry: Entry { value: 14.0, status: :accepted, reason: "confirmed_jump", detail: "a, b" },
  }

  expect write([row]).lines() == [
    "station,latitude,longitude,height,quantity,time,value,status,reason,detail",
    `levi,67.78,24.85,530,wind_speed,2027-01-07T12:00:00.000Z,14.0,accepted,confirmed_jump,"a, b"`,
  ]
}
