// What the stations measure.

// A number with one decimal place. The range is far wider than any weather, so that a faulty
// sensor's value can be stored, and then rejected with a reason.
pub type Tenths = Decimal(1)
pub type Value = Tenths where -1_000_000 <= it <= 1_000_000

// In degrees Celsius, hectopascals at the station's own height, and meters a second.
pub type Quantity = temperature | pressure | wind_speed
