test "a report that an earlier release stored keeps its values and its marks" (
  stored: ObservationV2,
) {
  Observation { values, rejected, biased } = Observation.upgrade(stored)
  ValuesV1 { temperature, pressure, wind_speed, wind_direction } = stored.values
  expect Quantity.all.map(quantity => values.of(quantity))
    == [temperature, pressure, wind_speed, wind_direction]
  expect rejected == stored.rejected and biased == stored.biased
}
