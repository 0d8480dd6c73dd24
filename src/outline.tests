import ./samples

test "a fault whose result is unknown stays in both branches" {
  plan = samples.nested()
  expect points(plan).map(point => suspects.names(plan, point.suspects)) == [
    "Short, Regulator, Crystal, Firmware",
    "Short",
    "Regulator, Crystal, Firmware",
    "Regulator",
    "Crystal, Firmware",
    "Crystal, Firmware",
    "Firmware",
  ]
}

test "only the end of a branch can be confused" {
  expect points(samples.nested()).count(point => point.is_confused()) == 1
}

test "an empty plan has one point, with no suspects" {
  expect points(Plan.new()) == [Point { readings: [], suspects: [], check: none }]
}
