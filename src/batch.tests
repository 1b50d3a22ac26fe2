test "a batch is due once it's full" {
  (sensors, rows) = each((0, 131_072), (2048, 131_072), (65_536, 64 * 65_536))
  now = Clock.monotonic()
  var batch = Batch.new(sensors, now)
  batch.add(rows - 1)
  expect not batch.is_due(now)
  batch.add(1)
  expect batch.is_due(now)
}

test "a batch is due after a second, however few rows it has" {
  now = Clock.monotonic()
  batch = Batch.new(1, now)
  expect not batch.is_due(now + 999ms) and batch.is_due(now + 1s)
}
