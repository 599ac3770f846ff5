test "a review waits for what's unsettled to grow by a quarter" {
  var schedule = Schedule.new()
  expect not schedule.is_due(0) and schedule.is_due(1)

  schedule.put_off(150, unsettled: 40, decided: 140)
  expect not schedule.is_due(165) and schedule.is_due(166)

  schedule.restart()
  expect schedule.is_due(1)
}

test "going back undoes only the reviews of the samples that went" {
  var schedule = Schedule.new()
  schedule.put_off(10, unsettled: 0, decided: 8)
  schedule.put_off(20, unsettled: 0, decided: 16)

  (size, next) = each((20, 20), (19, 10), (10, 10), (9, 0))
  schedule.go_back(size)
  expect not schedule.is_due(next) and schedule.is_due(next + 1)
}
