fn time_at(boot: Str, uptime: Size, date: Int) -> Int {
  stamp = Stamp { time: 100, reading: Reading { boot: "first", uptime: 50, date: 9000 } }
  stamp.advanced_to(Reading { boot, uptime, date }).time
}

test "setting the date doesn't move the ledger's clock" {
  expect time_at("first", 70, each(0, 9020, 1_000_000)) == 120
}

test "the date says how long the machine was off" {
  expect time_at("second", each(10, 70), 9500) == 600
}

test "if the date was reset while the machine was off, only the uptime counts" {
  expect time_at("second", 70, 0) == 170
}

test "an uptime that has gone back counts as a new boot" {
  expect time_at("first", 10, 9500) == 600
}
