// The limit is 100 bytes, so each number is also a percentage.
fn passed(lasting: Int, added_since: Int = 0, in_requests: Int = 0) -> List<Level> {
  var ledger = Ledger()
  ledger.count_added(added_since)
  memory = Memory { limit: 100, lasting, with_requests: lasting + in_requests, added: 0 }
  Level.all.filter(level => memory.is_past(level, ledger))
}

test "lasting memory passes each level in turn" {
  expect passed(65).is_empty()
  expect passed(each(66, 68)) == [:archive_full]
  expect passed(each(69, 70)) == [:archive_full, :keys_refused]

  over_70: List<Level> = [:archive_full, :keys_refused, :keys_ignored, :sweeps_wait, :nothing_spare]
  expect passed(each(71, 76)) == over_70
  expect passed(each(77, 80)) == over_70 + [:holds_refused]
  expect passed(81) == over_70 + [:holds_refused, :researchers_refused]
}

test "memory that's only promised stops officers and keys, but not holds, sweeps or researchers" {
  expect passed(10, added_since: 80) == [:archive_full, :keys_refused, :keys_ignored]
}

test "memory that requests are using stops only researchers" {
  expect passed(10, in_requests: 80) == [:researchers_refused]
}
