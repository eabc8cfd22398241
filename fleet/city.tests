test "a few couriers keep every rule through a shift" (seed: u32) {
  set_time_limit(120s)
  expect run_shift(3, 1m, seed).messages > 0
}

test "a long shift meets every kind of trouble" {
  report = run_shift(5, 10m, 1)
  expect report.validations > 100 and report.stragglers > 10
  expect report.spoofed > 10 and report.rejected > 10 and report.closed == 5
}
