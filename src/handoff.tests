test "a run is known by each name that it leaves for good" (run: u32) {
  for path in [receipt(run), released_file(run), released_notices(run)] {
    expect run_shown_by(path) == run
  }

  for path in [staged_file(run), staged_notices(run)] { expect run_shown_by(path) is none }
}

test "other names show no run" {
  expect run_shown_by(each(marker, "outbox/log-2027.csv", "notices/sent-1", "outbox/run-")) is none
  expect run_shown_by("outbox/run--9223372036854775808.csv.old") is none
}
