import ./budget { bytes_each }

test "what's counted is what things take in memory" {
  expect bytes_each(Row { stock: Stocks.empty(), first_job: 0, job_count: 0, now: 0 }) == row_bytes
  expect bytes_each(Job { kind: 0, finish: 0 }) == job_bytes
  expect bytes_each(Surplus.empty()) == surplus_bytes
}
