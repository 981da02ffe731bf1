// Expects each page to be drawn with its share of the chance, within four standard errors.
fn expect_shares(workload: Workload, shares: [F64]) {
  draws = 100_000
  var rng = random.new(1), drawn = List.filled(shares.size, 0.0)
  for _ in 0..draws { drawn[workload.draw_page(shares.size, edit rng)] += 1.0 }
  for page, share in shares {
    error = (share * (1.0 - share) / F64(draws)).sqrt()
    expect (drawn[page] / F64(draws) - share).abs() <= 4.0 * error
  }
}

test "hot pages get their percentage of the writes, and each group shares evenly" {
  hot_percent = each(0, 1, 50, 90, 99, 100)
  hot = F64(hot_percent) / 100.0 / 2.0
  cold = F64(100 - hot_percent) / 100.0 / 3.0
  expect_shares(Workload { pages: 5, hot_pages: 2, hot_percent }, [hot, hot, cold, cold, cold])
}

test "if either group is empty, the other gets every write" {
  workload = Workload { pages: 4, hot_pages: each(0, 4), hot_percent: each(0, 30, 100) }
  expect_shares(workload, [0.25; 4])
}

test "the groups shrink from the end as pages are given up" {
  workload = Workload { pages: 9, hot_pages: 4, hot_percent: 40 }
  expect_shares(workload, [0.1, 0.1, 0.1, 0.1, 0.6])
  expect_shares(workload, [0.25; 4])
  expect_shares(workload, [0.5; 2])
}
