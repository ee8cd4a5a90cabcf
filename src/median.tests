fn minute(n: Int) -> Moment { Moment.epoch() + 1m * n }

// Each row is an inverter, a minute and a value. A sample counts for 5 minutes.
fn window_on(rows: [(Size, Int, Str)], min_peers: Int = 1) -> Window {
  samples = rows.map(((inverter, at, text)) => Sample {
    inverter,
    time: minute(at),
    value: number.parse(text) else panic("that's a number"),
  })

  Window(samples, Limits { max_gap: 5m, min_peers })
}

test "an inverter's own value is left out, wherever it ranks" {
  var window = window_on([(0, 0, "30"), (1, 0, "10"), (2, 0, "900"), (3, 0, "20")])
  (own, expected) = each((0, "20"), (1, "30"), (2, "20"), (3, "30"), (4, "25"))
  expect window.median_at(minute(0), own) == number.parse(expected)
}

test "the mean of the middle two is exact, at any size" {
  (low, high, mean) = each(("0.1", "0.2", "0.15"), ("-1e400", "4e400", "1.5e400"), ("7", "7", "7"))
  var window = window_on([(1, 0, high), (2, 0, low)])
  expect window.median_at(minute(0), 0) == number.parse(mean)
}

test "a sample counts from its own time until it's replaced or too old" {
  var window = window_on([(1, 1, "10"), (1, 3, "20")])
  expect window.median_at(minute(1) - 1us, 0) is none
  expect window.median_at(minute(1), 0) == number.whole(10)
  expect window.median_at(minute(3), 0) == number.whole(20)
  expect window.median_at(minute(8), 0) == number.whole(20)
  expect window.median_at(minute(8) + 1us, 0) is none
}

test "neither an inverter itself nor a peer's second sample makes up the numbers" {
  var window = window_on([(0, 0, "1"), (1, 0, "2"), (1, 1, "4"), (2, 2, "6")], min_peers: 2)
  expect window.median_at(minute(1), 0) is none
  expect window.median_at(minute(2), 0) == number.whole(5)
}
