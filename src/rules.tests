// Returns each problem as "LINE:COLUMN: MESSAGE".
fn problems_in(source: Str) -> List<Text> {
  _ = load(source) catch e {
    return e.problems.map(problem => {
      position = scan.position(source, problem.offset)
      "{position.line}:{position.column}: {problem.message}"
    })
  }

  []
}

test "statements may come in any order" {
  rules = load("alarm hot when t > 80\nmax gap 5m\nmeasurements unused, t")
  expect rules.measurements == ["t"] and rules.max_gap == 5m and rules.alarms.size == 1
}

test "every use of an unknown measurement is reported" {
  expect problems_in(
    "measurements t, v max gap 5m\nalarm a when T > 1\nclear when abs(2 * x) < 0 + 1 and T < 0"
  )
    == [
      "2:14: unknown measurement `T`: the measurements are t, v",
      "3:20: unknown measurement `x`: the measurements are t, v",
      "3:35: unknown measurement `T`: the measurements are t, v",
    ]
  expect problems_in("max gap 5m\nalarm a when t > 1")
    == ["2:14: unknown measurement `t`: no `measurements` line declares any"]
}

test "names can't be repeated, or be those of the fixed columns" {
  expect problems_in("max gap 5m\nalarm a when t > 1\nalarm a when t > 2\nmeasurements t, t, time")
    == [
      "3:7: alarm `a` is declared twice",
      "4:17: measurement `t` is declared twice",
      "4:20: `time` is a column of every reading, so it can't be a measurement",
    ]
}

test "a file needs an alarm, and one max gap that's above zero" {
  expect problems_in("") == [
    "1:1: say how far apart readings may be, with a line such as `max gap 5m`",
    "1:1: there are no alarms",
  ]

  start = "measurements t alarm a when t > 1\n"
  expect problems_in("{start}max gap 0s") == ["2:9: `max gap` has to be more than 0s"]
  expect problems_in("{start}max gap 1m max gap 1m") == ["2:20: `max gap` is given twice"]
}
