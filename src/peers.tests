import ./readings { Reading }

type Few = Int where 0 <= it <= 5
type Count = Int where 1 <= it <= 4
type Home = unlisted | east | west
type Row { wait: Count, a: Few?, b: Few }
type Rows = List<Row> where 1 <= it.size <= 12
type Drawn { home: Home, rows: Rows }
type DrawnFarm = List<Drawn> where 2 <= it.size <= 16

fn inverter_from(drawn: Drawn, own: Int) -> Inverter {
  var now = Moment.epoch()
  series = drawn.rows.map(row => {
    now += 1m * row.wait
    a = row.a.map(n => number.whole(i32(n)))
    Reading { time: now, values: [a, none, number.whole(i32(row.b)), none], line: 0 }
  })

  Inverter { name: "{own}", readings: series }
}

fn rules_for(farm: [Drawn], min_peers: Int) -> Rules {
  var text = "measurements a, b max gap 1d min peers {min_peers}"
  for home in [Home.east, Home.west] {
    text.add(" group {home.name} \"no {home.name}\"")
    for own, drawn in farm {
      if drawn.home == home { text.add(", \"{own}\"") }
    }
  }

  rules.load("{text} alarm low when peers(a) > peers(a / b)")
}

// Starts afresh for one reading. It counts in sixtieths, so that every ratio is whole.
fn plain_median(
  farm: [Drawn],
  own: Int,
  now: Moment,
  limits: Limits,
  sixtieths: fn(Row) -> Int?,
) -> Number? {
  var values = List<Int>()
  for other, drawn in farm {
    if other == own or drawn.home != farm[own].home { continue }

    var time = Moment.epoch(), latest: Int? = none
    for row in drawn.rows {
      time += 1m * row.wait
      if now - limits.max_gap <= time <= now { latest = sixtieths(row) else latest }
    }

    if latest is some(value) { values.push(value) }
  }

  if values.size < limits.min_peers { return none }
  values.sort()
  while values.size > 2 { values = copy values[1..values.size - 1] }
  number.whole(i32(values[0] + values[values.size - 1])).divided_by(number.whole(120))
}

test "each reading gets the medians that a plain search finds, and keeps its own values" (
  farm: DrawnFarm,
  min_peers: Count,
  minutes: Count,
) {
  limits = Limits { max_gap: 1m * minutes, min_peers }
  var inverters = List.filled_by(farm.size, own => inverter_from(farm[own], own))
  var expected = copy inverters
  for own, edit inverter in expected {
    for edit reading in inverter.readings {
      now = reading.time
      reading.values[1] = plain_median(farm, own, now, limits, row => row.a.map(a => 60 * a))
      reading.values[3] = plain_median(farm, own, now, limits, row => {
        if row.b == 0 { none } else { row.a.map(a => 60 * a / row.b) }
      })
    }
  }

  fill_in_medians(edit inverters, rules_for(farm, min_peers), limits.max_gap)
  expect inverters == expected
}
