// Whole runs on drawn inputs, compared with two plain models.
//
// The farm, in ../farm_model.tests, is the broad one. It has many kinds of alarm, with peers and
// clearing times, and is compared with the whole report.
//
// The model of two inverters is narrow, and is only compared with the report's table. It's kept
// because it goes deeper into the hold timer. Its hold times go up to 6 steps, where the farm's
// stop at 4. And it has one alarm, which two in three values meet, so it often draws a long hot
// spell that crosses several gaps. It also works out each inverter with no sight of the other.
import server/scenarios { run_command }
import ../farm_model { Farm }
import ../main { clock_text, with_rules }

// The model of two inverters works in minutes and whole degrees. Its alarm is met above 2, and
// clears below 2, or with no band, at 2 or less.
type Minutes = Int where 1 <= it <= 4
type Degrees = Int where 1 <= it <= 6
type Row { is_b: Bool, wait: Minutes, degrees: Degrees?, place_in_file: u8, is_repeated: Bool }
type Rows = List<Row> where it.size <= 200
type Hold = Int where 0 <= it <= 6

// Returns the report's rows for one inverter. It has no timer: at each reading, it walks back to
// add up how long the condition has lasted.
fn firings_alone(
  name: Str,
  known: [(Int, Degrees)],
  hold: Hold,
  max_gap: Minutes,
  has_band: Bool,
) -> List<Text> {
  var lines = List<Text>(), fired: Int? = none
  for at, (now, degrees) in known {
    var lasted = 0, back = at
    while back > 0 and known[back - 1].1 > 2 {
      apart = known[back].0 - known[back - 1].0
      if apart <= max_gap { lasted += apart }
      back -= 1
    }

    if fired is some(since) {
      if degrees < 2 or (degrees == 2 and not has_band) {
        lines.push("{name} hot {clock_text(since)} {clock_text(now)}")
        fired = none
      }
    } else if degrees > 2 and lasted >= hold {
      fired = now
    }
  }

  if fired is some(since) { lines.push("{name} hot {clock_text(since)} still active") }
  lines
}

test "a farm's whole report is what a model gives" (farm: Farm) with scenarios {
  with_rules(farm.rules(), () => {
    ran = run_command("run rules - {farm.options()}", input: farm.csv())
    expect ran.stderr == "" and ran.exit_code == 0
    expect farm_model.normalized(ran.stdout) == farm.report()
  })
}

test "two inverters' shuffled and repeated rows give what a model does for each alone" (
  rows: Rows,
  hold: Hold,
  max_gap: Minutes,
  has_band: Bool,
) with scenarios {
  var lines = List<(u8, Text)>(), expected = List<Text>()
  for name in ["A", "B"] {
    var now = 0, known = List<(Int, Degrees)>()
    for row in rows.filter(each => each.is_b == (name == "B")) {
      now += row.wait
      line = "{clock_text(now)},{name},{row.degrees.map(degrees => "{degrees}") else ""}\n"
      lines.push((row.place_in_file, line))
      if row.is_repeated { lines.push((255 - row.place_in_file, line)) }
      if row.degrees is some(degrees) { known.push((now, degrees)) }
    }

    expected.append(firings_alone(name, known, hold, max_gap, has_band))
  }

  input = "time,inverter,t\n{lines.sorted_by(line => line.0).map(line => line.1).join("")}"
  band = if has_band { "clear when t < 2" } else { "" }
  with_rules("measurements t max gap {max_gap}m alarm hot when t > 2 for {hold}m {band}", () => {
    ran = run_command("run rules -", input: input)
    (firings, _) = ran.stdout.cut_text("\n\n")
    listed = firings.lines().filter(line => line.starts_with("A ") or line.starts_with("B "))
    expect ran.exit_code == 0 and listed.map(line => line.words().list().join(" ")) == expected
  })
}
