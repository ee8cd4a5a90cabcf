// Reads the measurements t and v, and returns "INVERTER MINUTE T V" for each reading, or the error.
fn collected(text: Str) -> List<Text> {
  var collector = Collector([:column("t"), :column("v")])
  inverters = {
    for line in text.lines() { collector.add_line(line, has_ending: true) }
    collector.finish().inverters
  } catch e {
    return ["{e.line}: {e.message}"]
  }

  inverters.flat_map(inverter => inverter.readings.map(reading => {
    cells = reading.values.map(cell => cell.map(value => "{value}") else "-")
    "{inverter.name} {time.time_of_day(reading.time).minute} {cells.join(" ")}"
  }))
}

fn rows(lines: [Str]) -> List<Text> { collected("time,inverter,t,v\n{lines.join("\n")}") }

test "columns are found by name, and the others are ignored" {
  text = "v, note ,inverter , t,time,note\n\n 2.50,\"a, b\",\"West, 1\",-1,2027-06-01T12:07:00Z,x\n"
  expect collected(text) == ["West, 1 7 -1 2.5"]
}

test "readings are sorted by inverter and then by instant, whatever their zone" {
  expect rows([
    "2027-06-01T12:03:00Z,b,1,",
    "2027-06-01T12:02:00Z,a,2,",
    "2027-06-01 14:01:00+02:00,a,,3",
  ]) == ["a 1 - 3", "a 2 2 -", "b 3 1 -"]
}

test "rows for one inverter and time are one reading" {
  expect rows([
    "2027-06-01T12:00:00Z,a,1,", "2027-06-01T12:00:00Z,a,,2", "2027-06-01T13:00:00+01:00,a,1.0,",
  ]) == ["a 0 1 2"]
}

test "rows for one inverter and time can't disagree" {
  expect rows([
    "2027-06-01T12:00:00Z,a,1,2", "2027-06-01T12:05:00Z,a,1,2", "2027-06-01T12:00:00Z,a,1,3",
  ]) == ["4: v is 3, but an earlier row for the same inverter and time says 2"]
}

test "the header needs each column once" {
  expect collected("") == ["1: there's no header row"]
  expect collected("time,inverter,t,v") == []
  expect collected("time,inverter,t") == ["1: no column is named `v`"]
  expect collected("\ninverter,t,v") == ["2: no column is named `time`"]
  expect collected("time,inverter,t,v,t") == ["1: more than one column is named `t`"]
}

test "a bad row is refused, with its line" {
  expect rows(["2027-06-01T12:00:00Z,a,1"]) == ["2: expected 4 cells, but found 3"]
  expect rows(["2027-06-01T12:00:00Z,a,1,2,5"]) == ["2: expected 4 cells, but found 5"]
  expect rows(["", "2027-06-01T12:00:00Z, ,1,2"]) == ["3: the inverter has no name"]
  expect rows(["2027-06-01T12:00:00Z,a,1,NaN"])
    == ["2: `NaN` isn't a number. If v is missing, leave its cell empty"]
  expect rows(["2027-06-01T12:00:00Z,\"a,1,2", "x"])
    == ["2: {csv.ErrorKind.unclosed_quote.message()}"]

  written = each("2027-06-01T12:00:00", "2027-02-30T12:00:00Z", "1811851200", "")
  expect rows(["{written},a,1,2"])[0].starts_with("2: `{written}` isn't a time with a zone")
}

test "spaces around any cell are ignored, and one that's only spaces is empty" {
  expect rows([" 2027-06-01T12:00:00Z , a ,  , 2 ", "2027-06-01T12:01:00Z,a,1,"])
    == ["a 0 - 2", "a 1 1 -"]
}

test "inverters are told apart by case, and ordered by their bytes" {
  names = ["inv-2", "INV-2", "INV-10", "é"]
  lines = names.map(name => "2027-06-01T12:00:00Z,{name},{name.size},")
  expect rows([lines.join("\n")]) == ["INV-10 0 6 -", "INV-2 0 5 -", "inv-2 0 5 -", "é 0 2 -"]
}

test "rows disagree by the least amount, even with an empty cell between them" {
  lines = ["1", "", "1.0000000000000000000001"].map(t => "2027-06-01T12:00:00Z,a,{t},")
  expect rows([lines.join("\n")]) == [
    "4: t is 1.0000000000000000000001, but an earlier row for the same inverter and time says 1",
  ]
}

test "times that differ by less than a microsecond are the same" {
  expect rows(["2027-06-01T12:00:00.0000001Z,a,1,", "2027-06-01T12:00:00.0000009Z,a,,2"])
    == ["a 0 1 2"]
}

test "long names that differ at only one end are different inverters" {
  site = "north-field/".repeat(100)
  expect rows(
    ["a{site}1", "a{site}2", "b{site}1"]
      .map(name => "2027-06-01T12:00:00Z,{name},1,")
      .join("\n")
      .lines()
  ) == ["a{site}1 0 1 -", "a{site}2 0 1 -", "b{site}1 0 1 -"]
}

// Each of these is the last minute of a half year in UTC, where leap seconds go, or an ordinary
// one.
const minutes: [(Str, Str)] = [
  ("2016-12-31T23:59", "Z"),
  ("2015-06-30t23:59", "z"),
  ("2017-01-01 05:29", "+05:30"),
  ("2016-12-31T15:59", "-0800"),
  ("2027-06-01T12:00", "Z"),
]

test "a reading's time is within the minute that's written, or the row is refused for its seconds" {
  (minute, zone) = each(minutes)
  (fraction, extra) = each(("", 0s), (".9", 900ms))
  start = time.parse("{minute}:00{zone}") else panic("that's a time")
  for seconds in 0..100 {
    written = "{minute}:{seconds.zero_pad(2)}{fraction}{zone}"
    if seconds < 60 {
      var collector = Collector([])
      for line in ["time,inverter", "{written},a"] { collector.add_line(line, has_ending: true) }
      expect collector.finish().inverters[0].readings[0].time == start + 1s * seconds + extra
    } else {
      expect rows(["{written},a,1,2"])[0].contains("a time needs seconds from 00 to 59")
    }
  }
}

test "seconds are blamed if they're missing or cut short, and not for another mistake" {
  (minute, zone) = each(minutes)
  expect rows(["{minute}{each("", ":", ":5", ".5")}{zone},a,1,2"])[0]
    .contains("a time needs seconds from 00 to 59")

  written = each("{minute}:00", "{minute}:00+05:60", "2027-06-01T12:60:00Z", "2027-06-01T12:0é")
  expect rows(["{written},a,1,2"])[0].starts_with("2: `{written}` isn't a time with a zone")
}
