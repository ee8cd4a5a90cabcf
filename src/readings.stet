// Reads a CSV file of readings, a line at a time, and puts each inverter's in order of time.
import csv
import time
import ./condition { Measurement }
import ./number { Number }

// `values` has an entry for each measurement that was asked for, which is none for an empty cell.
// A `peers(…)` has no cell, and is none until `peers.fill_in_medians` has run.
pub data Reading { time: Moment, values: List<Number?>, line: Int }

pub data Inverter { name: Text, readings: List<Reading> }

// `unended_row` is the last row's line, if that has no line ending and so may have been cut short.
pub data Readings { inverters: List<Inverter>, unended_row: Int? }

pub data BadReadings { line: Int, message: Text }

// The CSV reader refuses a row of more than 1 MiB, but only once it has been given a whole line. So
// whoever reads the lines has to stop here, which leaves room for a byte-order mark and a CR LF.
pub const max_line_bytes = (1 << 20) + 5

pub fn too_long(line: Int) -> BadReadings {
  BadReadings { line, message: "{csv.ErrorKind.row_too_long.message()}" }
}

// Where each cell that we need is, in rows that have `count` cells.
type Columns { count: Size, time: Size, inverter: Size, measurements: List<Size?> }

pub type Collector {
  measurements: List<Measurement>,
  rows: csv.LineReader,
  columns: Columns? = none,  // This is none until the header has been read.
  by_inverter: Map<Text, List<Reading>> = Map(),
  unended_row: Int? = none,
}

pub fn Collector.new(measurements: [Measurement]) -> Collector {
  Collector { measurements: copy measurements, rows: csv.line_reader(',') }
}

pub fn Collector.add_line(edit self, line: [u8], has_ending: Bool) {
  // No row goes on into the next line.
  claim if succeeds { not @rows.is_mid_row() }

  // A line is noted exactly if it has no ending, and it changed the readings.
  claim if succeeds {
    if has_ending or identical(@by_inverter, old @by_inverter) {
      @unended_row == old @unended_row
    } else {
      @unended_row == @rows.line
    }
  }

  outcome = @rows.add_line(line)
  if @rows.is_mid_row() {
    fail BadReadings { line: @rows.line, message: "{csv.ErrorKind.unclosed_quote.message()}" }
  }

  if outcome is :row and @columns is not none and not has_ending { @unended_row = @rows.line }
  @handle(outcome)
}

// Returns the inverters in order of their names.
pub fn Collector.finish(take self) -> Readings {
  claim if succeeds { result.unended_row == old @unended_row }

  if @columns is none {
    fail BadReadings { line: 1, message: "there's no header row" }
  }

  Readings { inverters: inverters_in(take @by_inverter, @measurements), unended_row: @unended_row }
}

fn inverters_in(
  take by_inverter: Map<Text, List<Reading>>,
  measurements: [Measurement],
) -> List<Inverter> {
  // Each inverter is listed once, with readings that are made from its own rows alone.
  claim if succeeds {
    is_permutation(
      result.map(inverter => inverter.name),
      by_inverter.entry_list().map(entry => entry.key),
    )
  }

  claim if succeeds {
    every inverter in result {
      by_inverter.get(inverter.name) is some(rows) and are_made_from(inverter.readings, rows)
    }
  }

  var inverters = List<Inverter>()
  for name, readings in take by_inverter {
    inverters.push(Inverter { name, readings: in_order(readings, measurements) })
  }

  inverters.sort_by(inverter => inverter.name[..])
  inverters
}

fn Collector.handle(edit self, outcome: csv.LineResult) {
  // A row is added to its own inverter's, and to no other's.
  claim if succeeds and outcome is :row and old @columns is not none {
    any parse_row(cells, _, _, _) returned parsed {
      cells == old @rows.row and every name: Text {
        @rows_of(name) == (old self).rows_of(name) + if name == parsed.0 { [parsed.1] } else { [] }
      }
    }
  }

  claim if outcome is not :row or old @columns is none { identical(@by_inverter, old @by_inverter) }

  match outcome {
    :need_input => {}
    :invalid(kind) => fail BadReadings { line: @rows.error_line(), message: "{kind.message()}" }
    :row => {
      columns = @columns else {
        @columns = find_columns(@rows.row, @measurements, @rows.line)
        return
      }

      (inverter, reading) = parse_row(@rows.row, columns, @measurements, @rows.line)
      @by_inverter.get_or_insert(inverter, []).push(reading)
    }
  }
}

fn find_columns(header: [Text], measurements: [Measurement], line: Int) -> Columns {
  Columns {
    count: header.size,
    time: find_column(header, "time", line),
    inverter: find_column(header, "inverter", line),
    measurements: measurements.map(measurement => match measurement {
      :column(name) => some(find_column(header, name, line))
      :peers(..) => none
    }),
  }
}

fn find_column(header: [Text], name: Str, line: Int) -> Size {
  if header.count(cell => cell.trim() == name) > 1 {
    fail BadReadings { line, message: "more than one column is named `{name}`" }
  }

  header.find_where(cell => cell.trim() == name)
    else fail BadReadings { line, message: "no column is named `{name}`" }
}

// Returns the inverter's name and its reading.
fn parse_row(
  cells: [Text],
  columns: Columns,
  measurements: [Measurement],
  line: Int,
) -> (Str, Reading) {
  from cells

  if cells.size != columns.count {
    fail BadReadings { line, message: "expected {columns.count} cells, but found {cells.size}" }
  }

  inverter = cells[columns.inverter].trim()
  if inverter.is_empty() {
    fail BadReadings { line, message: "the inverter has no name" }
  }

  moment = parse_time(cells[columns.time].trim(), line)
  var values = List<Number?>()
  values.reserve(measurements.size)
  for index, column in columns.measurements {
    cell = if column is some(at) { cells[at].trim() } else { "" }
    values.push(parse_value(cell, measurements[index], line))
  }

  (inverter, Reading { time: moment, values, line })
}

fn parse_time(written: Str, line: Int) -> Moment {
  // `time.parse` would take a leap second for the second after it, and so reorder the readings.
  if has_bad_seconds(written) {
    fail BadReadings {
      line,
      message: "`{written}` can't be used: a time needs seconds from 00 to 59, as in 2027-06-01T12:00:00Z",
    }
  }

  time.parse(written) else fail BadReadings {
    line,
    message: "`{written}` isn't a time with a zone, such as 2027-06-01T12:00:00Z or 2027-06-01 14:00:00+02:00",
  }
}

// Each field of a time has a fixed width, so its seconds always start at the same place.
const bytes_before_seconds = "YYYY-MM-DDThh:mm".size

// Says whether a time is sound as far as its minute, but doesn't go on with seconds from 00 to 59.
fn has_bad_seconds(written: Str) -> Bool {
  minute = written.first_bytes(bytes_before_seconds)
  if written.bytes[minute.size..] is [':', '0'..='5', '0'..='9', ..] { return false }

  // Text such as `1811851200` has no seconds there either, but that isn't what's wrong with it. The
  // parser only takes a whole time, so to try the minute alone, give it good seconds and a zone.
  time.parse("{minute}:00Z") is not none
}

fn parse_value(cell: Str, measurement: Measurement, line: Int) -> Number? {
  if cell.is_empty() { return none }
  value = number.parse(cell) else fail BadReadings {
    line,
    message: "`{cell}` isn't a number. If {measurement} is missing, leave its cell empty",
  }

  value
}

// Sorts one inverter's readings, and makes one reading of those that have the same time.
fn in_order(take readings: List<Reading>, measurements: [Measurement]) -> List<Reading> {
  claim if succeeds { are_made_from(result, old readings) }
  claim fails == any a in old readings {
    any b in old readings { a.time == b.time and disagree(a.values, b.values) }
  }

  readings.sort_by_int(reading => reading.time.micros())
  var merged = List<Reading>()
  spec sorted = readings
  for at, reading in take readings {
    invariant are_made_from(merged, sorted[..at])
    invariant at == 0 or merged.last()?.time == sorted[at - 1].time

    if edit merged.last() is some(previous) and previous.time == reading.time {
      merge_values(edit previous.values, reading, measurements)
    } else {
      merged.push(reading)
    }
  }

  // Rows that all made it into the readings can't have disagreed.
  prove every a in old readings {
    every b in old readings { not (a.time == b.time and disagree(a.values, b.values)) }
  } by {
    all_agree(merged, old readings)
  }

  merged
}

// If two rows disagree, choosing either would make the answer depend on the order of the rows.
fn merge_values(edit values: List<Number?>, repeat: Reading, measurements: [Measurement]) {
  claim fails == disagree(old values, repeat.values)
  claim if succeeds {
    every index: Size {
      value_in(values, index) == (value_in(repeat.values, index) else value_in(old values, index))
    }
  }

  for index, cell in repeat.values {
    value = cell else continue
    if values[index] is some(earlier) and earlier != value {
      fail BadReadings {
        line: repeat.line,
        message: "{measurements[index]} is {value}, but an earlier row for the same inverter and time says {earlier}",
      }
    }

    values[index] = value
  }
}

// The rest of this file has the terms that its claims use.

spec fn Collector.rows_of(self, name: Text) -> [Reading] { @by_inverter.get(name) else [] }

// There's one reading for each time that a row has, in order, with just the values of those rows.
// None of this depends on the order of the rows.
spec fn are_made_from(readings: [Reading], rows: [Reading]) -> Bool {
  (every i in 1..readings.size { readings[i - 1].time < readings[i].time })
    and (every row in rows {
      any reading in readings { reading.time == row.time and has_values_of(reading, row) }
    })
    and (every reading in readings {
      any row in rows { row.time == reading.time }
    })
    and every reading in readings {
      every index: Size {
        if value_in(reading.values, index) is some(value) {
          any row in rows {
            row.time == reading.time and value_in(row.values, index) == value
          }
        }
      }
    }
}

spec fn has_values_of(reading: Reading, row: Reading) -> Bool {
  every index: Size {
    if value_in(row.values, index) is some(value) { value_in(reading.values, index) == value }
  }
}

spec fn disagree(a: [Number?], b: [Number?]) -> Bool {
  any index: Size {
    value_in(a, index) is some(x) and value_in(b, index) is some(y) and x != y
  }
}

spec fn value_in(values: [Number?], index: Size) -> Number? {
  if index < values.size { values[index] } else { none }
}

proof fn all_agree(readings: [Reading], rows: [Reading]) {
  require are_made_from(readings, rows)
  claim every a in rows {
    every b in rows { not (a.time == b.time and disagree(a.values, b.values)) }
  }

  prove every j in 0..readings.size {
    every i in 0..j { readings[i].time < readings[j].time }
  }
}
