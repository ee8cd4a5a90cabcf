// Works out each `peers(…)` at every reading. Nothing else lets one inverter affect another.
import ./condition { Quantity }
import ./median { Limits, Sample, Window }
import ./number { Number }
import ./readings { Inverter }
import ./rule_file { Group }
import ./rules { Rules }

// What one `peers(…)` comes to, by inverter and then by reading.
type Medians = List<List<Number?>>

// Puts each `peers(…)` in the place that every reading has kept for it.
pub fn fill_in(edit inverters: List<Inverter>, checked: Rules, max_gap: Duration) {
  limits = Limits { max_gap, min_peers: checked.min_peers }
  found: List<Medians?> = checked.measurements.map(measurement => match measurement {
    :column(_) => none
    :peers(_, value) => some(medians_of(value, inverters, checked.groups, limits))
  })

  for index, each in found {
    if each is some(medians) { store(edit inverters, index, medians) }
  }
}

fn store(edit inverters: List<Inverter>, index: Size, medians: Medians) {
  for own, edit inverter in inverters {
    for at, edit reading in inverter.readings { reading.values[index] = medians[own][at] }
  }
}

fn medians_of(value: Quantity, inverters: [Inverter], groups: [Group], limits: Limits) -> Medians {
  var medians: Medians = inverters.map(inverter => List.filled(inverter.readings.size, none))
  for members in members_by_group(inverters, groups) {
    var window = Window(samples_of(value, inverters, members), limits)
    for visit in visits_to(inverters, members) {
      medians[visit.inverter][visit.reading] = window.median_at(visit.time, visit.inverter)
    }
  }

  medians
}

// Returns the positions of each group's inverters. The unlisted ones are the last group.
fn members_by_group(inverters: [Inverter], groups: [Group]) -> List<List<Size>> {
  var members = List.filled(groups.size + 1, List<Size>())
  for own, inverter in inverters {
    listed_in = groups.find_where(group => group.inverters.any(name => name.text == inverter.name))
    members[listed_in else groups.size].push(own)
  }

  members
}

// Returns what the value comes to wherever it can be worked out, in order of time.
fn samples_of(value: Quantity, inverters: [Inverter], members: [Size]) -> List<Sample> {
  var samples = List<Sample>()
  for inverter in members {
    for reading in inverters[inverter].readings {
      known = value.value(reading.values) else continue
      samples.push(Sample { inverter, time: reading.time, value: known })
    }
  }

  samples.sort_by_int(sample => sample.time.micros())
  samples
}

// Where to find one reading.
data Visit { inverter: Size, reading: Size, time: Moment }

// Lists all of a group's readings, in order of time.
fn visits_to(inverters: [Inverter], members: [Size]) -> List<Visit> {
  var visits = List<Visit>()
  for inverter in members {
    for at, reading in inverters[inverter].readings {
      visits.push(Visit { inverter, reading: at, time: reading.time })
    }
  }

  visits.sort_by_int(visit => visit.time.micros())
  visits
}
