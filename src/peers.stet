// Works out each `peers(…)` at every reading. Nothing else lets one inverter affect another.
import ./condition { Quantity }
import ./evaluate
import ./median { Limits, Sample, Window }
import ./number { Number }
import ./readings { Inverter, Reading }
import ./rule_file { Alarm, Group }
import ./rules { Rules }

// What one `peers(…)` comes to, by inverter and then by reading.
type Medians = List<List<Number?>>

// Puts each `peers(…)` in the place that every reading has kept for it.
pub fn fill_in_medians(edit inverters: List<Inverter>, checked: Rules, max_gap: Duration) {
  claim are_filled_in(inverters, old inverters, checked, max_gap)

  limits = Limits { max_gap, min_peers: checked.min_peers }
  found: List<Medians?> = checked.measurements.map(measurement => match measurement {
    :column(_) => none
    :peers(_, value) => some(medians_of(value, inverters, checked.groups, limits))
  })

  for index, each in found {
    invariant have_same_shape(inverters, old inverters)
    invariant every done in 0..index {
      match found[done] {
        some(medians) => are_stored(medians, done, inverters)
        none => have_same_values(done, inverters, old inverters)
      }
    }

    invariant every later: Size {
      later < index or have_same_values(later, inverters, old inverters)
    }

    if each is some(medians) { store(edit inverters, index, medians) }
  }
}

fn store(edit inverters: List<Inverter>, index: Size, medians: Medians) {
  claim have_same_shape(inverters, old inverters) and are_stored(medians, index, inverters)
  claim every other: Size {
    other == index or have_same_values(other, inverters, old inverters)
  }

  for own, edit inverter in inverters {
    for at, edit reading in inverter.readings { reading.values[index] = medians[own][at] }
  }
}

fn medians_of(value: Quantity, inverters: [Inverter], groups: [Group], limits: Limits) -> Medians {
  claim fits(result, inverters)
  claim every own, inverter in inverters {
    every at, reading in inverter.readings {
      is_median_of_peers(result[own][at], value, inverters, groups, own, reading.time, limits)
    }
  }

  var medians: Medians = inverters.map(inverter => List.filled(inverter.readings.size, none))
  for group, members in members_by_group(inverters, groups) {
    invariant every own, inverter in inverters {
      every at, reading in inverter.readings {
        if group_of(inverter, groups) < group {
          is_median_of_peers(medians[own][at], value, inverters, groups, own, reading.time, limits)
        }
      }
    }

    var window = Window(samples_of(value, inverters, members), limits)
    spec samples = window.samples
    prove are_samples_of(samples, value, inverters, groups, group)
    visits = visits_to(inverters, members)
    for done, visit in visits {
      invariant every own, inverter in inverters {
        every at, reading in inverter.readings {
          if group_of(inverter, groups) < group
              or any i in 0..done { visits[i].inverter == own and visits[i].reading == at } {
            is_median_of_peers(
              medians[own][at],
              value,
              inverters,
              groups,
              own,
              reading.time,
              limits,
            )
          }
        }
      }

      medians[visit.inverter][visit.reading] = window.median_at(visit.time, visit.inverter)
    }
  }

  medians
}

// Returns the positions of each group's inverters. The unlisted ones are the last group.
fn members_by_group(inverters: [Inverter], groups: [Group]) -> List<List<Size>> {
  claim result.size == groups.size + 1
  claim every group, members in result {
    every own in members {
      own < inverters.size and group_of(inverters[own], groups) == group
    }
  }

  claim every own, inverter in inverters { result[group_of(inverter, groups)].has(own) }

  var members = List.filled(groups.size + 1, List<Size>())
  for own, inverter in inverters {
    listed_in = groups.find_where(group => group.inverters.any(name => name.text == inverter.name))
    members[listed_in else groups.size].push(own)
  }

  members
}

// Returns what the value comes to wherever it can be worked out, in order of time.
fn samples_of(value: Quantity, inverters: [Inverter], members: [Size]) -> List<Sample> {
  claim median.is_by_time(result)
  claim every sample in result {
    members.has(sample.inverter) and is_real(sample, value, inverters)
  }

  claim every own in members {
    own < inverters.size and has_all_from(result, value, own, inverters[own].readings)
  }

  var samples = List<Sample>()
  for inverter in members {
    for reading in inverters[inverter].readings {
      known = value.value(reading.values) else continue
      samples.push(Sample { inverter, time: reading.time, value: known })
    }
  }

  samples.sort_by_int(sample => sample.time.micros())
  samples
}

// Where to find one reading.
data Visit { inverter: Size, reading: Size, time: Moment }

// Lists all of a group's readings, in order of time.
fn visits_to(inverters: [Inverter], members: [Size]) -> List<Visit> {
  claim every visit in result {
    members.has(visit.inverter)
      and inverters.get(visit.inverter)?.readings.get(visit.reading)?.time == visit.time
  }

  claim every own in members {
    own < inverters.size and every at in 0..inverters[own].readings.size {
      any visit in result { visit.inverter == own and visit.reading == at }
    }
  }

  var visits = List<Visit>()
  for inverter in members {
    for at, reading in inverters[inverter].readings {
      visits.push(Visit { inverter, reading: at, time: reading.time })
    }
  }

  visits.sort_by_int(visit => visit.time.micros())
  visits
}

// The rest of this file says what `fill_in_medians` has to do.

// The readings are those that were loaded, but for each `peers(…)`, which is now the median.
pub spec fn are_filled_in(
  filled: [Inverter],
  loaded: [Inverter],
  checked: Rules,
  max_gap: Duration,
) -> Bool {
  limits = Limits { max_gap, min_peers: checked.min_peers }
  have_same_shape(filled, loaded) and every index: Size {
    match checked.measurements.get(index) {
      some(:column(_)) | none => have_same_values(index, filled, loaded)
      some(:peers(_, value)) => every own, inverter in filled {
        every reading in inverter.readings {
          index < reading.values.size
            and is_median_of_peers(
              reading.values[index],
              value,
              loaded,
              checked.groups,
              own,
              reading.time,
              limits,
            )
        }
      }
    }
  }
}

// An alarm without `peers(…)` sees just what it would in its inverter's own readings, as loaded.
pub proof fn other_alarms_are_left_alone(
  alarm: Alarm,
  own: Size,
  filled: [Inverter],
  loaded: [Inverter],
  checked: Rules,
  max_gap: Duration,
) {
  require are_filled_in(filled, loaded, checked, max_gap), own < loaded.size
  require not alarm.refers_to_peers(checked.measurements)
  claim evaluate.observations_in(alarm, filled[own].readings)
    == evaluate.observations_in(alarm, loaded[own].readings)

  (after, before) = (filled[own].readings, loaded[own].readings)
  prove every at in 0..after.size {
    evaluate.observations_in(alarm, after)[at] == evaluate.observations_in(alarm, before)[at]
  } by {
    condition.same_answers(alarm.when, after[at].values, before[at].values)
    if alarm.clear is some(clear) {
      condition.same_answers(clear, after[at].values, before[at].values)
    }
  }
}

spec fn is_median_of_peers(
  found: Number?,
  value: Quantity,
  inverters: [Inverter],
  groups: [Group],
  own: Int,
  now: Moment,
  limits: Limits,
) -> Bool {
  0 <= own < inverters.size and any samples: List<Sample> {
    are_samples_of(samples, value, inverters, groups, group_of(inverters[own], groups))
      and median.is_median(found, samples, own, now, limits)
  }
}

// These are what the value comes to on this group's readings, wherever it can be worked out.
spec fn are_samples_of(
  samples: [Sample],
  value: Quantity,
  inverters: [Inverter],
  groups: [Group],
  group: Int,
) -> Bool {
  (every sample in samples {
    is_real(sample, value, inverters) and group_of(inverters[sample.inverter], groups) == group
  })
    and every own, inverter in inverters {
      if group_of(inverter, groups) == group {
        has_all_from(samples, value, own, inverter.readings)
      }
    }
}

spec fn group_of(inverter: Inverter, groups: [Group]) -> Int {
  claim 0 <= result <= groups.size

  groups.find_where(group => group.inverters.any(name => name.text == inverter.name))
    else groups.size
}

spec fn is_real(sample: Sample, value: Quantity, inverters: [Inverter]) -> Bool {
  sample.inverter < inverters.size and any reading in inverters[sample.inverter].readings {
    reading.time == sample.time and value.meaning(reading.values) == sample.value.exact()
  }
}

spec fn has_all_from(samples: [Sample], value: Quantity, own: Int, series: [Reading]) -> Bool {
  every reading in series {
    value.meaning(reading.values) is none
      or any sample in samples { sample.inverter == own and sample.time == reading.time }
  }
}

// They're the same inverters, with readings at the same times.
spec fn have_same_shape(a: [Inverter], b: [Inverter]) -> Bool {
  a.size == b.size and every own, inverter in a {
    inverter.name == b[own].name
      and inverter.readings.size == b[own].readings.size
      and every at, reading in inverter.readings { reading.time == b[own].readings[at].time }
  }
}

spec fn have_same_values(index: Int, a: [Inverter], b: [Inverter]) -> Bool {
  a.size == b.size and every own, inverter in a {
    inverter.readings.size == b[own].readings.size and every at, reading in inverter.readings {
      identical(reading.values.get(index), b[own].readings[at].values.get(index))
    }
  }
}

spec fn fits(medians: Medians, inverters: [Inverter]) -> Bool {
  medians.size == inverters.size
    and every own, inverter in inverters { medians[own].size == inverter.readings.size }
}

spec fn are_stored(medians: Medians, index: Int, inverters: [Inverter]) -> Bool {
  every own, inverter in inverters {
    every at, reading in inverter.readings {
      own < medians.size
        and at < medians[own].size
        and 0 <= index < reading.values.size
        and identical(reading.values[index], medians[own][at])
    }
  }
}
