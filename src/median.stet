// Follows one value through time on one group's inverters, and gives each the median of the others.
import ./number { Number }

// What the value came to at one reading. `inverter` is a position in the list of inverters.
pub data Sample { inverter: Size, time: Moment, value: Number }

pub data Limits { max_gap: Duration, min_peers: Int } where min_peers >= 1

pub type Window {
  pub readonly samples: List<Sample>,
  pub readonly limits: Limits,
  now: Moment? = none,
  arrived: Size = 0,  // How many of the samples are from `now` or before.
  // Each inverter's latest sample, unless it's too old. They're kept in order of value, since
  // sorting them again for each reading would be far slower.
  ranked: List<Sample> = [],
}

pub fn Window.new(take samples: List<Sample>, limits: Limits) -> Window {
  require every i in 1..samples.size { samples[i - 1].time <= samples[i].time }

  Window { samples, limits }
}

// Returns the median over all the inverters but `own`, or none if too few of them count. A window
// can't go back in time.
pub fn Window.median_at(edit self, now: Moment, own: Size) -> Number? {
  require (@now else now) <= now

  while @arrived < @samples.size and @samples[@arrived].time <= now {
    replace_latest(edit @ranked, @samples[@arrived])
    @arrived += 1
  }

  max_gap = @limits.max_gap
  @ranked.retain(sample => now - sample.time <= max_gap)
  @now = now
  median_without(@ranked, own, @limits.min_peers)
}

fn replace_latest(edit ranked: List<Sample>, latest: Sample) {
  if ranked.find_where(sample => sample.inverter == latest.inverter) is some(at) {
    ranked.remove(at)
  }

  ranked.insert(ranked.partition_point(sample => sample.value.compare(latest.value) < 0), latest)
}

fn median_without(ranked: [Sample], own: Size, min_peers: Int) -> Number? {
  require min_peers >= 1

  own_rank = ranked.find_where(sample => sample.inverter == own) else ranked.size
  count = if own_rank < ranked.size { ranked.size - 1 } else { ranked.size }
  if count < min_peers { return none }

  low = ranked[skipping((count - 1) / 2, own_rank)].value
  if count % 2 == 1 { return low }

  high = ranked[skipping(count / 2, own_rank)].value
  low.plus(high).divided_by(number.whole(2))
}

// Turns a position among the peers into one in a list that also has an item at `skipped`.
fn skipping(position: Int, skipped: Int) -> Int {
  if position < skipped { position } else { position + 1 }
}
