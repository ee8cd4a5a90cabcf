// Follows one value through time on one group's inverters, and gives each the median of the others.
import ./number { Number }
import ./rational { Rational, integer }

// What the value came to at one reading. `inverter` is a position in the list of inverters.
pub data Sample { inverter: Size, time: Moment, value: Number }

pub data Limits { max_gap: Duration, min_peers: Int } where min_peers >= 1

pub type Window {
  pub readonly samples: List<Sample>,
  pub readonly limits: Limits,
  now: Moment? = none,
  arrived: Size = 0,  // How many of the samples are from `now` or before.
  // Each inverter's latest sample, unless it's too old. They're kept in order of value, since
  // sorting them again for each reading would be far slower.
  ranked: List<Sample> = [],
}
  claim is_by_time(@samples) and @arrived <= @samples.size and is_ranked(@ranked)
  claim match @now {
    none => @arrived == 0 and @ranked.is_empty()
    some(now) => keeps_latest(@ranked, @samples, @arrived, now, @limits)
  }

pub fn Window.new(take samples: List<Sample>, limits: Limits) -> Window {
  proved require is_by_time(samples)
  claim identical(result.samples, old samples) and result.limits == limits

  Window { samples, limits }
}

// Returns the median over all the inverters but `own`, or none if too few of them count. A window
// can't go back in time.
pub fn Window.median_at(edit self, now: Moment, own: Size) -> Number? {
  require (@now else now) <= now
  claim is_median(result, @samples, own, now, @limits)
  claim identical(@samples, old @samples) and @limits == old @limits

  while @arrived < @samples.size and @samples[@arrived].time <= now {
    // Samples arrive in order of time, so each one only replaces one that's no later.
    invariant keeps_latest(@ranked, @samples, @arrived, now, @limits)
    invariant @arrived <= @samples.size and is_ranked(@ranked)

    replace_latest(edit @ranked, @samples[@arrived])
    @arrived += 1
  }

  max_gap = @limits.max_gap
  @ranked.retain(sample => now - sample.time <= max_gap)
  @now = now
  prove is_ranked(@ranked)
  prove keeps_latest(@ranked, @samples, @arrived, now, @limits)
  spec peers = @ranked.filter(sample => sample.inverter != own)
  prove is_ranked(peers)
  prove are_those_that_count(peers, @samples, own, now, @limits)
  median_without(@ranked, own, @limits.min_peers)
}

fn replace_latest(edit ranked: List<Sample>, latest: Sample) {
  proved require is_ranked(ranked)
  claim is_ranked(ranked) and is_among(latest, ranked)
  claim every sample in ranked { identical(sample, latest) or is_among(sample, old ranked) }
  claim every sample in old ranked {
    sample.inverter == latest.inverter or is_among(sample, ranked)
  }

  if ranked.find_where(sample => sample.inverter == latest.inverter) is some(at) {
    ranked.remove(at)
  }

  rank = rank_for(latest, ranked)
  proof fits_at(ranked, rank, latest)
  ranked.insert(rank, latest)
}

// This is `partition_point`, written out because a proof can't see which calls that one made.
fn rank_for(sample: Sample, ranked: [Sample]) -> Int {
  var low = 0, high = ranked.size
  while low < high {
    invariant 0 <= low <= high <= ranked.size

    // The sample belongs between these two.
    invariant low == 0 or not is_at_most(sample, ranked[low - 1])
    invariant high == ranked.size or is_at_most(sample, ranked[high])

    middle = (low + high) / 2
    if ranked[middle].value.compare(sample.value) < 0 { low = middle + 1 } else { high = middle }
  }

  low
}

fn median_without(ranked: [Sample], own: Size, min_peers: Int) -> Number? {
  require min_peers >= 1
  proved require is_ranked(ranked)
  claim result?.exact() == middle_of(ranked.filter(sample => sample.inverter != own), min_peers)

  own_rank = ranked.find_where(sample => sample.inverter == own) else ranked.size
  count = if own_rank < ranked.size { ranked.size - 1 } else { ranked.size }
  proof leaves_out(ranked, own, own_rank)
  if count < min_peers { return none }

  low = ranked[skipping((count - 1) / 2, own_rank)].value
  if count % 2 == 1 { return low }

  high = ranked[skipping(count / 2, own_rank)].value
  low.plus(high).divided_by(number.whole(2))
}

// Turns a position among the peers into one in a list that also has an item at `skipped`.
fn skipping(position: Int, skipped: Int) -> Int {
  if position < skipped { position } else { position + 1 }
}

// The rest of this file says what `median_at` has to return, and why it does.

pub spec fn is_median(
  median: Number?,
  samples: [Sample],
  own: Int,
  now: Moment,
  limits: Limits,
) -> Bool {
  any peers: List<Sample> {
    are_those_that_count(peers, samples, own, now, limits)
      and is_ranked(peers)
      and median?.exact() == middle_of(peers, limits.min_peers)
  }
}

// These are recent samples of other inverters, and each one that has any has its latest here.
spec fn are_those_that_count(
  peers: [Sample],
  samples: [Sample],
  own: Int,
  now: Moment,
  limits: Limits,
) -> Bool {
  (every peer in peers {
    is_among(peer, samples) and peer.inverter != own and is_recent(peer, now, limits)
  })
    and every sample in samples {
      if sample.inverter != own and is_recent(sample, now, limits) {
        has_it_or_later(peers, sample)
      }
    }
}

spec fn is_among(sample: Sample, samples: [Sample]) -> Bool {
  any each in samples { identical(each, sample) }
}

spec fn is_recent(sample: Sample, now: Moment, limits: Limits) -> Bool {
  0 <= now.micros() - sample.time.micros() <= limits.max_gap.micros()
}

spec fn has_it_or_later(peers: [Sample], sample: Sample) -> Bool {
  any peer in peers {
    peer.inverter == sample.inverter and peer.time >= sample.time
  }
}

// They're in order of value, and no inverter is there twice.
spec fn is_ranked(samples: [Sample]) -> Bool {
  every j in 0..samples.size {
    every i in 0..j {
      is_at_most(samples[i], samples[j]) and samples[i].inverter != samples[j].inverter
    }
  }
}

spec fn is_at_most(a: Sample, b: Sample) -> Bool {
  b.value.exact().minus(a.value.exact()).sign() >= 0
}

spec fn middle_of(peers: [Sample], min_peers: Int) -> Rational? {
  if peers.is_empty() or peers.size < min_peers { return none }
  upper = peers[peers.size / 2].value.exact()
  if peers.size % 2 == 1 { return upper }
  peers[peers.size / 2 - 1].value.exact().plus(upper).times(integer(2).inverse())
}

pub spec fn is_by_time(samples: [Sample]) -> Bool {
  every j in 0..samples.size {
    every i in 0..j { samples[i].time <= samples[j].time }
  }
}

// `ranked` is made from the samples that have arrived, and lacks none that could still count.
spec fn keeps_latest(
  ranked: [Sample],
  samples: [Sample],
  arrived: Int,
  now: Moment,
  limits: Limits,
) -> Bool {
  0 <= arrived <= samples.size
    and (every kept in ranked {
      any i in 0..arrived { identical(samples[i], kept) }
    })
    and every i in 0..arrived {
      samples[i].time <= now
        and (not is_recent(samples[i], now, limits) or has_it_or_later(ranked, samples[i]))
    }
}

// A sample that's between its two neighbors is in order with all the rest.
proof fn fits_at(ranked: [Sample], rank: Int, sample: Sample) {
  require is_ranked(ranked), 0 <= rank <= ranked.size
  require rank == 0 or not is_at_most(sample, ranked[rank - 1])
  require rank == ranked.size or is_at_most(sample, ranked[rank])
  claim every i in 0..rank { is_at_most(ranked[i], sample) } by {
    rational.sign_of_difference(sample.value.exact(), ranked[rank - 1].value.exact())
    rational.sign_of_difference(ranked[rank - 1].value.exact(), sample.value.exact())
    if i < rank - 1 {
      rational.in_order(
        ranked[i].value.exact(),
        ranked[rank - 1].value.exact(),
        sample.value.exact(),
      )
    }
  }

  claim every i in rank..ranked.size { is_at_most(sample, ranked[i]) } by {
    if i > rank {
      rational.in_order(sample.value.exact(), ranked[rank].value.exact(), ranked[i].value.exact())
    }
  }
}

proof fn leaves_out(ranked: [Sample], own: Int, own_rank: Int) {
  require 0 <= own_rank <= ranked.size
  require every i, sample in ranked { (sample.inverter == own) == (i == own_rank) }
  claim identical(
    ranked.filter(sample => sample.inverter != own),
    if own_rank < ranked.size { ranked.without(own_rank) } else { ranked },
  )
}
