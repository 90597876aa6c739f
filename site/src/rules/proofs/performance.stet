part of performance

// Whether each act plays its chime's notes from its start mark, and ends before the next begins.
spec fn are_acts(acts: [Act], chimes: Chimes, barrel: Barrel, end: Int) -> Bool {
  barrel.starts.size == chimes.size and every j, act in acts {
    act.cue.index < chimes.size
      and act.notes == chimes[act.cue.index].notes
      and act.start % max(barrel.pins.size, 1) == barrel.starts[act.cue.index]
      and act.ends() <= end
      and every i in 0..j { acts[i].ends() < act.begins }
  }
}

// Whether each of the act's bells is struck as its pin passes.
spec fn is_struck(act: Act, strikes: [Strike]) -> Bool {
  every i, bell in act.notes {
    bell == :rest or strikes.has(Strike { time: act.time_of(i), bell })
  }
}

spec fn in_span(strikes: [Strike], from: F64, to: F64) -> [Strike] {
  strikes.filter(strike => from < F64(strike.time) <= to)
}

// If the last strike is in the first span, then none before it is in the second.
proof fn spans_join(strikes: [Strike], end: Int, from: F64, middle: F64, to: F64) {
  require are_between(strikes, 0, end) and from <= middle <= to
  claim in_span(strikes, from, middle) + in_span(strikes, middle, to) == in_span(strikes, from, to)

  if strikes.last() is some(last) {
    spans_join(strikes[..strikes.size - 1], end, from, middle, to)
    if F64(last.time) <= middle {
      prove every strike in strikes { F64(strike.time) <= middle }
      filter_none(strikes, strike => middle < F64(strike.time) <= to)
    }
  }
}

// Whether the minute is between the chimes that have rung by this time and those that haven't.
spec fn is_stop(show: Performance, time: F64, minute: Int) -> Bool {
  show.from.minute <= minute and every act in show.acts {
    if act.has_rung(time) { act.cue.minute <= minute } else { minute <= act.cue.minute }
  }
}
