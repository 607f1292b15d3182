// A crew member's duties, and the rest between them. Every time here is an instant, so nothing in
// this module depends on midnight or on a change of clocks.

pub data Times { sign_on: Moment, sign_off: Moment } where sign_on < sign_off

// - `times`: when it runs, which is `planned` unless the current amendment `amendment_id` shifts
//   it.
// - `previous` and `previous_amendment_id`: the same just before the amendment that's being loaded,
//   if there is one.
pub data Duty {
  id: Text,
  times: Times,
  planned: Times,
  amendment_id: Int?,
  previous: Times,
  previous_amendment_id: Int?,
}

pub fn Duty.as_planned(id: Str, times: Times) -> Duty {
  Duty {
    id,
    times,
    planned: times,
    amendment_id: none,
    previous: times,
    previous_amendment_id: none,
  }
}

// The rest from one duty to the next. It's negative if they overlap, or are the other way round.
pub fn rest(last: Times, next: Times) -> Duration {
  claim result.micros() == next.sign_on.micros() - last.sign_off.micros()

  next.sign_on - last.sign_off
}

// A valid diagram: each duty ends before, or just as, the next begins.
pub type Diagram { pub readonly duties: List<Duty> }
  claim every at in 1..@duties.size { @duties[at - 1].times.sign_off <= @duties[at].times.sign_on }

pub data Overlap { first: Text, second: Text }

spec fn overlap(a: Duty, b: Duty) -> Bool {
  a.times.sign_on < b.times.sign_off and b.times.sign_on < a.times.sign_off
}

pub spec fn are_apart(duties: [Duty]) -> Bool {
  every i in 0..duties.size {
    every j in 0..duties.size { i == j or not overlap(duties[i], duties[j]) }
  }
}

// Puts the duties in order. Fails if two overlap.
pub fn Diagram.of(duties: [Duty]) -> Diagram {
  claim if succeeds { is_permutation(result.duties, duties) }
  claim if succeeds { are_apart(result.duties) }
  claim if are_apart(duties) { succeeds }

  sorted = duties.sorted_by(duty => duty.times.sign_on)
  for at in 1..sorted.size {
    (last, next) = (sorted[at - 1], sorted[at])
    if rest(last.times, next.times) < 0s { fail Overlap { first: last.id, second: next.id } }
  }

  Diagram { duties: sorted }
}

// The rest before the duty at this position. The first duty has none.
pub fn Diagram.rest_before(self, at: Size) -> Duration? {
  require at < @duties.size
  claim result == if at == 0 { none } else { some(rest(@duties[at - 1].times, @duties[at].times)) }
  claim if result is some(length) { length >= 0s }

  if at == 0 { return none }
  rest(@duties[at - 1].times, @duties[at].times)
}
