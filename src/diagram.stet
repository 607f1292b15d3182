// A crew member's duties, and the rest between them. Every time here is an instant, so nothing in
// this module depends on midnight or on a change of clocks.

pub data Times { sign_on: Moment, sign_off: Moment } where sign_on < sign_off

// - `crew_id` and `times`: who works it and when, which are as planned unless the current amendment
//   `amendment_id` shifts it. A canceled duty has nobody, and its planned times.
// - `previous_crew_id`, `previous` and `previous_amendment_id`: the same just before the amendment
//   that's being loaded, if there is one.
pub data Duty {
  id: Text,
  crew_id: Text?,
  times: Times,
  planned_crew_id: Text,
  planned: Times,
  amendment_id: Int?,
  previous_crew_id: Text?,
  previous: Times,
  previous_amendment_id: Int?,
}

pub fn Duty.as_planned(id: Str, crew_id: Str, times: Times) -> Duty {
  Duty {
    id,
    crew_id,
    times,
    planned_crew_id: crew_id,
    planned: times,
    amendment_id: none,
    previous_crew_id: crew_id,
    previous: times,
    previous_amendment_id: none,
  }
}

pub fn Duty.is_worked_by(self, crew_id: Str) -> Bool { @crew_id is some(id) and id == crew_id }

fn Duty.is_away_from(self, crew_id: Str) -> Bool {
  @planned_crew_id == crew_id and not @is_worked_by(crew_id)
}

// The rest from one duty to the next. It's negative if they overlap, or are the other way round.
pub fn rest(last: Times, next: Times) -> Duration {
  claim result.micros() == next.sign_on.micros() - last.sign_off.micros()

  next.sign_on - last.sign_off
}

// A valid diagram: each duty ends before, or just as, the next begins. `duties` are those that the
// crew member now works, and `away` has their planned ones that they don't, in planned order.
pub type Diagram {
  pub readonly crew_id: Text,
  pub readonly duties: List<Duty>,
  pub readonly away: List<Duty>,
}
  claim every at in 1..@duties.size { @duties[at - 1].times.sign_off <= @duties[at].times.sign_on }

  // Nobody is shown someone else's duty, or a canceled one, as theirs to work.
  claim every duty in @duties { duty.crew_id == some(@crew_id) }
  claim every duty in @away {
    duty.planned_crew_id == @crew_id and duty.crew_id != some(@crew_id)
  }

pub data Overlap { first: Text, second: Text }

spec fn overlap(a: Duty, b: Duty) -> Bool {
  a.times.sign_on < b.times.sign_off and b.times.sign_on < a.times.sign_off
}

pub spec fn are_apart(duties: [Duty]) -> Bool {
  every i in 0..duties.size {
    every j in 0..duties.size { i == j or not overlap(duties[i], duties[j]) }
  }
}

pub spec fn worked_by(crew_id: Str, duties: [Duty]) -> [Duty] {
  duties.filter(duty => duty.crew_id is some(id) and id == crew_id)
}

pub spec fn away_from(crew_id: Str, duties: [Duty]) -> [Duty] {
  duties.filter(
    duty => duty.planned_crew_id == crew_id and duty.crew_id != some(duty.planned_crew_id)
  )
}

// Picks out this crew member's duties, and puts them in order. Fails if two that they work overlap.
pub fn Diagram.of(crew_id: Str, take duties: List<Duty>) -> Diagram {
  claim if succeeds { result.crew_id == crew_id }
  claim if succeeds {
    is_permutation(result.duties, worked_by(crew_id, old duties))
  }

  claim if succeeds { is_permutation(result.away, away_from(crew_id, old duties)) }
  claim if succeeds { are_apart(result.duties) }
  claim if are_apart(worked_by(crew_id, old duties)) { succeeds }

  var away = duties.filter(duty => duty.is_away_from(crew_id))
  away.sort_by(duty => (duty.planned.sign_on, duty.id[..]))

  var sorted = duties
  sorted.retain(duty => duty.is_worked_by(crew_id))
  sorted.sort_by(duty => duty.times.sign_on)
  for at in 1..sorted.size {
    (last, next) = (sorted[at - 1], sorted[at])
    if rest(last.times, next.times) < 0s { fail Overlap { first: last.id, second: next.id } }
  }

  Diagram { crew_id, duties: sorted, away }
}

// The duties that count toward the limit on a diagram.
pub fn Diagram.size(self) -> Int { @duties.size + @away.size }

// A duty that's handed to this crew member, or else one that's handed from them.
pub fn Diagram.first_handed_over(self) -> read Duty? {
  // Without one, no duty here is planned for anyone else, or worked by them.
  claim (result is none) == every duty in @duties + @away {
    duty.planned_crew_id == @crew_id and (duty.crew_id is none or duty.crew_id == some(@crew_id))
  }

  @duties.first_where(duty => duty.planned_crew_id != @crew_id)
    else @away.first_where(duty => duty.crew_id is not none)
}

// The rest before the duty at this position. The first duty has none.
pub fn Diagram.rest_before(self, at: Size) -> Duration? {
  require at < @duties.size
  claim result == if at == 0 { none } else { some(rest(@duties[at - 1].times, @duties[at].times)) }
  claim if result is some(length) { length >= 0s }

  if at == 0 { return none }
  rest(@duties[at - 1].times, @duties[at].times)
}
