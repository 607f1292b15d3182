// What an amendment does to one diagram.
import ./diagram { Diagram, Duty, Times, are_apart, away_from, worked_by }

// What an amendment does to one duty. One that's handed over with no times stays at its own.
pub type Shift = move(Times) | hand_over(crew_id: Text, times: Times?) | cancel

// `shifts` is by duty.
pub data Amendment {
  id: Int,
  minimum_rest: Duration,
  shifts: Map<Text, Shift>,
  supersedes: Int? = none,
}

pub data AlreadyAmended { duty_id: Text, amendment_id: Int }
pub data TimesNeeded { duty_id: Text }

spec fn is_contested(duty: Duty, amendment: Amendment) -> Bool {
  amendment.shifts.has(duty.id)
    and duty.amendment_id is not none
    and duty.amendment_id != amendment.supersedes
}

spec fn is_as_planned(duty: Duty) -> Bool {
  duty.amendment_id is none
    and duty.crew_id == some(duty.planned_crew_id)
    and duty.times == duty.planned
}

// Fails if the amendment lists a duty that another current one shifts, since it can't run at the
// times of both.
fn check_uncontested(duty: Duty, amendment: Amendment) {
  other = duty.amendment_id else return
  if other != amendment.supersedes and amendment.shifts.has(duty.id) {
    fail AlreadyAmended { duty_id: duty.id, amendment_id: other }
  }
}

fn amend_duty(duty: Duty, amendment: Amendment) -> Duty {
  claim fails == is_contested(duty, amendment)
  claim if succeeds {
    result.id == duty.id
      and result.planned_crew_id == duty.planned_crew_id
      and result.planned == duty.planned
      and result.previous_crew_id == duty.crew_id
      and result.previous == duty.times
      and result.previous_amendment_id == duty.amendment_id
  }

  claim if succeeds and amendment.shifts.get(duty.id) is some(shift) {
    result.amendment_id == amendment.id and match shift {
      :move(times) => result.crew_id == some(duty.planned_crew_id) and result.times == times
      :hand_over(crew_id, times) =>
        result.crew_id == some(crew_id) and result.times == (times else duty.times)
      :cancel => result.crew_id is none and result.times == duty.planned
    }
  }

  claim if succeeds and not amendment.shifts.has(duty.id) {
    if amendment.supersedes is some(replaced) and duty.amendment_id == replaced {
      is_as_planned(result)
    } else {
      result.crew_id == duty.crew_id
        and result.times == duty.times
        and result.amendment_id == duty.amendment_id
    }
  }

  check_uncontested(duty, amendment)
  var amended = Duty {
    ..duty,
    previous_crew_id: duty.crew_id,
    previous: duty.times,
    previous_amendment_id: duty.amendment_id,
  }

  if amended.amendment_id is not none and amended.amendment_id == amendment.supersedes {
    amended.crew_id = duty.planned_crew_id
    amended.times = duty.planned
    amended.amendment_id = none
  }

  if amendment.shifts.get(duty.id) is some(shift) {
    amended.amendment_id = amendment.id
    match shift {
      :move(times) => {
        amended.crew_id = duty.planned_crew_id
        amended.times = times
      }
      :hand_over(crew_id, times) => {
        amended.crew_id = crew_id
        amended.times = times else duty.times
      }
      :cancel => {
        amended.crew_id = none
        amended.times = duty.planned
      }
    }
  }

  amended
}

spec fn lacks_times(duty: Duty, amendment: Amendment) -> Bool {
  amendment.shifts.get(duty.id) is some(:hand_over(_, none)) and duty.times != duty.planned
}

// Fails with TimesNeeded if a duty that has been moved is handed over with no times, since the
// planner may mean either its present or its planned ones. AlreadyAmended comes before that.
// Otherwise it's left to `amend`, so that a fault in an earlier diagram comes first.
pub fn check_hand_overs(listed: [Duty], amendment: Amendment) {
  claim fails == any duty in listed { lacks_times(duty, amendment) }
  claim if fails TimesNeeded(_) {
    every duty in listed { not is_contested(duty, amendment) }
  }

  claim if fails AlreadyAmended(_) {
    any duty in listed { is_contested(duty, amendment) }
  }

  untimed = listed.first_where(duty => needs_times(duty, amendment)) else return
  for duty in listed { check_uncontested(duty, amendment) }
  fail TimesNeeded { duty_id: untimed.id }
}

fn needs_times(duty: Duty, amendment: Amendment) -> Bool {
  amendment.shifts.get(duty.id) is some(:hand_over(_, none)) and duty.times != duty.planned
}

spec fn is_in_diagram(duty: Duty, crew_id: Text) -> Bool {
  duty.planned_crew_id == crew_id or duty.crew_id == some(crew_id)
}

// The duties that the amendment hands to each crew member, apart from those that their diagram
// already has, whether as worked or as away.
pub fn arrivals(listed: [Duty], amendment: Amendment) -> Map<Text, List<Duty>> {
  // A duty that leaves one diagram isn't lost on its way to another, or given to it twice.
  claim every duty in listed {
    if amendment.shifts.get(duty.id) is some(:hand_over(crew_id, _)) {
      is_in_diagram(duty, crew_id) or (result.get(crew_id) is some(duties) and duties.has(duty))
    }
  }

  claim every crew_id, duties in result {
    every duty in duties { listed.has(duty) and not is_in_diagram(duty, crew_id) }
  }

  var by_crew = Map<Text, List<Duty>>()
  for duty in listed {
    if amendment.shifts.get(duty.id) is some(:hand_over(crew_id, _))
        and duty.planned_crew_id != crew_id
        and not duty.is_worked_by(crew_id) {
      by_crew.get_or_insert(crew_id, []).push(duty)
    }
  }

  by_crew
}

spec fn gives_times(shift: Shift, times: Times) -> Bool {
  shift is :move(given) | :hand_over(_, some(given)) and given == times
}

// `arriving` has this crew member's `arrivals`. Fails with AlreadyAmended, or with Overlap.
pub fn amend(before: Diagram, amendment: Amendment, arriving: [Duty] = []) -> Diagram {
  spec given = before.duties + before.away + arriving

  // No duty is lost or repeated.
  claim if succeeds {
    amended = given.map(duty => amend_duty(duty, amendment))
    result.crew_id == before.crew_id
      and is_permutation(result.duties, worked_by(before.crew_id, amended))
      and is_permutation(result.away, away_from(before.crew_id, amended))
  }

  // A sound amendment is never refused.
  claim if (every duty in given { not is_contested(duty, amendment) })
      and are_apart(worked_by(before.crew_id, given.map(duty => amend_duty(duty, amendment)))) {
    succeeds
  }

  // A new amendment changes no duty's crew member or times without changing its amendment, so
  // saving what `changed_duties` returns saves this whole diagram.
  claim if succeeds and amendment.supersedes != amendment.id {
    every duty in result.duties + result.away {
      if duty.amendment_id == duty.previous_amendment_id {
        duty.times == duty.previous and duty.crew_id == duty.previous_crew_id
      } else {
        duty.amendment_id == amendment.id or is_as_planned(duty)
      }
    }
  }

  // Nobody works a listed duty at new times, unless the planner gave those.
  claim if succeeds {
    every duty in result.duties {
      if amendment.shifts.get(duty.id) is some(shift) and duty.times != duty.previous {
        gives_times(shift, duty.times)
      }
    }
  }

  // Nobody is left working to an amendment that has been superseded.
  claim if succeeds and amendment.supersedes is some(replaced) and replaced != amendment.id {
    every duty in result.duties + result.away { duty.amendment_id != replaced }
  }

  var duties = before.duties.map(duty => amend_duty(duty, amendment))
  duties.append((before.away + arriving).map(duty => amend_duty(duty, amendment)))
  Diagram.of(before.crew_id, duties)
}

// The duties that `amend` has shifted, canceled, or put back to their plan. One that's handed to
// someone else is left to their diagram.
pub fn changed_duties(after: Diagram) -> List<Duty> {
  claim every duty in after.duties {
    if duty.amendment_id != duty.previous_amendment_id { result.has(duty) }
  }

  claim every duty in after.away {
    if duty.amendment_id != duty.previous_amendment_id and duty.crew_id is none { result.has(duty) }
  }

  claim every duty in result {
    duty.amendment_id != duty.previous_amendment_id
      and (after.duties.has(duty) or (after.away.has(duty) and duty.crew_id is none))
  }

  after.duties.filter(duty => has_changed(duty))
    + after.away.filter(duty => has_changed(duty) and duty.crew_id is none)
}

fn has_changed(duty: Duty) -> Bool { duty.amendment_id != duty.previous_amendment_id }
