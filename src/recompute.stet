// What an amendment does to one diagram.
import ./diagram { Diagram, Duty, Times, are_apart }

// `shifts` has the new times, by duty.
pub data Amendment {
  id: Int,
  minimum_rest: Duration,
  shifts: Map<Text, Times>,
  supersedes: Int? = none,
}

pub data AlreadyAmended { duty_id: Text, amendment_id: Int }

spec fn is_contested(duty: Duty, amendment: Amendment) -> Bool {
  amendment.shifts.has(duty.id)
    and duty.amendment_id is not none
    and duty.amendment_id != amendment.supersedes
}

// Fails if another current amendment has shifted the duty, since it can't run at the times of both.
fn amend_duty(duty: Duty, amendment: Amendment) -> Duty {
  claim fails == is_contested(duty, amendment)
  claim if succeeds {
    result.id == duty.id
      and result.planned == duty.planned
      and result.previous == duty.times
      and result.previous_amendment_id == duty.amendment_id
  }

  claim if succeeds and amendment.shifts.get(duty.id) is some(times) {
    result.times == times and result.amendment_id == amendment.id
  }

  claim if succeeds and not amendment.shifts.has(duty.id) {
    if amendment.supersedes is some(replaced) and duty.amendment_id == replaced {
      result.times == duty.planned and result.amendment_id is none
    } else {
      result.times == duty.times and result.amendment_id == duty.amendment_id
    }
  }

  var amended = Duty { ..duty, previous: duty.times, previous_amendment_id: duty.amendment_id }
  if amended.amendment_id is not none and amended.amendment_id == amendment.supersedes {
    amended.times = duty.planned
    amended.amendment_id = none
  }

  if amendment.shifts.get(duty.id) is some(times) {
    if amended.amendment_id is some(other) {
      fail AlreadyAmended { duty_id: duty.id, amendment_id: other }
    }

    amended.times = times
    amended.amendment_id = amendment.id
  }

  amended
}

// Fails with AlreadyAmended, or with Overlap.
pub fn amend(before: Diagram, amendment: Amendment) -> Diagram {
  // No duty is lost or repeated.
  claim if succeeds {
    is_permutation(result.duties, before.duties.map(duty => amend_duty(duty, amendment)))
  }

  // A sound amendment is never refused.
  claim if (every duty in before.duties { not is_contested(duty, amendment) })
      and are_apart(before.duties.map(duty => amend_duty(duty, amendment))) {
    succeeds
  }

  // A new amendment changes no duty's times without changing its amendment, so saving the duties
  // that `reassigned` returns saves this whole diagram.
  claim if succeeds and amendment.supersedes != amendment.id {
    every duty in result.duties {
      if duty.amendment_id == duty.previous_amendment_id {
        duty.times == duty.previous
      } else {
        duty.amendment_id == amendment.id
          or (duty.amendment_id is none and duty.times == duty.planned)
      }
    }
  }

  // Nobody is left working to an amendment that has been superseded.
  claim if succeeds and amendment.supersedes is some(replaced) and replaced != amendment.id {
    every duty in result.duties { duty.amendment_id != replaced }
  }

  Diagram.of(before.duties.map(duty => amend_duty(duty, amendment)))
}

// The duties that `amend` has shifted, or put back to their plan.
pub fn reassigned(after: Diagram) -> List<Duty> {
  claim every duty in after.duties {
    result.has(duty) == (duty.amendment_id != duty.previous_amendment_id)
  }

  claim every duty in result { after.duties.has(duty) }

  after.duties.filter(duty => duty.amendment_id != duty.previous_amendment_id)
}
