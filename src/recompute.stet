// What an amendment does to one diagram, and which of its rests the crew member is warned of.
import json { Json }
import ./diagram { Diagram, Duty, Times, are_apart, rest }

// `shifts` has the new times, by duty. `earlier_warnings` has the short rests that the superseded
// amendment reported, each as the ids of the duties on either side.
pub data Amendment {
  id: Int,
  minimum_rest: Duration,
  shifts: Map<Text, Times>,
  supersedes: Int? = none,
  earlier_warnings: Set<(Text, Text)> = Set(),
}

pub data AlreadyAmended { duty_id: Text, amendment_id: Int }

spec fn is_contested(duty: Duty, amendment: Amendment) -> Bool {
  amendment.shifts.has(duty.id)
    and duty.amendment_id is not none
    and duty.amendment_id != amendment.supersedes
}

// Fails if another current amendment has shifted the duty, since that one's email would go out with
// times that no longer hold.
fn amend_duty(duty: Duty, amendment: Amendment) -> Duty {
  claim fails == is_contested(duty, amendment)
  claim if succeeds {
    result.id == duty.id and result.planned == duty.planned and result.previous == duty.times
  }

  claim if succeeds and amendment.shifts.get(duty.id) is some(times) {
    result.times == times and result.amendment_id == amendment.id
  }

  claim if succeeds and not amendment.shifts.has(duty.id) {
    if amendment.supersedes is some(replaced) and duty.amendment_id == replaced {
      result.times == duty.planned and result.amendment_id is none
    } else {
      result.times == duty.times and result.amendment_id == duty.amendment_id
    }
  }

  var amended = Duty { ..duty, previous: duty.times }
  if amended.amendment_id is not none and amended.amendment_id == amendment.supersedes {
    amended.times = duty.planned
    amended.amendment_id = none
  }

  if amendment.shifts.get(duty.id) is some(times) {
    if amended.amendment_id is some(other) {
      fail AlreadyAmended { duty_id: duty.id, amendment_id: other }
    }

    amended.times = times
    amended.amendment_id = amendment.id
  }

  amended
}

// Fails with AlreadyAmended, or with Overlap.
pub fn amend(before: Diagram, amendment: Amendment) -> Diagram {
  // No duty is lost or repeated.
  claim if succeeds {
    is_permutation(result.duties, before.duties.map(duty => amend_duty(duty, amendment)))
  }

  // A sound amendment is never refused.
  claim if (every duty in before.duties { not is_contested(duty, amendment) })
      and are_apart(before.duties.map(duty => amend_duty(duty, amendment))) {
    succeeds
  }

  // Nobody is left working to an amendment that has been superseded.
  claim if succeeds and amendment.supersedes is some(replaced) and replaced != amendment.id {
    every duty in result.duties { duty.amendment_id != replaced }
  }

  Diagram.of(before.duties.map(duty => amend_duty(duty, amendment)))
}

pub data Change { duty_id: Text, old_times: Times, new_times: Times }

// A rest below the minimum, between two duties.
pub data ShortRest { last: Change, next: Change }
pub ShortRest is Json { is_saved = true }

pub fn ShortRest.length(self) -> Duration { rest(@last.new_times, @next.new_times) }

// A duty that the amendment shifts is compared with its plan, since the crew member may never have
// heard of the amendment that this one supersedes.
fn old_times(duty: Duty, amendment: Amendment) -> Times {
  if duty.amendment_id == amendment.id { duty.planned } else { duty.previous }
}

fn short_rest(last: Duty, next: Duty, amendment: Amendment) -> ShortRest {
  ShortRest {
    last: Change { duty_id: last.id, old_times: old_times(last, amendment), new_times: last.times },
    next: Change { duty_id: next.id, old_times: old_times(next, amendment), new_times: next.times },
  }
}

// If it was negative, the duties have changed places, and the rest between them is a new one.
fn has_shrunk(was: Duration, now: Duration) -> Bool { was < 0s or now < was }

fn needs_warning(last: Duty, next: Duty, amendment: Amendment) -> Bool {
  length = rest(last.times, next.times)
  if length >= amendment.minimum_rest { return false }

  // An earlier warning is repeated, because superseding its amendment may have stopped the email.
  has_shrunk(rest(last.previous, next.previous), length)
    or has_shrunk(rest(old_times(last, amendment), old_times(next, amendment)), length)
    or amendment.earlier_warnings.has((copy last.id, copy next.id))
}

spec fn is_about(found: ShortRest, last: Duty, next: Duty) -> Bool {
  found.last.duty_id == last.id
    and found.last.new_times == last.times
    and found.next.duty_id == next.id
    and found.next.new_times == next.times
}

spec fn gap(last: Times, next: Times) -> Int { next.sign_on.micros() - last.sign_off.micros() }

spec fn unshifted(duty: Duty, amendment: Amendment) -> Times {
  if duty.amendment_id == amendment.id { duty.planned } else { duty.previous }
}

// The rests to report in a diagram that `amend` has returned.
pub fn short_rests(after: Diagram, amendment: Amendment) -> List<ShortRest> {
  // No false alarm: each is a real rest in the diagram, and is below the minimum.
  claim every found in result {
    0s <= found.length() < amendment.minimum_rest
      and any at in 1..after.duties.size { is_about(found, after.duties[at - 1], after.duties[at]) }
  }

  // A diagram that the amendment leaves alone is reported only to repeat an earlier warning.
  claim if amendment.earlier_warnings.is_empty()
      and after.duties.all(
        duty => duty.previous == duty.times and duty.amendment_id != amendment.id
      ) {
    result.is_empty()
  }

  // Nobody is left short without a warning, unless the same two duties were already at least as
  // close, and there's no earlier warning that this amendment could have stopped.
  claim every at in 1..after.duties.size {
    (last, next) = (after.duties[at - 1], after.duties[at])
    gap(last.times, next.times) >= amendment.minimum_rest.micros()
      or (0 <= gap(last.previous, next.previous) <= gap(last.times, next.times)
        and not amendment.earlier_warnings.has((last.id, next.id)))
      or any found in result { is_about(found, last, next) }
  }

  // A rest that's shorter than it would be with this amendment's duties as planned is reported,
  // even if the superseded amendment had made it shorter still.
  claim every at in 1..after.duties.size {
    (last, next) = (after.duties[at - 1], after.duties[at])
    gap(last.times, next.times) >= amendment.minimum_rest.micros()
      or 0
        <= gap(unshifted(last, amendment), unshifted(next, amendment))
        <= gap(last.times, next.times)
      or any found in result { is_about(found, last, next) }
  }

  var rests = List<ShortRest>()
  for at in 1..after.duties.size {
    (last, next) = (after.duties[at - 1], after.duties[at])
    if needs_warning(last, next, amendment) { rests.push(short_rest(last, next, amendment)) }
  }

  rests
}
