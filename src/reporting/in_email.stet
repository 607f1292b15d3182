// Which of a notice's warnings still hold when its email is written.
import ../diagram { Diagram, Duty, Times, rest }
import ./old_times
import ./short_rest { Change, ShortRest }
import ./terms {
  are_own_planned_times, gap, gave_old_times, is_about, is_before, names, was_reported,
}
import ./warned { Warned }

// The rests that an email lists, given its notice's rests and the diagram as it now is.
pub fn still_short(
  present: Diagram,
  minimum_rest: Duration,
  noticed: [ShortRest],
) -> List<ShortRest> {
  // Nobody is given times that no longer hold, or warned of a rest that isn't short.
  claim every found in result {
    0s <= found.length() < minimum_rest and any at in 1..present.duties.size {
      (last, next) = (present.duties[at - 1], present.duties[at])
      is_about(found, last, next)
        and was_reported(noticed, last.id, next.id)
        and are_old_times_now(found.last.old_times, last, noticed)
        and are_old_times_now(found.next.old_times, next, noticed)
    }
  }

  // A duty is shown as unchanged only if it's planned for the reader at those times.
  claim every found in result {
    every change in [found.last, found.next] {
      if change.old_times == change.new_times { is_in_plan(change, present) }
    }
  }

  // No warning is dropped while its rest is short.
  claim every at in 1..present.duties.size {
    (last, next) = (present.duties[at - 1], present.duties[at])
    gap(last.times, next.times) >= minimum_rest.micros()
      or not was_reported(noticed, last.id, next.id)
      or any found in result { is_about(found, last, next) }
  }

  // Each is listed once, in time order.
  claim every at in 1..result.size { is_before(result[at - 1], result[at]) }

  warned = Warned.of(noticed)
  var rests = List<ShortRest>()
  for at in 1..present.duties.size {
    (last, next) = (present.duties[at - 1], present.duties[at])
    if warned.covers(last, next) and rest(last.times, next.times) < minimum_rest {
      rests.push(ShortRest {
        last: Change.of(last, old_times.in_email(last, warned)),
        next: Change.of(next, old_times.in_email(next, warned)),
      })
    }
  }

  rests
}

// ## Terms for the claims

spec fn are_old_times_now(times: Times?, duty: Duty, noticed: [ShortRest]) -> Bool {
  if names(noticed, duty.id) {
    (gave_old_times(noticed, duty.id, times) and times != duty.times)
      or (gave_old_times(noticed, duty.id, duty.times) and are_own_planned_times(times, duty))
  } else {
    are_own_planned_times(times, duty)
  }
}

spec fn is_in_plan(change: Change, diagram: Diagram) -> Bool {
  any duty in diagram.duties {
    duty.id == change.duty_id
      and duty.planned_crew_id == diagram.crew_id
      and duty.planned == change.new_times
  }
}
