// Which rests a load reports.
import ../diagram { Diagram, Duty, Times, rest }
import ../recompute { Amendment }
import ./old_times { baseline, is_new }
import ./short_rest { Change, ShortRest, has_shrunk }
import ./terms { gap, gave_old_times, is_about, is_someone_elses, names, was_reported }
import ./warned { Warned }

// The rests to report in a diagram that `amend` has returned. `noticed` has those that the
// superseded amendment reported to the same crew member.
pub fn short_rests(
  after: Diagram,
  amendment: Amendment,
  noticed: [ShortRest] = [],
) -> List<ShortRest> {
  // No false alarm: each is a real rest in the diagram, and is below the minimum. It has the right
  // old and new times.
  claim every found in result {
    0s <= found.length() < amendment.minimum_rest and any at in 1..after.duties.size {
      (last, next) = (after.duties[at - 1], after.duties[at])
      is_about(found, last, next)
        and are_old_times(found.last.old_times, last, amendment, noticed)
        and are_old_times(found.next.old_times, next, amendment, noticed)
    }
  }

  // A warning calls both duties unchanged only if it repeats one that gave those very old times.
  claim every found in result {
    shows_a_move(found)
      or (was_reported(noticed, found.last.duty_id, found.next.duty_id)
        and every change in [found.last, found.next] {
          not names(noticed, change.duty_id)
            or gave_old_times(noticed, change.duty_id, change.new_times)
        })
  }

  // No needless warning: each rest has shrunk, is beside a new duty, or was reported by the
  // superseded amendment.
  claim every found in result {
    was_reported(noticed, found.last.duty_id, found.next.duty_id)
      or any at in 1..after.duties.size {
        (last, next) = (after.duties[at - 1], after.duties[at])
        is_about(found, last, next) and not is_no_worse(last, next, amendment)
      }
  }

  // A diagram that the amendment leaves alone is reported only to repeat an earlier warning.
  claim if noticed.is_empty()
      and after.duties.all(
        duty => duty.previous == duty.times
          and duty.previous_crew_id == duty.crew_id
          and duty.amendment_id != amendment.id
      ) {
    result.is_empty()
  }

  // Nobody is left short without a warning, unless the rest is no worse than it was, and there's no
  // earlier warning that this amendment could have stopped.
  claim every at in 1..after.duties.size {
    (last, next) = (after.duties[at - 1], after.duties[at])
    gap(last.times, next.times) >= amendment.minimum_rest.micros()
      or (is_no_worse(last, next, amendment) and not was_reported(noticed, last.id, next.id))
      or any found in result { is_about(found, last, next) }
  }

  warned = Warned.of(noticed)
  var rests = List<ShortRest>()
  for at in 1..after.duties.size {
    (last, next) = (after.duties[at - 1], after.duties[at])
    if needs_warning(last, next, amendment, warned) {
      rests.push(ShortRest {
        last: Change.of(last, old_times.on_loading(last, amendment, warned)),
        next: Change.of(next, old_times.on_loading(next, amendment, warned)),
      })
    }
  }

  rests
}

fn needs_warning(last: Duty, next: Duty, amendment: Amendment, warned: Warned) -> Bool {
  length = rest(last.times, next.times)
  if length >= amendment.minimum_rest { return false }
  if is_new(last, amendment) or is_new(next, amendment) { return true }

  // An earlier warning is repeated, because superseding its amendment may have stopped the email.
  has_shrunk(rest(last.previous, next.previous), length)
    or has_shrunk(rest(baseline(last, amendment), baseline(next, amendment)), length)
    or warned.covers(last, next)
}

// ## Terms for the claims

spec fn unshifted(duty: Duty, amendment: Amendment) -> Times {
  if duty.amendment_id == amendment.id { duty.planned } else { duty.previous }
}

spec fn counts_as_new(duty: Duty, amendment: Amendment) -> Bool {
  (duty.amendment_id == amendment.id and is_someone_elses(duty))
    or duty.previous_crew_id != duty.crew_id
}

// Neither is new. The two were at least as close before, and would be with this amendment's duties
// as planned.
spec fn is_no_worse(last: Duty, next: Duty, amendment: Amendment) -> Bool {
  now = gap(last.times, next.times)
  not counts_as_new(last, amendment)
    and not counts_as_new(next, amendment)
    and 0 <= gap(last.previous, next.previous) <= now
    and 0 <= gap(unshifted(last, amendment), unshifted(next, amendment)) <= now
}

spec fn are_old_times(
  times: Times?,
  duty: Duty,
  amendment: Amendment,
  noticed: [ShortRest],
) -> Bool {
  if counts_as_new(duty, amendment) {
    times is none
  } else if duty.times == duty.previous and gave_old_times(noticed, duty.id, none) {
    times is none
  } else if duty.amendment_id == amendment.id and duty.times != duty.planned {
    times == duty.planned
  } else if duty.times != duty.previous {
    times == duty.previous
  } else if names(noticed, duty.id) {
    gave_old_times(noticed, duty.id, times)
  } else {
    times == duty.times
  }
}

spec fn shows_a_move(found: ShortRest) -> Bool {
  found.last.old_times != found.last.new_times or found.next.old_times != found.next.new_times
}
