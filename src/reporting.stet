// Which rests in a diagram the crew member is warned of, and with what times.
import ./diagram { Diagram, Duty, Times, rest }
import ./recompute { Amendment }
import ./reporting/old_times { baseline, is_new }
import ./reporting/short_rest { Change, ShortRest, has_shrunk, is_handed_over }
import ./reporting/terms {
  are_own_planned_times, gap, gave_old_times, is_about, is_before, is_someone_elses, names,
  was_reported,
}
import ./reporting/warned { Warned }

fn needs_warning(last: Duty, next: Duty, amendment: Amendment, warned: Warned) -> Bool {
  length = rest(last.times, next.times)
  if length >= amendment.minimum_rest { return false }
  if is_new(last, amendment) or is_new(next, amendment) { return true }

  // An earlier warning is repeated, because superseding its amendment may have stopped the email.
  has_shrunk(rest(last.previous, next.previous), length)
    or has_shrunk(rest(baseline(last, amendment), baseline(next, amendment)), length)
    or warned.covers(last, next)
}

spec fn unshifted(duty: Duty, amendment: Amendment) -> Times {
  if duty.amendment_id == amendment.id { duty.planned } else { duty.previous }
}

spec fn counts_as_new(duty: Duty, amendment: Amendment) -> Bool {
  (duty.amendment_id == amendment.id and is_someone_elses(duty))
    or duty.previous_crew_id != duty.crew_id
}

// Neither is new. The two were at least as close before, and would be with this amendment's duties
// as planned.
spec fn is_no_worse(last: Duty, next: Duty, amendment: Amendment) -> Bool {
  now = gap(last.times, next.times)
  not counts_as_new(last, amendment)
    and not counts_as_new(next, amendment)
    and 0 <= gap(last.previous, next.previous) <= now
    and 0 <= gap(unshifted(last, amendment), unshifted(next, amendment)) <= now
}

spec fn are_old_times(
  times: Times?,
  duty: Duty,
  amendment: Amendment,
  noticed: [ShortRest],
) -> Bool {
  if counts_as_new(duty, amendment) {
    times is none
  } else if duty.times == duty.previous and gave_old_times(noticed, duty.id, none) {
    times is none
  } else if duty.amendment_id == amendment.id and duty.times != duty.planned {
    times == duty.planned
  } else if duty.times != duty.previous {
    times == duty.previous
  } else if names(noticed, duty.id) {
    gave_old_times(noticed, duty.id, times)
  } else {
    times == duty.times
  }
}

spec fn shows_a_move(found: ShortRest) -> Bool {
  found.last.old_times != found.last.new_times or found.next.old_times != found.next.new_times
}

// The rests to report in a diagram that `amend` has returned. `noticed` has those that the
// superseded amendment reported to the same crew member.
pub fn short_rests(
  after: Diagram,
  amendment: Amendment,
  noticed: [ShortRest] = [],
) -> List<ShortRest> {
  // No false alarm: each is a real rest in the diagram, and is below the minimum. It has the right
  // old and new times.
  claim every found in result {
    0s <= found.length() < amendment.minimum_rest and any at in 1..after.duties.size {
      (last, next) = (after.duties[at - 1], after.duties[at])
      is_about(found, last, next)
        and are_old_times(found.last.old_times, last, amendment, noticed)
        and are_old_times(found.next.old_times, next, amendment, noticed)
    }
  }

  // A warning calls both duties unchanged only if it repeats one that gave those very old times.
  claim every found in result {
    shows_a_move(found)
      or (was_reported(noticed, found.last.duty_id, found.next.duty_id)
        and every change in [found.last, found.next] {
          not names(noticed, change.duty_id)
            or gave_old_times(noticed, change.duty_id, change.new_times)
        })
  }

  // No needless warning: each rest has shrunk, is beside a new duty, or was reported by the
  // superseded amendment.
  claim every found in result {
    was_reported(noticed, found.last.duty_id, found.next.duty_id)
      or any at in 1..after.duties.size {
        (last, next) = (after.duties[at - 1], after.duties[at])
        is_about(found, last, next) and not is_no_worse(last, next, amendment)
      }
  }

  // A diagram that the amendment leaves alone is reported only to repeat an earlier warning.
  claim if noticed.is_empty()
      and after.duties.all(
        duty => duty.previous == duty.times
          and duty.previous_crew_id == duty.crew_id
          and duty.amendment_id != amendment.id
      ) {
    result.is_empty()
  }

  // Nobody is left short without a warning, unless the rest is no worse than it was, and there's no
  // earlier warning that this amendment could have stopped.
  claim every at in 1..after.duties.size {
    (last, next) = (after.duties[at - 1], after.duties[at])
    gap(last.times, next.times) >= amendment.minimum_rest.micros()
      or (is_no_worse(last, next, amendment) and not was_reported(noticed, last.id, next.id))
      or any found in result { is_about(found, last, next) }
  }

  warned = Warned.of(noticed)
  var rests = List<ShortRest>()
  for at in 1..after.duties.size {
    (last, next) = (after.duties[at - 1], after.duties[at])
    if needs_warning(last, next, amendment, warned) {
      rests.push(ShortRest {
        last: Change.of(last, old_times.on_loading(last, amendment, warned)),
        next: Change.of(next, old_times.on_loading(next, amendment, warned)),
      })
    }
  }

  rests
}

spec fn are_old_times_now(times: Times?, duty: Duty, noticed: [ShortRest]) -> Bool {
  if names(noticed, duty.id) {
    (gave_old_times(noticed, duty.id, times) and times != duty.times)
      or (gave_old_times(noticed, duty.id, duty.times) and are_own_planned_times(times, duty))
  } else {
    are_own_planned_times(times, duty)
  }
}

spec fn is_in_plan(change: Change, diagram: Diagram) -> Bool {
  any duty in diagram.duties {
    duty.id == change.duty_id
      and duty.planned_crew_id == diagram.crew_id
      and duty.planned == change.new_times
  }
}

// The rests that an email lists, given its notice's rests and the diagram as it now is.
pub fn still_short(
  present: Diagram,
  minimum_rest: Duration,
  noticed: [ShortRest],
) -> List<ShortRest> {
  // Nobody is given times that no longer hold, or warned of a rest that isn't short.
  claim every found in result {
    0s <= found.length() < minimum_rest and any at in 1..present.duties.size {
      (last, next) = (present.duties[at - 1], present.duties[at])
      is_about(found, last, next)
        and was_reported(noticed, last.id, next.id)
        and are_old_times_now(found.last.old_times, last, noticed)
        and are_old_times_now(found.next.old_times, next, noticed)
    }
  }

  // A duty is shown as unchanged only if it's planned for the reader at those times.
  claim every found in result {
    every change in [found.last, found.next] {
      if change.old_times == change.new_times { is_in_plan(change, present) }
    }
  }

  // No warning is dropped while its rest is short.
  claim every at in 1..present.duties.size {
    (last, next) = (present.duties[at - 1], present.duties[at])
    gap(last.times, next.times) >= minimum_rest.micros()
      or not was_reported(noticed, last.id, next.id)
      or any found in result { is_about(found, last, next) }
  }

  // Each is listed once, in time order.
  claim every at in 1..result.size { is_before(result[at - 1], result[at]) }

  warned = Warned.of(noticed)
  var rests = List<ShortRest>()
  for at in 1..present.duties.size {
    (last, next) = (present.duties[at - 1], present.duties[at])
    if warned.covers(last, next) and rest(last.times, next.times) < minimum_rest {
      rests.push(ShortRest {
        last: Change.of(last, old_times.in_email(last, warned)),
        next: Change.of(next, old_times.in_email(next, warned)),
      })
    }
  }

  rests
}

// A short rest, and the amendment that leaves it short.
pub data Blamed { amendment_id: Int, rest: ShortRest }

// One of the two has been added, and this amendment shifts the other.
spec fn is_beside_shift(last: Duty, next: Duty, added: [Duty], amendment_id: Int) -> Bool {
  (is_among(last, added) and next.amendment_id == amendment_id)
    or (is_among(next, added) and last.amendment_id == amendment_id)
}

spec fn is_among(duty: Duty, duties: [Duty]) -> Bool {
  any other in duties { other.id == duty.id }
}

spec fn is_short_by_shift(last: Duty, next: Duty, minimum: Duration) -> Bool {
  now = gap(last.times, next.times)
  now < minimum.micros()
    and (is_someone_elses(last)
      or is_someone_elses(next)
      or not (0 <= gap(last.planned, next.planned) <= now))
}

// The rests to report in a diagram that has just been given the duties in `added`, none of which is
// shifted. `minimums` has the minimum rest of each amendment that shifts one of the others.
pub fn beside_added(after: Diagram, added: [Duty], minimums: Map<Int, Duration>) -> List<Blamed> {
  spec are_unshifted = every duty in after.duties {
    not is_among(duty, added) or duty.amendment_id is none
  }

  // No false alarm: each is a real rest beside an added duty, which that amendment has left short.
  claim if are_unshifted {
    every blamed in result {
      any at in 1..after.duties.size {
        (last, next) = (after.duties[at - 1], after.duties[at])
        is_about(blamed.rest, last, next)
          and are_own_planned_times(blamed.rest.last.old_times, last)
          and are_own_planned_times(blamed.rest.next.old_times, next)
          and is_beside_shift(last, next, added, blamed.amendment_id)
          and minimums.get(blamed.amendment_id) is some(minimum)
          and is_short_by_shift(last, next, minimum)
      }
    }
  }

  // Nobody is left short unseen, unless both duties are planned for them, with no more rest.
  claim if are_unshifted {
    every at in 1..after.duties.size {
      (last, next) = (after.duties[at - 1], after.duties[at])
      every id, minimum in minimums {
        if is_beside_shift(last, next, added, id) and is_short_by_shift(last, next, minimum) {
          any blamed in result {
            blamed.amendment_id == id and is_about(blamed.rest, last, next)
          }
        }
      }
    }
  }

  claim every at in 1..result.size { is_before(result[at - 1].rest, result[at].rest) }

  added_ids = Set.of(added.map(duty => copy duty.id))
  var found = List<Blamed>()
  for at in 1..after.duties.size {
    (last, next) = (after.duties[at - 1], after.duties[at])
    if not added_ids.has(last.id) and not added_ids.has(next.id) { continue }
    amendment_id = (last.amendment_id else next.amendment_id) else continue
    length = rest(last.times, next.times)
    is_unplanned = is_handed_over(last)
      or is_handed_over(next)
      or has_shrunk(rest(last.planned, next.planned), length)
    if length < minimums[amendment_id] and is_unplanned {
      short = ShortRest {
        last: Change.of(last, old_times.from_plan(last)),
        next: Change.of(next, old_times.from_plan(next)),
      }

      found.push(Blamed { amendment_id, rest: short })
    }
  }

  found
}

spec fn is_gained_from(shown: Change, found: Change, noticed: [ShortRest]) -> Bool {
  shown.duty_id == found.duty_id
    and shown.new_times == found.new_times
    and if names(noticed, found.duty_id) {
      gave_old_times(noticed, found.duty_id, shown.old_times)
    } else {
      shown.old_times == found.old_times
    }
}

spec fn stands_for(shown: ShortRest, found: ShortRest, noticed: [ShortRest]) -> Bool {
  is_gained_from(shown.last, found.last, noticed)
    and is_gained_from(shown.next, found.next, noticed)
}

// A notice's rests, followed by those in `found` that it doesn't already show. A duty that it has
// named keeps those old times, so a notice never gives one duty two sets of them.
pub fn with_gained(noticed: [ShortRest], found: [ShortRest]) -> List<ShortRest> {
  // No rest is lost or left out.
  claim result.size >= noticed.size and result[..noticed.size] == noticed
  claim every short in found {
    any shown in result { stands_for(shown, short, noticed) }
  }

  // None is made up, or shown twice.
  claim every at in noticed.size..result.size {
    not result[..at].has(result[at])
      and any short in found { stands_for(result[at], short, noticed) }
  }

  warned = Warned.of(noticed)
  var rests = copy noticed, shown = Set.of(noticed)
  for done, short in found {
    invariant every it: ShortRest { shown.has(it) == rests.has(it) }
    invariant rests.size >= noticed.size and rests[..noticed.size] == noticed
    invariant every at in 0..done {
      any it in rests { stands_for(it, found[at], noticed) }
    }

    invariant every at in noticed.size..rests.size { not rests[..at].has(rests[at]) }
    invariant every at in noticed.size..rests.size {
      any it in found { stands_for(rests[at], it, noticed) }
    }

    gained = ShortRest {
      last: Change { ..short.last, old_times: old_times.on_gaining(short.last, warned) },
      next: Change { ..short.next, old_times: old_times.on_gaining(short.next, warned) },
    }

    prove stands_for(gained, short, noticed)
    if shown.add(gained) { rests.push(gained) }
  }

  rests
}
