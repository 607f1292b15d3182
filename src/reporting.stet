// Which rests in a diagram the crew member is warned of, and with what times.
import json { Json }
import ./diagram { Diagram, Duty, Times, rest }
import ./recompute { Amendment }

// A duty that's new to the crew member has no old times.
pub data Change { duty_id: Text, old_times: Times?, new_times: Times }

// A rest below the minimum, between two duties.
pub data ShortRest { last: Change, next: Change }
pub ShortRest is Json { is_saved = true }

pub fn ShortRest.length(self) -> Duration { rest(@last.new_times, @next.new_times) }

// A notice's rests, arranged for looking up a duty: those with a short rest after them, those with
// one before them, and the old times that the notice gave each.
data Warned {
  after: Set<Text> = Set(),
  before: Set<Text> = Set(),
  old_times: Map<Text, Times?> = Map(),
}

fn Warned.of(noticed: [ShortRest]) -> Warned {
  claim every id: Text {
    result.after.has(id) == any found in noticed { found.last.duty_id == id }
  }

  claim every id: Text {
    result.before.has(id) == any found in noticed { found.next.duty_id == id }
  }

  claim every id: Text { result.old_times.has(id) == names(noticed, id) }
  claim every id, times in result.old_times { gave_old_times(noticed, id, times) }
  claim every id: Text { result.shows_as_new(id) == gave_old_times(noticed, id, none) }

  var warned = Warned {}
  for found in noticed {
    _ = warned.after.add(found.last.duty_id)
    _ = warned.before.add(found.next.duty_id)
    warned.note_old_times(found.last)
    warned.note_old_times(found.next)
  }

  warned
}

// A duty is shown as new if any of its rests shows it so.
fn Warned.note_old_times(edit self, change: Change) {
  if not @shows_as_new(change.duty_id) { @old_times[change.duty_id] = change.old_times }
}

fn Warned.shows_as_new(self, duty_id: Text) -> Bool { @old_times.get(duty_id) is some(none) }

// Either end of a reported rest will do, since a duty may have been added in the middle of it.
fn Warned.covers(self, last: Duty, next: Duty) -> Bool {
  @after.has(last.id) or @before.has(next.id)
}

// A duty that the amendment shifts is compared with its plan, since the crew member may never have
// heard of the amendment that this one supersedes.
fn baseline(duty: Duty, amendment: Amendment) -> Times {
  if duty.amendment_id == amendment.id { duty.planned } else { duty.previous }
}

fn is_new(duty: Duty, amendment: Amendment) -> Bool {
  duty.crew_id != duty.previous_crew_id
    or (duty.amendment_id == amendment.id and is_handed_over(duty))
}

fn is_handed_over(duty: Duty) -> Bool { not duty.is_worked_by(duty.planned_crew_id) }

fn old_times_of(duty: Duty, amendment: Amendment, warned: Warned) -> Times? {
  if is_new(duty, amendment) { return none }

  // A repeated warning still shows a duty as new, unless it moves.
  if duty.times == duty.previous and warned.shows_as_new(duty.id) { return none }
  var old_times = baseline(duty, amendment)

  // It may have been shifted back to its planned times.
  if old_times == duty.times { old_times = duty.previous }

  // The superseded amendment's email may have been stopped, and with it the news of a move.
  if old_times == duty.times and warned.old_times.get(duty.id) is some(given) { return given }
  old_times
}

fn change_of(duty: Duty, amendment: Amendment, warned: Warned) -> Change {
  Change {
    duty_id: duty.id,
    old_times: old_times_of(duty, amendment, warned),
    new_times: duty.times,
  }
}

// If it was negative, the duties have changed places, and the rest between them is a new one.
fn has_shrunk(was: Duration, now: Duration) -> Bool { was < 0s or now < was }

fn needs_warning(last: Duty, next: Duty, amendment: Amendment, warned: Warned) -> Bool {
  length = rest(last.times, next.times)
  if length >= amendment.minimum_rest { return false }
  if is_new(last, amendment) or is_new(next, amendment) { return true }

  // An earlier warning is repeated, because superseding its amendment may have stopped the email.
  has_shrunk(rest(last.previous, next.previous), length)
    or has_shrunk(rest(baseline(last, amendment), baseline(next, amendment)), length)
    or warned.covers(last, next)
}

spec fn is_about(found: ShortRest, last: Duty, next: Duty) -> Bool {
  found.last.duty_id == last.id
    and found.last.new_times == last.times
    and found.next.duty_id == next.id
    and found.next.new_times == next.times
}

spec fn gap(last: Times, next: Times) -> Int { next.sign_on.micros() - last.sign_off.micros() }

spec fn unshifted(duty: Duty, amendment: Amendment) -> Times {
  if duty.amendment_id == amendment.id { duty.planned } else { duty.previous }
}

spec fn is_someone_elses(duty: Duty) -> Bool { duty.crew_id != some(duty.planned_crew_id) }

spec fn counts_as_new(duty: Duty, amendment: Amendment) -> Bool {
  (duty.amendment_id == amendment.id and is_someone_elses(duty))
    or duty.previous_crew_id != duty.crew_id
}

// Neither is new. The two were at least as close before, and would be with this amendment's duties
// as planned.
spec fn is_no_worse(last: Duty, next: Duty, amendment: Amendment) -> Bool {
  now = gap(last.times, next.times)
  not counts_as_new(last, amendment)
    and not counts_as_new(next, amendment)
    and 0 <= gap(last.previous, next.previous) <= now
    and 0 <= gap(unshifted(last, amendment), unshifted(next, amendment)) <= now
}

spec fn was_reported(noticed: [ShortRest], last_id: Text, next_id: Text) -> Bool {
  any found in noticed {
    found.last.duty_id == last_id or found.next.duty_id == next_id
  }
}

spec fn names(noticed: [ShortRest], duty_id: Text) -> Bool {
  any found in noticed {
    found.last.duty_id == duty_id or found.next.duty_id == duty_id
  }
}

spec fn gave_old_times(noticed: [ShortRest], duty_id: Text, times: Times?) -> Bool {
  any found in noticed {
    (found.last.duty_id == duty_id and found.last.old_times == times)
      or (found.next.duty_id == duty_id and found.next.old_times == times)
  }
}

spec fn are_old_times(
  times: Times?,
  duty: Duty,
  amendment: Amendment,
  noticed: [ShortRest],
) -> Bool {
  if counts_as_new(duty, amendment) {
    times is none
  } else if duty.times == duty.previous and gave_old_times(noticed, duty.id, none) {
    times is none
  } else if duty.amendment_id == amendment.id and duty.times != duty.planned {
    times == duty.planned
  } else if duty.times != duty.previous {
    times == duty.previous
  } else if names(noticed, duty.id) {
    gave_old_times(noticed, duty.id, times)
  } else {
    times == duty.times
  }
}

spec fn shows_a_move(found: ShortRest) -> Bool {
  found.last.old_times != found.last.new_times or found.next.old_times != found.next.new_times
}

// The rests to report in a diagram that `amend` has returned. `noticed` has those that the
// superseded amendment reported to the same crew member.
pub fn short_rests(
  after: Diagram,
  amendment: Amendment,
  noticed: [ShortRest] = [],
) -> List<ShortRest> {
  // No false alarm: each is a real rest in the diagram, and is below the minimum. It has the right
  // old and new times.
  claim every found in result {
    0s <= found.length() < amendment.minimum_rest and any at in 1..after.duties.size {
      (last, next) = (after.duties[at - 1], after.duties[at])
      is_about(found, last, next)
        and are_old_times(found.last.old_times, last, amendment, noticed)
        and are_old_times(found.next.old_times, next, amendment, noticed)
    }
  }

  // A warning calls both duties unchanged only if it repeats one that gave those very old times.
  claim every found in result {
    shows_a_move(found)
      or (was_reported(noticed, found.last.duty_id, found.next.duty_id)
        and every change in [found.last, found.next] {
          not names(noticed, change.duty_id)
            or gave_old_times(noticed, change.duty_id, change.new_times)
        })
  }

  // No needless warning: each rest has shrunk, is beside a new duty, or was reported by the
  // superseded amendment.
  claim every found in result {
    was_reported(noticed, found.last.duty_id, found.next.duty_id)
      or any at in 1..after.duties.size {
        (last, next) = (after.duties[at - 1], after.duties[at])
        is_about(found, last, next) and not is_no_worse(last, next, amendment)
      }
  }

  // A diagram that the amendment leaves alone is reported only to repeat an earlier warning.
  claim if noticed.is_empty()
      and after.duties.all(
        duty => duty.previous == duty.times
          and duty.previous_crew_id == duty.crew_id
          and duty.amendment_id != amendment.id
      ) {
    result.is_empty()
  }

  // Nobody is left short without a warning, unless the rest is no worse than it was, and there's no
  // earlier warning that this amendment could have stopped.
  claim every at in 1..after.duties.size {
    (last, next) = (after.duties[at - 1], after.duties[at])
    gap(last.times, next.times) >= amendment.minimum_rest.micros()
      or (is_no_worse(last, next, amendment) and not was_reported(noticed, last.id, next.id))
      or any found in result { is_about(found, last, next) }
  }

  warned = Warned.of(noticed)
  var rests = List<ShortRest>()
  for at in 1..after.duties.size {
    (last, next) = (after.duties[at - 1], after.duties[at])
    if needs_warning(last, next, amendment, warned) {
      rests.push(ShortRest {
        last: change_of(last, amendment, warned),
        next: change_of(next, amendment, warned),
      })
    }
  }

  rests
}

// A duty that's handed over wasn't in this crew member's plan, so it's shown as new.
fn change_from_plan(duty: Duty) -> Change {
  old_times = if is_handed_over(duty) { none } else { some(duty.planned) }
  Change { duty_id: duty.id, old_times, new_times: duty.times }
}

fn Warned.present_change(self, duty: Duty) -> Change {
  old_times = @old_times.get(duty.id) else return change_from_plan(duty)

  // The email would call it unchanged, though another amendment may have moved it or handed it
  // over.
  if old_times == duty.times { return change_from_plan(duty) }
  Change { duty_id: duty.id, old_times, new_times: duty.times }
}

spec fn are_own_planned_times(times: Times?, duty: Duty) -> Bool {
  if is_someone_elses(duty) { times is none } else { times == duty.planned }
}

spec fn is_before(first: ShortRest, second: ShortRest) -> Bool {
  first.next.new_times.sign_on < second.next.new_times.sign_on
}

spec fn are_old_times_now(times: Times?, duty: Duty, noticed: [ShortRest]) -> Bool {
  if names(noticed, duty.id) {
    (gave_old_times(noticed, duty.id, times) and times != duty.times)
      or (gave_old_times(noticed, duty.id, duty.times) and are_own_planned_times(times, duty))
  } else {
    are_own_planned_times(times, duty)
  }
}

spec fn is_in_plan(change: Change, diagram: Diagram) -> Bool {
  any duty in diagram.duties {
    duty.id == change.duty_id
      and duty.planned_crew_id == diagram.crew_id
      and duty.planned == change.new_times
  }
}

// The rests that an email lists, given its notice's rests and the diagram as it now is.
pub fn still_short(
  present: Diagram,
  minimum_rest: Duration,
  noticed: [ShortRest],
) -> List<ShortRest> {
  // Nobody is given times that no longer hold, or warned of a rest that isn't short.
  claim every found in result {
    0s <= found.length() < minimum_rest and any at in 1..present.duties.size {
      (last, next) = (present.duties[at - 1], present.duties[at])
      is_about(found, last, next)
        and was_reported(noticed, last.id, next.id)
        and are_old_times_now(found.last.old_times, last, noticed)
        and are_old_times_now(found.next.old_times, next, noticed)
    }
  }

  // A duty is shown as unchanged only if it's planned for the reader at those times.
  claim every found in result {
    every change in [found.last, found.next] {
      if change.old_times == change.new_times { is_in_plan(change, present) }
    }
  }

  // No warning is dropped while its rest is short.
  claim every at in 1..present.duties.size {
    (last, next) = (present.duties[at - 1], present.duties[at])
    gap(last.times, next.times) >= minimum_rest.micros()
      or not was_reported(noticed, last.id, next.id)
      or any found in result { is_about(found, last, next) }
  }

  // Each is listed once, in time order.
  claim every at in 1..result.size { is_before(result[at - 1], result[at]) }

  warned = Warned.of(noticed)
  var rests = List<ShortRest>()
  for at in 1..present.duties.size {
    (last, next) = (present.duties[at - 1], present.duties[at])
    if warned.covers(last, next) and rest(last.times, next.times) < minimum_rest {
      rests.push(ShortRest { last: warned.present_change(last), next: warned.present_change(next) })
    }
  }

  rests
}

// A short rest, and the amendment that leaves it short.
pub data Blamed { amendment_id: Int, rest: ShortRest }

// One of the two has been added, and this amendment shifts the other.
spec fn is_beside_shift(last: Duty, next: Duty, added: [Duty], amendment_id: Int) -> Bool {
  (is_among(last, added) and next.amendment_id == amendment_id)
    or (is_among(next, added) and last.amendment_id == amendment_id)
}

spec fn is_among(duty: Duty, duties: [Duty]) -> Bool {
  any other in duties { other.id == duty.id }
}

spec fn is_short_by_shift(last: Duty, next: Duty, minimum: Duration) -> Bool {
  now = gap(last.times, next.times)
  now < minimum.micros()
    and (is_someone_elses(last)
      or is_someone_elses(next)
      or not (0 <= gap(last.planned, next.planned) <= now))
}

// The rests to report in a diagram that has just been given the duties in `added`, none of which is
// shifted. `minimums` has the minimum rest of each amendment that shifts one of the others.
pub fn beside_added(after: Diagram, added: [Duty], minimums: Map<Int, Duration>) -> List<Blamed> {
  spec are_unshifted = every duty in after.duties {
    not is_among(duty, added) or duty.amendment_id is none
  }

  // No false alarm: each is a real rest beside an added duty, which that amendment has left short.
  claim if are_unshifted {
    every blamed in result {
      any at in 1..after.duties.size {
        (last, next) = (after.duties[at - 1], after.duties[at])
        is_about(blamed.rest, last, next)
          and are_own_planned_times(blamed.rest.last.old_times, last)
          and are_own_planned_times(blamed.rest.next.old_times, next)
          and is_beside_shift(last, next, added, blamed.amendment_id)
          and minimums.get(blamed.amendment_id) is some(minimum)
          and is_short_by_shift(last, next, minimum)
      }
    }
  }

  // Nobody is left short unseen, unless both duties are planned for them, with no more rest.
  claim if are_unshifted {
    every at in 1..after.duties.size {
      (last, next) = (after.duties[at - 1], after.duties[at])
      every id, minimum in minimums {
        if is_beside_shift(last, next, added, id) and is_short_by_shift(last, next, minimum) {
          any blamed in result {
            blamed.amendment_id == id and is_about(blamed.rest, last, next)
          }
        }
      }
    }
  }

  claim every at in 1..result.size { is_before(result[at - 1].rest, result[at].rest) }

  added_ids = Set.of(added.map(duty => copy duty.id))
  var found = List<Blamed>()
  for at in 1..after.duties.size {
    (last, next) = (after.duties[at - 1], after.duties[at])
    if not added_ids.has(last.id) and not added_ids.has(next.id) { continue }
    amendment_id = (last.amendment_id else next.amendment_id) else continue
    length = rest(last.times, next.times)
    is_unplanned = is_handed_over(last)
      or is_handed_over(next)
      or has_shrunk(rest(last.planned, next.planned), length)
    if length < minimums[amendment_id] and is_unplanned {
      short = ShortRest { last: change_from_plan(last), next: change_from_plan(next) }
      found.push(Blamed { amendment_id, rest: short })
    }
  }

  found
}

fn Warned.as_first_given(self, change: Change) -> Change {
  old_times = @old_times.get(change.duty_id) else return change
  Change { ..change, old_times }
}

spec fn is_gained_from(shown: Change, found: Change, noticed: [ShortRest]) -> Bool {
  shown.duty_id == found.duty_id
    and shown.new_times == found.new_times
    and if names(noticed, found.duty_id) {
      gave_old_times(noticed, found.duty_id, shown.old_times)
    } else {
      shown.old_times == found.old_times
    }
}

spec fn stands_for(shown: ShortRest, found: ShortRest, noticed: [ShortRest]) -> Bool {
  is_gained_from(shown.last, found.last, noticed)
    and is_gained_from(shown.next, found.next, noticed)
}

// A notice's rests, followed by those in `found` that it doesn't already show. A duty that it has
// named keeps those old times, so a notice never gives one duty two sets of them.
pub fn with_gained(noticed: [ShortRest], found: [ShortRest]) -> List<ShortRest> {
  // No rest is lost or left out.
  claim result.size >= noticed.size and result[..noticed.size] == noticed
  claim every short in found {
    any shown in result { stands_for(shown, short, noticed) }
  }

  // None is made up, or shown twice.
  claim every at in noticed.size..result.size {
    not result[..at].has(result[at])
      and any short in found { stands_for(result[at], short, noticed) }
  }

  warned = Warned.of(noticed)
  var rests = copy noticed, shown = Set.of(noticed)
  for done, short in found {
    invariant every it: ShortRest { shown.has(it) == rests.has(it) }
    invariant rests.size >= noticed.size and rests[..noticed.size] == noticed
    invariant every at in 0..done {
      any it in rests { stands_for(it, found[at], noticed) }
    }

    invariant every at in noticed.size..rests.size { not rests[..at].has(rests[at]) }
    invariant every at in noticed.size..rests.size {
      any it in found { stands_for(rests[at], it, noticed) }
    }

    gained = ShortRest {
      last: warned.as_first_given(short.last),
      next: warned.as_first_given(short.next),
    }

    prove stands_for(gained, short, noticed)
    if shown.add(gained) { rests.push(gained) }
  }

  rests
}
