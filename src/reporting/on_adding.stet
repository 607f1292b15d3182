// Which rests are reported when duties are added.
import ../diagram { Diagram, Duty, rest }
import ./old_times
import ./short_rest { Change, ShortRest, has_shrunk, is_handed_over }
import ./terms { are_own_planned_times, gap, is_about, is_before, is_someone_elses }

// A short rest, and the amendment that leaves it short.
pub data Blamed { amendment_id: Int, rest: ShortRest }

// The rests to report in a diagram that has just been given the duties in `added`, none of which is
// shifted. `minimums` has the minimum rest of each amendment that shifts one of the others.
pub fn beside_added(after: Diagram, added: [Duty], minimums: Map<Int, Duration>) -> List<Blamed> {
  spec are_unshifted = every duty in after.duties {
    not is_among(duty, added) or duty.amendment_id is none
  }

  // No false alarm: each is a real rest beside an added duty, which that amendment has left short.
  claim if are_unshifted {
    every blamed in result {
      any at in 1..after.duties.size {
        (last, next) = (after.duties[at - 1], after.duties[at])
        is_about(blamed.rest, last, next)
          and are_own_planned_times(blamed.rest.last.old_times, last)
          and are_own_planned_times(blamed.rest.next.old_times, next)
          and is_beside_shift(last, next, added, blamed.amendment_id)
          and minimums.get(blamed.amendment_id) is some(minimum)
          and is_short_by_shift(last, next, minimum)
      }
    }
  }

  // Nobody is left short unseen, unless both duties are planned for them, with no more rest.
  claim if are_unshifted {
    every at in 1..after.duties.size {
      (last, next) = (after.duties[at - 1], after.duties[at])
      every id, minimum in minimums {
        if is_beside_shift(last, next, added, id) and is_short_by_shift(last, next, minimum) {
          any blamed in result {
            blamed.amendment_id == id and is_about(blamed.rest, last, next)
          }
        }
      }
    }
  }

  claim every at in 1..result.size { is_before(result[at - 1].rest, result[at].rest) }

  added_ids = Set.of(added.map(duty => copy duty.id))
  var found = List<Blamed>()
  for at in 1..after.duties.size {
    (last, next) = (after.duties[at - 1], after.duties[at])
    if not added_ids.has(last.id) and not added_ids.has(next.id) { continue }
    amendment_id = (last.amendment_id else next.amendment_id) else continue
    length = rest(last.times, next.times)
    is_unplanned = is_handed_over(last)
      or is_handed_over(next)
      or has_shrunk(rest(last.planned, next.planned), length)
    if length < minimums[amendment_id] and is_unplanned {
      short = ShortRest {
        last: Change.of(last, old_times.from_plan(last)),
        next: Change.of(next, old_times.from_plan(next)),
      }

      found.push(Blamed { amendment_id, rest: short })
    }
  }

  found
}

// ## Terms for the claims

// One of the two has been added, and this amendment shifts the other.
spec fn is_beside_shift(last: Duty, next: Duty, added: [Duty], amendment_id: Int) -> Bool {
  (is_among(last, added) and next.amendment_id == amendment_id)
    or (is_among(next, added) and last.amendment_id == amendment_id)
}

spec fn is_among(duty: Duty, duties: [Duty]) -> Bool {
  any other in duties { other.id == duty.id }
}

spec fn is_short_by_shift(last: Duty, next: Duty, minimum: Duration) -> Bool {
  now = gap(last.times, next.times)
  now < minimum.micros()
    and (is_someone_elses(last)
      or is_someone_elses(next)
      or not (0 <= gap(last.planned, next.planned) <= now))
}
