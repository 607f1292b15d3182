// Loading an amendment: one transaction moves the duties, and queues an email to each crew member
// who is left short of rest.
import error
import sql { Row }
import server/db { Tx }
import server/row
import ./access { Turn }
import ./deliveries
import ./diagram { Diagram, Duty, Overlap }
import ./notices
import ./outbox
import ./policy
import ./recompute { AlreadyAmended, Amendment, Shift, TimesNeeded }
import ./refusals
import ./reporting/on_loading
import ./reporting/short_rest { ShortRest }
import ./timetable { max_duties_in_diagram }

pub data Draft { title: Text, shifts: Map<Text, Shift>, supersedes: Int? }

spec fn is_as_loaded(amendment: Amendment, draft: Draft) -> Bool {
  amendment.shifts == draft.shifts
    and amendment.supersedes == draft.supersedes
    and any policy.current returned operator { amendment.minimum_rest == operator.minimum_rest }
}

// Returns the new amendment's id. If any diagram would be invalid, it fails and saves nothing.
pub fn load(edit tx: Tx, turn: Turn, planner_id: Str, draft: Draft) -> Int {
  // Each diagram that's recomputed is checked for short rests.
  claim if succeeds {
    after recompute_diagram(_, crew_id, _, _) returned diagram {
      warn(_, crew_id, diagram) returned _
    }
  }

  // Both go by what the planner loaded, and by the operator's minimum.
  claim before recompute_diagram(_, _, amendment, _) { is_as_loaded(amendment, draft) }
  claim before warn(_, _, _, amendment, _) { is_as_loaded(amendment, draft) }

  // Hand-overs are checked, and whoever is handed a duty has their diagram recomputed with it.
  claim before recompute.arrivals(listed, amendment) {
    is_as_loaded(amendment, draft)
      and timetable.duties_named returned listed
      and recompute.check_hand_overs(listed, amendment) returned _
  }

  claim if succeeds {
    any recompute.arrivals returned by_crew {
      every crew_id, duties in by_crew { recompute_diagram(_, crew_id, _, duties) returned _ }
    }
  }

  // What's saved is the recomputed duties.
  claim if succeeds {
    after recompute_diagram returned diagram { recompute.changed_duties(diagram) returned _ }
  }

  claim if succeeds { timetable.save_changed returned _ }
  claim before timetable.save_changed(_, _, saved, shifts) {
    shifts == draft.shifts and every recompute.changed_duties returned duties {
      every duty in duties { saved.has(duty) }
    }
  }

  amendment = save_amendment(edit tx, turn, planner_id, draft)
  var superseded = Superseded {}
  if draft.supersedes is some(id) { superseded = supersede(edit tx, turn, id, by: amendment.id) }

  apply(edit tx, turn, amendment, superseded) catch failure {
    fail match failure {
      AlreadyAmended(found) => refusals.already_amended(found)
      TimesNeeded(found) => refusals.times_needed(found.duty_id)
      Overlap(found) => refusals.overlap(found)
      error.Error(other) => other
    }
  }

  amendment.id
}

fn save_amendment(edit tx: Tx, turn: Turn, planner_id: Str, draft: Draft) -> Amendment {
  minimum_rest = policy.current().minimum_rest
  id = row.required(tx.execute_one<Int>("""
    insert into {turn.amendments()} (title, loaded_by, minimum_rest_minutes)
    values ({draft.title}, {planner_id}, {minimum_rest / 1m}) returning id
    """))

  Amendment { id, minimum_rest, shifts: draft.shifts, supersedes: draft.supersedes }
}

// What a superseded amendment leaves to be looked at again: the crew whose duties it shifted, and
// the rests in each crew member's notice.
data Superseded { shifted_crew: List<Text> = [], noticed: Map<Text, List<ShortRest>> = Map() }

data Succession is Row { id: Int, superseded_by: Int? }

// From here until the commit, the lock holds back the emails of the amendment that's superseded.
fn supersede(edit tx: Tx, turn: Turn, id: Int, by: Int) -> Superseded {
  claim if succeeds { deliveries.mark_superseded(_, id) returned _ }

  found = tx.find_for_update<Succession>(turn.amendments().where("id < {by}"), id)
    else fail refusals.invalid_field("supersedes", "isn't an amendment")
  if found.superseded_by is some(later) { fail refusals.already_superseded(id, by: later) }

  tx.save(turn.amendments(), found, Succession { id, superseded_by: by })
  deliveries.mark_superseded(edit tx, id)

  var superseded = Superseded { shifted_crew: timetable.crew_shifted_by(edit tx, id) }
  for notice in notices.of_amendment(edit tx, id) {
    superseded.noticed[notice.crew_id] = notice.rests.value
  }

  superseded
}

// Recomputes and saves each diagram that the amendment touches, and warns those who are left short.
fn apply(edit tx: Tx, turn: Turn, amendment: Amendment, superseded: Superseded) {
  listed = timetable.duties_named(edit tx, amendment.shifts.keys())
  recompute.check_hand_overs(listed, amendment)
  arrivals = recompute.arrivals(listed, amendment)
  touched = touched_crew(superseded, listed, arrivals)

  var changed = List<Duty>()
  for crew_id in touched {
    invariant every recompute.changed_duties returned duties {
      every duty in duties { changed.has(duty) }
    }

    invariant every receiver, duties in arrivals {
      _rest.has(receiver) or recompute_diagram(_, receiver, _, duties) returned _
    }

    after = recompute_diagram(edit tx, crew_id, amendment, arrivals.get(crew_id) else [])
    changed.append(recompute.changed_duties(after))
    warn(edit tx, crew_id, after, amendment, superseded.noticed.get(crew_id) else [])
  }

  timetable.save_changed(edit tx, turn, changed, amendment.shifts)
}

// If several diagrams would be invalid, the planner hears of the first in this order.
fn touched_crew(
  superseded: Superseded,
  listed: [Duty],
  arrivals: Map<Text, List<Duty>>,
) -> Set<Text> {
  var touched = Set.of(superseded.shifted_crew)
  touched.extend(superseded.noticed.keys())
  touched.extend(listed.map(duty => copy duty.planned_crew_id))
  touched.extend(arrivals.keys())
  touched
}

fn recompute_diagram(edit tx: Tx, crew_id: Str, amendment: Amendment, arriving: [Duty]) -> Diagram {
  claim if succeeds { recompute.amend returned result }
  claim if succeeds { result.duties.size + result.away.size <= 2_000 }
  claim before refusals.diagram_full_on_loading(_, _) {
    any recompute.amend returned diagram { diagram.duties.size + diagram.away.size > 2_000 }
  }

  claim before recompute.amend(stored, given, handed) {
    given == amendment and handed == arriving and timetable.diagram_of(_, crew_id) returned stored
  }

  before = timetable.diagram_of(edit tx, crew_id)
  after = recompute.amend(before, amendment, arriving)
  if after.size() > max_duties_in_diagram {
    fail refusals.diagram_full_on_loading(crew_id, max_duties_in_diagram)
  }

  after
}

fn warn(edit tx: Tx, crew_id: Str, diagram: Diagram, amendment: Amendment, noticed: [ShortRest]) {
  // Any short rests go into one notice, whose email is queued in the same transaction.
  claim if succeeds {
    on_loading.short_rests(diagram, amendment, noticed) returned _
  }

  claim if succeeds {
    after on_loading.short_rests returned rests {
      rests.is_empty() or notices.add(_, amendment.id, crew_id, rests) returned _
    }
  }

  claim after notices.add returned id { outbox.queue(notice_id: id) called }

  rests = on_loading.short_rests(diagram, amendment, noticed)
  if rests.is_empty() { return }
  notice_id = notices.add(edit tx, amendment.id, crew_id, rests)
  outbox.queue(edit tx, amendment.id, notice_id)
}
