// A notice is what one amendment has to tell one crew member, and how far its email has got.
import error
import json
import sql { Row }
import server/db { Tx }
import server/row
import ./access
import ./delivery { Delivery, Outcome, Status }
import ./letter { Letter }
import ./reporting/in_email
import ./reporting/on_gaining
import ./reporting/short_rest { ShortRest }
import ./timetable

// The name and the address are the crew member's as they are now. One who has been removed has no
// address.
pub data Notice is Row {
  id: Int,
  amendment_id: Int,
  crew_id: Text,
  name: Text,
  email: Text?,
  status: Status,
  rests: json.AsText<List<ShortRest>>,
}

fn with_crew() -> sql.Rows<Notice> {
  """
    select notice.id, amendment_id, crew_id, name, email, status, rests
    from {access.notices()} join {access.crew_on_record()} on crew.id = crew_id
    """
}

fn find(edit tx: Tx, id: Int) -> Notice { row.required(tx.find<Notice>(with_crew(), id)) }

pub fn of_amendment(edit tx: Tx, id: Int) -> List<Notice> {
  tx.all<Notice>("select * from {with_crew()} where amendment_id = {id} order by crew_id")
}

pub fn id_of(edit tx: Tx, amendment_id: Int, crew_id: Str) -> Int? {
  tx.one<Int>(
    "select id from {access.notices()} where amendment_id = {amendment_id} and crew_id = {crew_id}"
  )
}

// Returns the notice's id.
pub fn add(edit tx: Tx, amendment_id: Int, crew_id: Str, take rests: List<ShortRest>) -> Int {
  row.required(tx.execute_one<Int>("""
    insert into {access.writable_notices()} (amendment_id, crew_id, rests)
    values ({amendment_id}, {crew_id}, {json.AsText(rests)}) returning id
    """))
}

// ## The steps of a delivery
// Whoever changes one holds its amendment's lock.

fn lock_delivery(edit tx: Tx, id: Int) -> Delivery {
  row.required(tx.find_for_update<Delivery>(access.writable_notices(), id))
}

// Only its own methods can make one Delivery from another, so a status always follows their rules.
fn save_delivery(edit tx: Tx, before: Delivery, after: Delivery) {
  tx.save(access.writable_notices(), before, after)
}

// Shows planners at once what each job would find at its next try.
pub fn mark_superseded(edit tx: Tx, amendment_id: Int) {
  for before in tx.all<Delivery>(
    "select id, status, try_id from {access.notices()} where amendment_id = {amendment_id}"
  ) {
    var after = copy before
    after.supersede()
    save_delivery(edit tx, before, after)
  }
}

// Gives `step` the delivery, and whether its amendment is current. The amendment is locked first,
// so this waits for a load that's superseding it, and then sees what that did.
fn change_delivery<T>(edit tx: Tx, id: Int, step: fn(edit Delivery, Bool) -> T) -> T {
  amendment_id =
    error.found(tx.one<Int>("select amendment_id from {access.notices()} where id = {id}"))
  is_current = access.lock_amendment(edit tx, amendment_id)
  before = lock_delivery(edit tx, id)
  var after = copy before
  answer = step(edit after, is_current)
  save_delivery(edit tx, before, after)
  answer
}

// A step is told what the lock has just shown.
spec fn was_found(is_current: Bool) -> Bool {
  last access.lock_amendment returned found and found == is_current
}

pub data Addressed { email: Text, letter: Letter }

data Heading is Row { id: Int, title: Text, minimum_rest_minutes: Int }

// Returns what the email has to say now, or none if it's no longer to be sent.
pub fn review(edit tx: Tx, id: Int) -> Addressed? {
  claim before Delivery.review(_, is_current) { was_found(is_current) }

  // The diagram is read after any wait for the lock, and the email has what's still short in it.
  claim before timetable.diagram_of(_, _) { last access.lock_amendment returned true }
  claim if succeeds and result is some(to) {
    last timetable.diagram_of returned diagram
      and in_email.still_short(diagram, to.letter.minimum_rest, _) returned to.letter.rests
      and not to.letter.rests.is_empty()
  }

  // So is the address, and someone who has none is sent nothing.
  claim before find(_, _) { last access.lock_amendment returned true }
  claim if succeeds and result is some(to) {
    any find(_, given) returned found { given == id and found.email == some(to.email) }
  }

  // An email that's still wanted is dropped only for having no reader, or no rest to list.
  claim before dismiss(_, _) {
    (last find returned found and found.email is none)
      or (last in_email.still_short returned rests and rests.is_empty())
  }

  claim if succeeds and result is none {
    Delivery.review returned false or dismiss(_, id) returned _
  }

  if not change_delivery(edit tx, id, (state, is_current) => state.review(is_current)) {
    return none
  }

  notice = find(edit tx, id)
  email = notice.email else {
    dismiss(edit tx, id)
    return none
  }

  heading = row.required(tx.find<Heading>(access.amendments(), notice.amendment_id))
  minimum_rest = 1m * heading.minimum_rest_minutes

  // One statement reads the whole diagram, so this needn't wait for the timetable's turn.
  diagram = timetable.diagram_of(edit tx, notice.crew_id)
  rests = in_email.still_short(diagram, minimum_rest, notice.rests.value)
  if rests.is_empty() {
    dismiss(edit tx, id)
    return none
  }

  Addressed {
    email,
    letter: Letter {
      name: notice.name,
      amendment_id: notice.amendment_id,
      title: heading.title,
      read_at: Clock.now(),
      minimum_rest,
      rests,
    },
  }
}

fn dismiss(edit tx: Tx, id: Int) {
  claim before Delivery.dismiss(_, is_current) { was_found(is_current) }
  claim if succeeds {
    any save_delivery(_, _, after) returned _ { after.status is not :queued }
  }

  change_delivery(edit tx, id, (state, is_current) => state.dismiss(is_current))
}

// Call this in the turn that removes a crew member. It ends their queued emails, so that coming
// back doesn't revive them. It also locks those that could be queued again, so any last check of
// theirs either commits before the removal does, or sees it.
pub fn dismiss_all_to(edit tx: Tx, crew_id: Str) {
  for id in tx.all<Int>("""
    select id from {access.notices()}
    where crew_id = {crew_id} and status in ('queued', 'sending', 'failed') order by amendment_id
    """) {
    dismiss(edit tx, id)
  }
}

// The check at the last moment. Returns whether this try may complete an email that lists the rests
// in `written`, once the transaction has committed.
pub fn last_check(edit tx: Tx, id: Int, try_id: Str, written: [ShortRest]) -> Bool {
  claim if succeeds { review(_, id) returned _ }
  claim if succeeds {
    any review returned found {
      if found is some(present) and present.letter.rests == written {
        clear(_, id, try_id) returned result
      } else {
        not result and clear never called
      }
    }
  }

  present = review(edit tx, id) else return false
  present.letter.rests == written and clear(edit tx, id, try_id)
}

fn clear(edit tx: Tx, id: Int, try_id: Str) -> Bool {
  claim before Delivery.clear(_, cleared_id, is_current) {
    cleared_id == try_id and was_found(is_current)
  }

  claim if succeeds { Delivery.clear returned result }
  claim if succeeds and result {
    last access.lock_amendment returned true and any save_delivery(_, before, after) returned _ {
      before.status is :queued and after.status is :sending
    }
  }

  change_delivery(edit tx, id, (state, is_current) => state.clear(try_id, is_current))
}

// Returns whether the notice needs another try.
pub fn end_try(edit tx: Tx, id: Int, try_id: Str, outcome: Outcome) -> Bool {
  claim before Delivery.end_try(_, ended_id, given, is_current) {
    ended_id == try_id and given == outcome and was_found(is_current)
  }

  claim if succeeds { Delivery.end_try returned result }
  claim before save_delivery(_, before, after) {
    if after.status is :sent { before.status is :sent or outcome is :accepted }
  }

  claim if succeeds {
    any save_delivery(_, _, after) returned _ { result == (after.status is :queued) }
  }

  change_delivery(edit tx, id, (state, is_current) => state.end_try(try_id, outcome, is_current))
}

// Returns whether the notice has been queued again, and so needs a job. If its reader has been
// removed, it's then dismissed at once, since they may be back before the job runs.
pub fn retry(edit tx: Tx, id: Int) -> Bool {
  claim before Delivery.retry(_, is_current) { was_found(is_current) }
  claim if succeeds { Delivery.retry returned result }

  is_retried = change_delivery(edit tx, id, (state, is_current) => state.retry(is_current))
  if is_retried and find(edit tx, id).email is none { dismiss(edit tx, id) }
  is_retried
}

// `needs_job` is true if the notice has been queued again.
pub data Gained { has_rests: Bool, needs_job: Bool }

// Gives these rests to a notice whose email is queued, or can be queued again.
pub fn gain(edit tx: Tx, id: Int, found: [ShortRest]) -> Gained {
  // Reviving comes first, and its lock holds back the email's last check until the commit.
  claim before find(_, _) {
    revive(_, id) returned _ and access.lock_amendment returned _
  }

  claim if succeeds { revive(_, id) returned result.needs_job }
  claim if succeeds {
    any find(_, given) returned notice {
      given == id
        and result.has_rests == (notice.status is :queued)
        and if result.has_rests {
          any on_gaining.with_gained(kept, gained) returned rests {
            kept == notice.rests.value and gained == found and save_rests(_, id, rests) returned _
          }
        } else {
          save_rests never called
        }
    }
  }

  needs_job = revive(edit tx, id)
  notice = find(edit tx, id)
  is_queued = notice.status is :queued
  if is_queued {
    save_rests(edit tx, id, on_gaining.with_gained(notice.rests.value, found))
  }

  Gained { has_rests: is_queued, needs_job }
}

fn revive(edit tx: Tx, id: Int) -> Bool {
  claim before Delivery.revive(_, is_current) { was_found(is_current) }
  claim if succeeds { Delivery.revive returned result }
  claim if succeeds and result {
    any save_delivery(_, _, after) returned _ { after.status is :queued }
  }

  change_delivery(edit tx, id, (state, is_current) => state.revive(is_current))
}

fn save_rests(edit tx: Tx, id: Int, take rests: List<ShortRest>) {
  tx.must_change(
    "update {access.writable_notices()} set rests = {json.AsText(rests)} where id = {id}"
  )
}
