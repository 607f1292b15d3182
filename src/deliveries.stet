// Takes a stored notice through the steps in delivery.stet. Whoever does so holds its amendment's
// lock.
import error
import server/db { Tx }
import server/row
import ./access
import ./delivery { Delivery, Outcome }
import ./notices
import ./reporting/on_gaining
import ./reporting/short_rest { ShortRest }

fn lock_delivery(edit tx: Tx, id: Int) -> Delivery {
  row.required(tx.find_for_update<Delivery>(access.writable_notices(), id))
}

// Only its own methods can make one Delivery from another, so a status always follows their rules.
fn save_delivery(edit tx: Tx, before: Delivery, after: Delivery) {
  tx.save(access.writable_notices(), before, after)
}

// Shows planners at once what each job would find at its next try.
pub fn mark_superseded(edit tx: Tx, amendment_id: Int) {
  for before in tx.all<Delivery>(
    "select id, status, try_id from {access.notices()} where amendment_id = {amendment_id}"
  ) {
    var after = copy before
    after.supersede()
    save_delivery(edit tx, before, after)
  }
}

// Gives `step` the delivery, and whether its amendment is current. The amendment is locked first,
// so this waits for a load that's superseding it, and then sees what that did.
fn change_delivery<T>(edit tx: Tx, id: Int, step: fn(edit Delivery, Bool) -> T) -> T {
  amendment_id =
    error.found(tx.one<Int>("select amendment_id from {access.notices()} where id = {id}"))
  is_current = access.lock_amendment(edit tx, amendment_id)
  before = lock_delivery(edit tx, id)
  var after = copy before
  answer = step(edit after, is_current)
  save_delivery(edit tx, before, after)
  answer
}

// A step is told what the lock has just shown.
spec fn was_found(is_current: Bool) -> Bool {
  last access.lock_amendment returned found and found == is_current
}

// Call this between tries. Returns whether there's still an email to send.
pub fn review(edit tx: Tx, id: Int) -> Bool {
  claim before Delivery.review(_, is_current) { was_found(is_current) }
  claim if succeeds { Delivery.review returned result }

  change_delivery(edit tx, id, (state, is_current) => state.review(is_current))
}

pub fn dismiss(edit tx: Tx, id: Int) {
  claim before Delivery.dismiss(_, is_current) { was_found(is_current) }
  claim if succeeds {
    any save_delivery(_, _, after) returned _ { after.status is not :queued }
  }

  change_delivery(edit tx, id, (state, is_current) => state.dismiss(is_current))
}

// Call this in the turn that removes a crew member. It ends their queued emails, so that coming
// back doesn't revive them. It also locks those that could be queued again, so any last check of
// theirs either commits before the removal does, or sees it.
pub fn dismiss_all_to(edit tx: Tx, crew_id: Str) {
  for id in tx.all<Int>("""
    select id from {access.notices()}
    where crew_id = {crew_id} and status in ('queued', 'sending', 'failed') order by amendment_id
    """) {
    dismiss(edit tx, id)
  }
}

// Ends the last check. Returns whether this try may complete the email.
pub fn clear(edit tx: Tx, id: Int, try_id: Str) -> Bool {
  claim before Delivery.clear(_, cleared_id, is_current) {
    cleared_id == try_id and was_found(is_current)
  }

  claim if succeeds { Delivery.clear returned result }
  claim if succeeds and result {
    last access.lock_amendment returned true and any save_delivery(_, before, after) returned _ {
      before.status is :queued and after.status is :sending
    }
  }

  change_delivery(edit tx, id, (state, is_current) => state.clear(try_id, is_current))
}

// Returns whether the notice needs another try.
pub fn end_try(edit tx: Tx, id: Int, try_id: Str, outcome: Outcome) -> Bool {
  claim before Delivery.end_try(_, ended_id, given, is_current) {
    ended_id == try_id and given == outcome and was_found(is_current)
  }

  claim if succeeds { Delivery.end_try returned result }
  claim before save_delivery(_, before, after) {
    if after.status is :sent { before.status is :sent or outcome is :accepted }
  }

  claim if succeeds {
    any save_delivery(_, _, after) returned _ { result == (after.status is :queued) }
  }

  change_delivery(edit tx, id, (state, is_current) => state.end_try(try_id, outcome, is_current))
}

// Returns whether the notice has been queued again, and so needs a job. If its reader has been
// removed, it's then dismissed at once, since they may be back before the job runs.
pub fn retry(edit tx: Tx, id: Int) -> Bool {
  claim before Delivery.retry(_, is_current) { was_found(is_current) }
  claim if succeeds { Delivery.retry returned result }

  is_retried = change_delivery(edit tx, id, (state, is_current) => state.retry(is_current))
  if is_retried and notices.find(edit tx, id).email is none { dismiss(edit tx, id) }
  is_retried
}

// `needs_job` is true if the notice has been queued again.
pub data Gained { has_rests: Bool, needs_job: Bool }

// Gives these rests to a notice whose email is queued, or can be queued again.
pub fn gain(edit tx: Tx, id: Int, found: [ShortRest]) -> Gained {
  // Reviving comes first, and its lock holds back the email's last check until the commit.
  claim before notices.find(_, _) {
    revive(_, id) returned _ and access.lock_amendment returned _
  }

  claim if succeeds { revive(_, id) returned result.needs_job }
  claim if succeeds {
    any notices.find(_, given) returned notice {
      given == id
        and result.has_rests == (notice.status is :queued)
        and if result.has_rests {
          any on_gaining.with_gained(kept, gained) returned rests {
            kept == notice.rests.value
              and gained == found
              and notices.save_rests(_, id, rests) returned _
          }
        } else {
          notices.save_rests never called
        }
    }
  }

  needs_job = revive(edit tx, id)
  notice = notices.find(edit tx, id)
  is_queued = notice.status is :queued
  if is_queued {
    notices.save_rests(edit tx, id, on_gaining.with_gained(notice.rests.value, found))
  }

  Gained { has_rests: is_queued, needs_job }
}

fn revive(edit tx: Tx, id: Int) -> Bool {
  claim before Delivery.revive(_, is_current) { was_found(is_current) }
  claim if succeeds { Delivery.revive returned result }
  claim if succeeds and result {
    any save_delivery(_, _, after) returned _ { after.status is :queued }
  }

  change_delivery(edit tx, id, (state, is_current) => state.revive(is_current))
}
