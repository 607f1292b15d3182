// When a notice's email may be sent. Each try at sending it has a random id.
import json { Json }
import sql { Row }

// - `sending`: a try has been cleared to complete the email, and hasn't reported back.
// - `not_needed`: its reader was removed, or a try found that none of its rests was still short.
// - `failed`: the relay certainly didn't take it, and no more tries are due.
// - `unconfirmed`: the relay may have taken it, so it's never tried again.
pub type Status = queued | sending | sent | superseded | not_needed | failed | unconfirmed
pub Status is Json
pub Status is Row

// How a try ended. After `deferred` or `refused`, the relay certainly doesn't have the email.
pub type Outcome = accepted | deferred | refused | unknown

// `try_id` is the last try that was cleared.
pub type Delivery { pub readonly id: Int, pub readonly status: Status, try_id: Text? }
  // An email that has gone, may have gone or has been superseded stays that way.
  claim every method {
    if old @status is :sent | :unconfirmed | :superseded { identical(self, old self) }
  }

  // One that isn't needed can only be queued again, which each method but `revive` rules out.
  claim every method {
    if old @status is :not_needed { identical(self, old self) or @status is :queued }
  }

pub Delivery is Row

// Call this when the amendment is superseded. A try that has been cleared can't be stopped.
pub fn Delivery.supersede(edit self) {
  claim @status == if old @status is :queued { Status.superseded } else { old @status }

  if @status is :queued { @status = :superseded }
}

// Call this when none of the notice's rests is still short, or its reader has been removed.
pub fn Delivery.dismiss(edit self, is_current: Bool) {
  claim if old @status is :queued {
    if is_current { @status is :not_needed } else { @status is :superseded }
  } else {
    identical(self, old self)
  }

  if not is_current { @supersede() }
  if @status is :queued { @status = :not_needed }
}

// Call this between tries. Returns whether there's still an email to send.
pub fn Delivery.review(edit self, is_current: Bool) -> Bool {
  claim result == (old @status == :queued and is_current)
  claim match old @status {
    :queued => if is_current { @status is :queued } else { @status is :superseded }
    :sending => @status is :unconfirmed
    :sent | :superseded | :not_needed | :failed | :unconfirmed => @status == old @status
  }

  // An earlier try was cut short after it had been cleared.
  if @status is :sending { @status = :unconfirmed }
  if not is_current { @supersede() }
  @status is :queued
}

// The check at the last moment. Returns whether this try may complete the email.
pub fn Delivery.clear(edit self, try_id: Str, is_current: Bool) -> Bool {
  claim result == (old @status == :queued and is_current)
  claim if result {
    @is_cleared_for(try_id)
  } else if old @status is :queued {
    @status is :superseded
  } else {
    identical(self, old self)
  }

  if not is_current { @supersede() }
  if @status is not :queued { return false }
  @status = :sending
  @try_id = copy try_id
  true
}

spec fn Delivery.is_cleared_for(self, try_id: Str) -> Bool {
  @status is :sending and @try_id == try_id
}

// Returns whether the email needs another try.
pub fn Delivery.end_try(edit self, try_id: Str, outcome: Outcome, is_current: Bool) -> Bool {
  spec was_cleared = (old self).is_cleared_for(try_id)
  spec was_waiting = was_cleared or old @status is :queued

  claim result == (@status is :queued)
  claim (@status is :sent) == (old @status is :sent or (was_cleared and outcome is :accepted))
  claim (@status is :failed) == (old @status is :failed or (was_waiting and outcome is :refused))
  claim if was_waiting and outcome is :deferred {
    if is_current { @status is :queued } else { @status is :superseded }
  }

  // An email that may have gone is shown to planners, and a superseded one is never queued again.
  claim if old @status is :sending and (outcome is :unknown or not was_cleared) {
    @status is :unconfirmed
  }

  claim if result { is_current and was_waiting }

  if @status is :sending and @try_id == try_id {
    @status = match outcome {
      :accepted => :sent
      :deferred => :queued
      :refused => :failed
      :unknown => :unconfirmed
    }
  } else if @status is :queued and outcome is :refused {
    @status = :failed
  }

  @review(is_current)
}

// Returns whether it has been queued again.
pub fn Delivery.retry(edit self, is_current: Bool) -> Bool {
  claim result == (old @status == :failed and is_current)
  claim if result { @status is :queued } else { identical(self, old self) }

  if @status is not :failed or not is_current { return false }
  @status = :queued
  true
}

// Call this when the notice has another rest to tell of. Returns whether it has been queued again.
pub fn Delivery.revive(edit self, is_current: Bool) -> Bool {
  claim result == (old @status is :not_needed | :failed and is_current)
  claim if result { @status is :queued } else { identical(self, old self) }

  if @status is not :not_needed | :failed or not is_current { return false }
  @status = :queued
  true
}

// ## A whole delivery
// Tries may overlap, report late or never report, so the steps can come in any order.

// Each Bool is whether the amendment was found to be current.
type Step =
  | review(Bool)
  | clear(Text, Bool)
  | end_try(Text, Outcome, Bool)
  | retry(Bool)
  | revive(Bool)
  | dismiss(Bool)
  | supersede

// - `copies`: the tries whose email may have arrived.
// - `is_accepted`: one of those was accepted by the relay.
data History { status: Status, copies: List<Text>, is_accepted: Bool }

// Only the proof and its test call this.
fn replay(steps: [Step]) -> History {
  claim result.copies.size <= 1
  claim if result.status is :sent { result.is_accepted }

  // A planner who sees one of these knows that the crew member hasn't had the email.
  claim if result.status is :queued | :superseded | :not_needed | :failed {
    result.copies.is_empty()
  }

  var delivery = Delivery { id: 1, status: :queued, try_id: none }, copies = List<Text>()
  var is_accepted = false
  for step in steps {
    invariant if delivery.status is :sending {
      copies.size == 1 and delivery.try_id == copies[0]
    } else if delivery.status is :sent | :unconfirmed {
      copies.size <= 1
    } else {
      copies.is_empty()
    }

    match step {
      :review(is_current) => _ = delivery.review(is_current)
      :clear(try_id, is_current) => if delivery.clear(try_id, is_current) { copies.push(try_id) }
      :end_try(try_id, outcome, is_current) => {
        _ = delivery.end_try(try_id, outcome, is_current)
        if outcome is :accepted and copies.has(try_id) { is_accepted = true }
        if outcome is :deferred | :refused { copies.retain(cleared => cleared != try_id) }
      }
      :retry(is_current) => _ = delivery.retry(is_current)
      :revive(is_current) => _ = delivery.revive(is_current)
      :dismiss(is_current) => delivery.dismiss(is_current)
      :supersede => delivery.supersede()
    }
  }

  History { status: delivery.status, copies, is_accepted }
}
