// When a notice's email may be sent. Each try at sending it has a random id.
import json { Json }
import sql { Row }

// - `sending`: a try has been cleared to complete the email, and hasn't reported back.
// - `failed`: the relay certainly didn't take it, and no more tries are due.
// - `unconfirmed`: the relay may have taken it, so it's never tried again.
pub type Status = queued | sending | sent | superseded | failed | unconfirmed
pub Status is Json
pub Status is Row

// How a try ended. After `deferred` or `refused`, the relay certainly doesn't have the email.
pub type Outcome = accepted | deferred | refused | unknown

// `try_id` is the last try that was cleared.
pub type Delivery { pub readonly id: Int, pub readonly status: Status, try_id: Text? }
pub Delivery is Row

// Call this between tries. Returns whether there's still an email to send.
pub fn Delivery.review(edit self, is_current: Bool) -> Bool {
  claim result == (old @status == :queued and is_current)

  // An earlier try was cut short after it had been cleared.
  if @status is :sending { @status = :unconfirmed }
  if @status is :queued and not is_current { @status = :superseded }
  @status is :queued
}

// The check at the last moment. Returns whether this try may complete the email.
pub fn Delivery.clear(edit self, try_id: Str, is_current: Bool) -> Bool {
  claim result == (old @status == :queued and is_current)

  if @status is not :queued { return false }
  if not is_current {
    @status = :superseded
    return false
  }

  @status = :sending
  @try_id = copy try_id
  true
}

pub fn Delivery.end_try(edit self, try_id: Str, outcome: Outcome) {
  if @status is :sending and @try_id == try_id {
    @status = match outcome {
      :accepted => :sent
      :deferred => :queued
      :refused => :failed
      :unknown => :unconfirmed
    }
  } else if @status is :queued and outcome is :refused {
    @status = :failed
  }
}

// Returns whether it has been queued again.
pub fn Delivery.retry(edit self) -> Bool {
  claim result == (old @status == :failed)

  if @status is not :failed { return false }
  @status = :queued
  true
}

// ## At most one email
// Tries may overlap, report late or never report, so the steps can come in any order.

type Step = review(Bool) | clear(Text, Bool) | end_try(Text, Outcome) | retry

// Returns the tries whose email may have arrived. Only the proof and its test call this.
fn possible_copies(steps: [Step]) -> List<Text> {
  claim result.size <= 1

  var delivery = Delivery { id: 1, status: :queued, try_id: none }, copies = List<Text>()
  for step in steps {
    invariant if delivery.status is :sending | :sent | :unconfirmed {
      copies.is_empty() or (copies.size == 1 and delivery.try_id == copies[0])
    } else {
      copies.is_empty()
    }

    match step {
      :review(is_current) => _ = delivery.review(is_current)
      :clear(try_id, is_current) => if delivery.clear(try_id, is_current) { copies.push(try_id) }
      :end_try(try_id, outcome) => {
        delivery.end_try(try_id, outcome)
        if outcome is :deferred | :refused { copies.retain(cleared => cleared != try_id) }
      }
      :retry => _ = delivery.retry()
    }
  }

  copies
}
