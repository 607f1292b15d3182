// What a notice's email has to say now, and whether that still holds at the last moment.
import sql { Row }
import server/db { Tx }
import server/row
import ./access
import ./deliveries
import ./delivery { Delivery }
import ./letter { Letter }
import ./notices
import ./reporting/in_email
import ./reporting/short_rest { ShortRest }
import ./timetable

pub data Addressed { email: Text, letter: Letter }

// Returns none if the email is no longer to be sent. One that was still wanted is then dismissed.
pub fn compose_or_dismiss(edit tx: Tx, id: Int) -> Addressed? {
  // The diagram is read after any wait for the lock, and the email has what's still short in it.
  claim before timetable.diagram_of(_, _) { last access.lock_amendment returned true }
  claim if succeeds and result is some(to) {
    last timetable.diagram_of returned diagram
      and in_email.still_short(diagram, to.letter.minimum_rest, _) returned to.letter.rests
      and not to.letter.rests.is_empty()
  }

  // So is the address, and someone who has none is sent nothing.
  claim before notices.find(_, _) { last access.lock_amendment returned true }
  claim if succeeds and result is some(to) {
    any notices.find(_, given) returned found { given == id and found.email == some(to.email) }
  }

  // An email that's still wanted is dropped only for having no reader, or no rest to list.
  claim before deliveries.dismiss(_, _) {
    (last notices.find returned found and found.email is none)
      or (last in_email.still_short returned rests and rests.is_empty())
  }

  claim if succeeds and result is none {
    Delivery.review returned false or deliveries.dismiss(_, id) returned _
  }

  if not deliveries.review(edit tx, id) { return none }
  composed = compose(edit tx, id)
  if composed is none { deliveries.dismiss(edit tx, id) }
  composed
}

data Heading is Row { id: Int, title: Text, minimum_rest_minutes: Int }

// Returns none if the notice's reader has been removed, or none of its rests is still short.
fn compose(edit tx: Tx, id: Int) -> Addressed? {
  notice = notices.find(edit tx, id)
  email = try notice.email
  heading = row.required(tx.find<Heading>(access.amendments(), notice.amendment_id))
  minimum_rest = 1m * heading.minimum_rest_minutes

  // One statement reads the whole diagram, so this needn't wait for the timetable's turn.
  diagram = timetable.diagram_of(edit tx, notice.crew_id)
  rests = in_email.still_short(diagram, minimum_rest, notice.rests.value)
  if rests.is_empty() { return none }

  Addressed {
    email,
    letter: Letter {
      name: notice.name,
      amendment_id: notice.amendment_id,
      title: heading.title,
      read_at: Clock.now(),
      minimum_rest,
      rests,
    },
  }
}

// The check at the last moment. Returns whether this try may complete an email that lists the rests
// in `written`, once the transaction has committed.
pub fn last_check(edit tx: Tx, id: Int, try_id: Str, written: [ShortRest]) -> Bool {
  claim if succeeds { compose_or_dismiss(_, id) returned _ }
  claim if succeeds {
    any compose_or_dismiss returned found {
      if found is some(present) and present.letter.rests == written {
        deliveries.clear(_, id, try_id) returned result
      } else {
        not result and deliveries.clear never called
      }
    }
  }

  present = compose_or_dismiss(edit tx, id) else return false
  present.letter.rests == written and deliveries.clear(edit tx, id, try_id)
}
