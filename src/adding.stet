// Adding duties: one transaction saves them, and finds the rests beside them that a current
// amendment leaves short.
import server/db { Tx }
import ./access { Turn }
import ./deliveries
import ./diagram { Duty }
import ./notices
import ./outbox
import ./reporting/on_adding
import ./reporting/short_rest { ShortRest }
import ./timetable

// `notice_id` is none if the crew member may have had the amendment's email, and so isn't emailed
// about this rest.
pub data Reported { length: Duration, amendment_id: Int, notice_id: Int? }

// Returns the short rests in time order.
pub fn add(edit tx: Tx, turn: Turn, crew_id: Str, duties: [Duty]) -> List<Reported> {
  // The planner is shown every rest that's found in the diagram with these duties.
  claim if succeeds {
    any timetable.add_duties returned diagram {
      on_adding.beside_added(diagram, duties, _) returned _
    }
  }

  claim if succeeds {
    any on_adding.beside_added returned rests {
      result.size == rests.size and every at in 0..rests.size {
        result[at].length == rests[at].rest.length()
          and result[at].amendment_id == rests[at].amendment_id
      }
    }
  }

  after = timetable.add_duties(edit tx, turn, crew_id, duties)
  found = on_adding.beside_added(after, duties, timetable.minimum_rests(edit tx, after))

  var notice_ids = Map<Int, Int?>()
  for amendment_id, group in found.group_by(blamed => blamed.amendment_id) {
    notice_ids[amendment_id] =
      warn(edit tx, amendment_id, crew_id, group.map(blamed => copy blamed.rest))
  }

  found.map(blamed => Reported {
    length: blamed.rest.length(),
    amendment_id: blamed.amendment_id,
    notice_id: notice_ids[blamed.amendment_id],
  })
}

// Returns the id of the queued notice that has these rests. Nobody else can add one meanwhile,
// since that takes the turn too.
fn warn(edit tx: Tx, amendment_id: Int, crew_id: Str, rests: [ShortRest]) -> Int? {
  claim before notices.add(_, _, _, _) { notices.id_of(_, amendment_id, crew_id) returned none }
  claim if succeeds {
    any notices.id_of(_, _, _) returned existing {
      if existing is some(id) {
        any deliveries.gain(_, given, found) returned gained {
          given == id
            and found == rests
            and result == if gained.has_rests { some(id) } else { none }
        }
      } else {
        result is some(id)
          and notices.add(_, amendment_id, crew_id, rests) returned id
          and outbox.queue(notice_id: id) called
      }
    }
  }

  claim before deliveries.gain(_, id, _) {
    notices.id_of(_, amendment_id, crew_id) returned some(id)
  }

  // A notice that's queued again gets a job. A failure rolls back both.
  claim if succeeds {
    after deliveries.revive(_, id) returned true { outbox.queue(notice_id: id) called }
  }

  if notices.id_of(edit tx, amendment_id, crew_id) is some(id) {
    gained = deliveries.gain(edit tx, id, rests)
    if gained.needs_job { outbox.queue(edit tx, amendment_id, id) }
    return if gained.has_rests { id } else { none }
  }

  notice_id = notices.add(edit tx, amendment_id, crew_id, rests)
  outbox.queue(edit tx, amendment_id, notice_id)
  notice_id
}
