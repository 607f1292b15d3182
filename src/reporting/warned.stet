// What a notice already says of each duty.
import ../diagram { Duty, Times }
import ./short_rest { Change, ShortRest }
import ./terms { gave_old_times, names }

// A notice's rests, arranged for looking up a duty: those with a short rest after them, those with
// one before them, and the old times that the notice gave each.
pub data Warned {
  after: Set<Text> = Set(),
  before: Set<Text> = Set(),
  old_times: Map<Text, Times?> = Map(),
}

pub fn Warned.of(noticed: [ShortRest]) -> Warned {
  claim every id: Text {
    result.after.has(id) == any found in noticed { found.last.duty_id == id }
  }

  claim every id: Text {
    result.before.has(id) == any found in noticed { found.next.duty_id == id }
  }

  claim every id: Text { result.old_times.has(id) == names(noticed, id) }
  claim every id, times in result.old_times { gave_old_times(noticed, id, times) }
  claim every id: Text {
    (result.old_times.get(id) is some(none)) == gave_old_times(noticed, id, none)
  }

  var warned = Warned {}
  for found in noticed {
    _ = warned.after.add(found.last.duty_id)
    _ = warned.before.add(found.next.duty_id)
    warned.note_old_times(found.last)
    warned.note_old_times(found.next)
  }

  warned
}

// A duty is shown as new if any of its rests shows it so.
fn Warned.note_old_times(edit self, change: Change) {
  if not @shows_as_new(change.duty_id) { @old_times[change.duty_id] = change.old_times }
}

pub fn Warned.shows_as_new(self, duty_id: Text) -> Bool { @old_times.get(duty_id) is some(none) }

// Either end of a reported rest will do, since a duty may have been added in the middle of it.
pub fn Warned.covers(self, last: Duty, next: Duty) -> Bool {
  @after.has(last.id) or @before.has(next.id)
}
