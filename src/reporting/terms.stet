// The terms that this folder's claims share. None calls the code that those claims check.
import ../diagram { Duty, Times }
import ./short_rest { ShortRest }

pub spec fn gap(last: Times, next: Times) -> Int { next.sign_on.micros() - last.sign_off.micros() }

pub spec fn is_about(found: ShortRest, last: Duty, next: Duty) -> Bool {
  found.last.duty_id == last.id
    and found.last.new_times == last.times
    and found.next.duty_id == next.id
    and found.next.new_times == next.times
}

pub spec fn is_before(first: ShortRest, second: ShortRest) -> Bool {
  first.next.new_times.sign_on < second.next.new_times.sign_on
}

pub spec fn is_someone_elses(duty: Duty) -> Bool { duty.crew_id != some(duty.planned_crew_id) }

pub spec fn are_own_planned_times(times: Times?, duty: Duty) -> Bool {
  if is_someone_elses(duty) { times is none } else { times == duty.planned }
}

pub spec fn was_reported(noticed: [ShortRest], last_id: Text, next_id: Text) -> Bool {
  any found in noticed {
    found.last.duty_id == last_id or found.next.duty_id == next_id
  }
}

pub spec fn names(noticed: [ShortRest], duty_id: Text) -> Bool {
  any found in noticed {
    found.last.duty_id == duty_id or found.next.duty_id == duty_id
  }
}

pub spec fn gave_old_times(noticed: [ShortRest], duty_id: Text, times: Times?) -> Bool {
  any found in noticed {
    (found.last.duty_id == duty_id and found.last.old_times == times)
      or (found.next.duty_id == duty_id and found.next.old_times == times)
  }
}
