// What a crew member is warned of. This folder works out which rests those are, and with what
// times, and uses no database.
import json { Json }
import ../diagram { Duty, Times, rest }

// A duty that's new to the crew member has no old times.
pub data Change { duty_id: Text, old_times: Times?, new_times: Times }

pub fn Change.of(duty: Duty, old_times: Times?) -> Change {
  Change { duty_id: duty.id, old_times, new_times: duty.times }
}

// A rest below the minimum, between two duties.
pub data ShortRest { last: Change, next: Change }
pub ShortRest is Json { is_saved = true }

pub fn ShortRest.length(self) -> Duration { rest(@last.new_times, @next.new_times) }

// If it was negative, the duties have changed places, and the rest between them is a new one.
pub fn has_shrunk(was: Duration, now: Duration) -> Bool { was < 0s or now < was }

// For a duty that someone works.
pub fn is_handed_over(duty: Duty) -> Bool { not duty.is_worked_by(duty.planned_crew_id) }
