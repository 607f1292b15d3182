// Which old times a crew member is shown for a duty, where none means that it's shown as new. The
// claims about these are on the functions that call them.
import ../diagram { Duty, Times }
import ../recompute { Amendment }
import ./short_rest { Change, is_handed_over }
import ./warned { Warned }

// In a notice that a load makes. `warned` is from the superseded amendment's notice.
pub fn on_loading(duty: Duty, amendment: Amendment, warned: Warned) -> Times? {
  if is_new(duty, amendment) { return none }

  // A repeated warning still shows a duty as new, unless it moves.
  if duty.times == duty.previous and warned.shows_as_new(duty.id) { return none }
  var old_times = baseline(duty, amendment)

  // It may have been shifted back to its planned times.
  if old_times == duty.times { old_times = duty.previous }

  // The superseded amendment's email may have been stopped, and with it the news of a move.
  if old_times == duty.times and warned.old_times.get(duty.id) is some(given) { return given }
  old_times
}

// In a rest beside an added duty. One that's handed over wasn't in this crew member's plan.
pub fn from_plan(duty: Duty) -> Times? {
  if is_handed_over(duty) { none } else { duty.planned }
}

// When a notice gains such a rest, a duty that it has named keeps the old times that it gave.
pub fn on_gaining(found: Change, warned: Warned) -> Times? {
  if warned.old_times.get(found.duty_id) is some(given) { given } else { found.old_times }
}

// An email follows its notice, unless that would call the duty unchanged, since another amendment
// may have moved it or handed it over.
pub fn in_email(duty: Duty, warned: Warned) -> Times? {
  if warned.old_times.get(duty.id) is some(given) and given != duty.times { return given }
  from_plan(duty)
}

// ## What a load compares a duty with

pub fn is_new(duty: Duty, amendment: Amendment) -> Bool {
  duty.crew_id != duty.previous_crew_id
    or (duty.amendment_id == amendment.id and is_handed_over(duty))
}

// A duty that the amendment shifts is compared with its plan, since the crew member may never have
// heard of the amendment that this one supersedes.
pub fn baseline(duty: Duty, amendment: Amendment) -> Times {
  if duty.amendment_id == amendment.id { duty.planned } else { duty.previous }
}
