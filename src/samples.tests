// Diagrams and amendments for the tests that need no server.
import ./diagram { Diagram, Duty, Times }
import ./recompute { Amendment, Shift }

pub fn hours(on: Int, off: Int) -> Times {
  Times { sign_on: Moment.epoch() + 1h * on, sign_off: Moment.epoch() + 1h * off }
}

// Duties a and b, with this many hours of rest between them.
pub fn plan(rest_hours: Int) -> Diagram {
  Diagram.of("ann", [
    Duty.as_planned("a", "ann", hours(12, 20)),
    Duty.as_planned("b", "ann", hours(20 + rest_hours, 50)),
  ])
}

pub fn shifting(id: Int, shifts: [(Text, Times)], supersedes: Int? = none) -> Amendment {
  moves = Map.of(shifts, ((duty, times)) => (copy duty, Shift.move(times)))
  Amendment { id, minimum_rest: 12h, shifts: moves, supersedes }
}
