// Times as planners and crew read them, on the operator's clocks.
import zone { Zone }

pub table BadTime | reason: Literal {
  malformed       | "must be a time such as 2027-03-27T22:15, or 2027-03-27T22:15+01:00"
  skipped         | "doesn't exist, because the clocks go forward over it"
  ambiguous       | "happens twice, because the clocks go back, so it needs an offset such as +01:00"
}

// Reads a time to the minute. Without an offset it's on the zone's clocks, and is refused unless
// they show it exactly once, since a guess could hide an hour of lost rest.
pub fn read(local: Zone, text: Str) -> Moment {
  moment = parse(local, text)

  // Before railway time, a zone's offset had seconds, so a reply would show a different instant.
  if parse(local, write(local, moment)) != moment { fail BadTime.malformed }
  moment
}

fn parse(local: Zone, text: Str) -> Moment {
  // A date alone would be read as midnight.
  if not text.contains("T") { fail BadTime.malformed }
  parsed = zone.parse_iso8601(text) else fail BadTime.malformed
  if not (0 < parsed.local_time().date.year < 9999) { fail BadTime.malformed }
  moment = match parsed.moment_in(local) {
    :unique(only) => only
    :skipped(..) => fail BadTime.skipped
    :ambiguous(..) => fail BadTime.ambiguous
  }

  if moment != moment.round_down(1m) { fail BadTime.malformed }
  moment
}

// The form in replies, which `read` reads back.
pub fn write(local: Zone, moment: Moment) -> Text { local.format("%Y-%m-%dT%H:%M%:z", moment) }
