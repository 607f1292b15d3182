// The operator's clocks and minimum rest, which main gives to the handlers.
import settings
import tzdata
import zone { Zone }

pub data Policy { local: Zone, minimum_rest: Duration }

pub fn from_settings() -> Policy {
  local = settings.parsed("TIME_ZONE", tzdata.load, "a time zone such as Europe/London")
  minimum_rest = settings.duration("MINIMUM_REST") else 12h
  if minimum_rest < 1m or minimum_rest != minimum_rest.round_down(1m) {
    fail settings.invalid("MINIMUM_REST", "has to be one or more whole minutes, such as 11h30m")
  }

  Policy {
    local: local else (tzdata.load("Europe/London") else panic("it's built in")),
    minimum_rest,
  }
}

pub fn current() -> Frozen<Policy> { settings.Given<Policy>.get() }
