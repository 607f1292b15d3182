// A duty's times, as they're written in requests and replies.
import json { Json }
import ./diagram { Times }
import ./policy
import ./refusals
import ./wall_clock

pub data WrittenTimes is Json { sign_on: Text, sign_off: Text }

pub fn write(times: Times) -> WrittenTimes {
  local = policy.current().local
  WrittenTimes {
    sign_on: wall_clock.write(local, times.sign_on),
    sign_off: wall_clock.write(local, times.sign_off),
  }
}

// Fails with 400. `path` says where in the request the times are, as in "duties[2]".
pub fn read(path: Str, on: Str, off: Str) -> Times {
  sign_on = read_time("{path}.sign_on", on)
  sign_off = read_time("{path}.sign_off", off)
  if sign_off <= sign_on {
    fail refusals.invalid_field("{path}.sign_off", "must be after sign_on")
  }

  Times { sign_on, sign_off }
}

fn read_time(field: Str, text: Str) -> Moment {
  wall_clock.read(policy.current().local, text) catch bad {
    fail refusals.invalid_field(field, "{bad.reason}")
  }
}
