// An entry in an amendment's `shifts`, as it's written in requests and replies.
import json { Json }
import ./diagram { Times }
import ./duty_times { WrittenTimes }
import ./fields { Code }
import ./recompute { Shift }
import ./refusals { invalid_field }

pub data Entry is Json {
  duty: Code,
  crew: Code? = none,
  sign_on: Text? = none,
  sign_off: Text? = none,
  canceled: Bool? = none,
}

pub fn Entry.of(duty: Code, shift: Shift) -> Entry {
  match shift {
    :move(times) => Entry { duty }.with_times(times)
    :hand_over(crew, some(times)) => Entry { duty, crew }.with_times(times)
    :hand_over(crew, none) => Entry { duty, crew }
    :cancel => Entry { duty, canceled: true }
  }
}

fn Entry.with_times(self, times: Times) -> Entry {
  WrittenTimes { sign_on, sign_off } = duty_times.write(times)
  Entry { ..self, sign_on, sign_off }
}

// Fails with 400. `path` says where in the request the entry is, as in "shifts[2]".
pub fn Entry.read(self, path: Str, known_crew: Set<Text>) -> Shift {
  if @canceled is some(is_canceled) {
    if not is_canceled {
      fail invalid_field("{path}.canceled", "must be true, or be left out")
    }

    for (field, value) in [("crew", @crew), ("sign_on", @sign_on), ("sign_off", @sign_off)] {
      if value is not none {
        fail invalid_field("{path}.{field}", "can't be given with canceled")
      }
    }

    return :cancel
  }

  crew = @crew else return :move(@times(path))
  if not known_crew.has(crew) { fail invalid_field("{path}.crew", "isn't a crew member") }
  if @sign_on is none and @sign_off is none { return :hand_over(crew, none) }
  :hand_over(crew, @times(path))
}

fn Entry.times(self, path: Str) -> Times {
  sign_on = @sign_on else fail invalid_field("{path}.sign_on", "is needed")
  sign_off = @sign_off else fail invalid_field("{path}.sign_off", "is needed")
  duty_times.read(path, sign_on, sign_off)
}
