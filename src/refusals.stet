// Refusals that name the duties at fault. The names go to the planner, and not to the log.
import error
import json
import server/http
import ./diagram { Overlap }
import ./recompute { AlreadyAmended }

pub fn overlap(found: Overlap) -> error.Error {
  error.with_sentence(
    error.conflict(code: "overlap"),
    `duties {first} and {second} would overlap`,
    [("first", found.first), ("second", found.second)],
  )
}

pub fn duty_exists(id: Str) -> error.Error {
  error.with_sentence(error.conflict(code: "duty_exists"), `there's already a duty {id}`, [
    ("id", id),
  ])
}

pub fn diagram_full(crew_id: Str, most: Int) -> error.Error {
  error.with_sentence(
    error.conflict(code: "diagram_full"),
    `the diagram of {id} would hold more than {most} duties`,
    [("most", "{most}"), ("id", crew_id)],
  )
}

pub fn no_such_duty(id: Str) -> error.Error {
  error.with_sentence(error.bad_request(code: "no_such_duty"), `there's no duty {id}`, [("id", id)])
}

pub fn already_amended(found: AlreadyAmended) -> error.Error {
  error.with_sentence(
    error.conflict(code: "already_amended"),
    `amendment {other} already shifts duty {id}, so supersede that amendment`,
    [("other", "{found.amendment_id}"), ("id", found.duty_id)],
  )
}

pub fn times_needed(duty_id: Str) -> error.Error {
  error.with_sentence(
    error.conflict(code: "times_needed"),
    `duty {id} isn't at its planned times, so give sign_on and sign_off with its crew`,
    [("id", duty_id)],
  )
}

pub fn handed_over(duty_id: Str, amendment_id: Int) -> error.Error {
  error.with_sentence(
    error.conflict(code: "handed_over"),
    `amendment {other} hands duty {id} over, so first supersede that amendment or remove the duty`,
    [("other", "{amendment_id}"), ("id", duty_id)],
  )
}

// The server's reply to any failure.
pub fn respond(request: http.Request, failure: error.Error) -> http.Response {
  (sentence, values) = failure.sentence() else return http.json_errors(request, failure)
  var message = copy sentence
  for (name, value) in values { message = message.replace("\{{name}}", value) }

  http.json(
    failure.status,
    json.object().put("error", message).put("code", failure.client_code()).finish(),
  )
}
