// The refusals that name a field or have a code of their own. A duty's or a crew member's id goes
// in a sentence, which is shown to the planner and not written to the log.
import error
import json
import server/http
import ./diagram { Overlap }
import ./recompute { AlreadyAmended }

// `field` says where in the request it is, as in "shifts[2].crew".
pub fn invalid_field(field: Str, reason: error.Sentence) -> error.Error {
  error.with_field(error.bad_request(reason), field)
}

pub fn overlap(found: Overlap) -> error.Error {
  error.with_sentence(
    error.conflict(code: "overlap"),
    `duties {first} and {second} would overlap`,
    [("first", found.first), ("second", found.second)],
  )
}

pub fn duty_exists(id: Str) -> error.Error {
  error.with_sentence(error.conflict(code: "duty_exists"), `there's already a duty {id}`, [
    ("id", id),
  ])
}

pub fn diagram_full_on_adding(most: Int) -> error.Error {
  error.conflict("a diagram holds at most {most} duties", code: "diagram_full")
}

// An amendment may touch many diagrams, so this says whose is full.
pub fn diagram_full_on_loading(crew_id: Str, most: Int) -> error.Error {
  error.with_sentence(
    error.conflict(code: "diagram_full"),
    `the diagram of {id} would hold more than {most} duties`,
    [("most", "{most}"), ("id", crew_id)],
  )
}

pub fn no_such_duty(id: Str) -> error.Error {
  error.with_sentence(error.bad_request(code: "no_such_duty"), `there's no duty {id}`, [("id", id)])
}

pub fn already_amended(found: AlreadyAmended) -> error.Error {
  error.with_sentence(
    error.conflict(code: "already_amended"),
    `amendment {other} already shifts duty {id}, so supersede that amendment`,
    [("other", "{found.amendment_id}"), ("id", found.duty_id)],
  )
}

pub fn times_needed(duty_id: Str) -> error.Error {
  error.with_sentence(
    error.conflict(code: "times_needed"),
    `duty {id} isn't at its planned times, so give sign_on and sign_off with its crew`,
    [("id", duty_id)],
  )
}

pub fn handed_over(duty_id: Str, amendment_id: Int) -> error.Error {
  error.with_sentence(
    error.conflict(code: "handed_over"),
    `amendment {other} hands duty {id} over, so first supersede that amendment or remove the duty`,
    [("other", "{amendment_id}"), ("id", duty_id)],
  )
}

pub fn already_superseded(id: Int, by: Int) -> error.Error {
  error.conflict("amendment {id} has already been superseded by {by}", code: "superseded")
}

pub fn cannot_retry() -> error.Error {
  error.conflict(
    "only a failed email of a current amendment can be sent again",
    code: "cannot_retry",
  )
}

// The server's reply to any failure.
pub fn respond(request: http.Request, failure: error.Error) -> http.Response {
  (sentence, values) = failure.sentence() else return http.json_errors(request, failure)
  var message = copy sentence
  for (name, value) in values { message = message.replace("\{{name}}", value) }

  http.json(
    failure.status,
    json.object().put("error", message).put("code", failure.client_code()).finish(),
  )
}
