// Steps for the scenes, which run the real server beside an empty database, on a simulated network
// and clock.
import json
import server/db { Schema }
import server/scenarios { Reply, TestClient, anonymous, as_user, mail_relay_address }
import server/test_db
import ./database
import ./main

pub fn with_server(scene: fn()) {
  relay = "SMTP={mail_relay_address("smtp")}"
  with_settings([relay], scene)
}

pub const usual_settings: List<Str> = [
  "ADMIN_NAME=admin",
  "ADMIN_PASSWORD=the password of admin",
  "MAIL_FROM=planning@example.com",
]

pub fn with_settings(more: [Str], scene: fn()) {
  test_db.run(main.main, database.Migrations.steps, settings: usual_settings + more, scene)
}

pub fn log_in(name: Str, password: Str) -> Reply {
  anonymous().post("/login", json.object().put("name", name).put("password", password).finish())
}

pub fn signed_in(name: Str) -> TestClient {
  as_user(name).with_login(log_in(name, "the password of {name}"))
}

pub fn save_crew(planner: TestClient, id: Str, email: Str) -> Reply {
  planner.put("/crew/{id}", json.object().put("name", "Driver {id}").put("email", email).finish())
}

pub fn add_planner(by: TestClient, name: Str) -> Reply {
  by.post(
    "/planners",
    json.object().put("name", name).put("password", "the password of {name}").finish(),
  )
}

// A duty's id, sign-on and sign-off.
pub type Timed = (Str, Str, Str)

fn times_json(id_field: Str, duties: [Timed]) -> Text {
  objects = duties.map(
    ((id, on, off)) => json.object()
      .put(id_field, id)
      .put("sign_on", on)
      .put("sign_off", off)
      .finish()
  )
  "[{objects.join(",")}]"
}

pub fn add_duties(planner: TestClient, crew_id: Str, duties: [Timed]) -> Reply {
  planner.post("/crew/{crew_id}/duties", "\{\"duties\":{times_json("id", duties)}}")
}

pub fn amend(planner: TestClient, shifts: [Timed], supersedes: Int? = none) -> Reply {
  load(planner, times_json("duty", shifts), supersedes)
}

// `shifts` is a list in JSON.
pub fn load(planner: TestClient, shifts: Str, supersedes: Int? = none) -> Reply {
  link = if supersedes is some(id) { ",\"supersedes\":{id}" } else { "" }
  planner.post("/amendments", "\{\"title\":\"Works at Crewe\",\"shifts\":{shifts}{link}}")
}

// `times` is a sign-on and a sign-off.
pub fn hand_over(
  planner: TestClient,
  duty: Str,
  to: Str,
  supersedes: Int? = none,
  times: (Str, Str)? = none,
) -> Reply {
  var entry = json.object().put("duty", duty).put("crew", to)
  if times is some((on, off)) { entry = entry.put("sign_on", on).put("sign_off", off) }
  load(planner, "[{entry.finish()}]", supersedes)
}

pub fn cancel(planner: TestClient, duty: Str, supersedes: Int? = none) -> Reply {
  load(planner, "[\{\"duty\":\"{duty}\",\"canceled\":true}]", supersedes)
}

pub fn withdraw(planner: TestClient, id: Int) -> Reply { load(planner, "[]", id) }

// The ids of the duties that a crew member works.
pub fn worked(planner: TestClient, id: Str) -> List<Text> {
  diagram = planner.get("/crew/{id}")
  List.filled_by(diagram.int_at("duties.size"), at => diagram.text_at("duties.{at}.id"))
}

pub fn away(planner: TestClient, id: Str) -> Text { planner.get("/crew/{id}").json_at("away") }

// Each candidate's id, and their minutes of rest before and after.
pub fn cover(planner: TestClient, duty: Str) -> List<Text> {
  page = planner.get("/duties/{duty}/cover")
  List.filled_by(page.int_at("items.size"), at => {
    rests = ["before", "after"].map(side => page.json_at("items.{at}.minutes_{side}"))
    "{page.text_at("items.{at}.id")} {rests.join(" ")}"
  })
}

// The status of an amendment's first notice.
pub fn status_of(planner: TestClient, amendment_id: Int) -> Text {
  planner.get("/amendments/{amendment_id}").text_at("notices.0.status")
}

// Returns the only email that has gone since then, once this amendment's shows as sent.
pub fn only_email(planner: TestClient, amendment_id: Int, since: scenarios.Checkpoint) -> Reply {
  expect scenarios.becomes_true(5m, () => status_of(planner, amendment_id) == "sent")
  expect since.outgoing_calls("MAIL").size == 1
  scenarios.last_as_reply(since.outgoing_calls("MAIL"))
}
