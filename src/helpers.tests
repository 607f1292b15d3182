// Steps for the scenes, which run the real server beside an empty database, on a simulated network
// and clock.
import json
import server/db { Schema }
import server/scenarios { Reply, TestClient, anonymous, as_user }
import server/test_db
import ./database
import ./main

pub fn with_server(scene: fn()) {
  settings: List<Str> = ["ADMIN_NAME=admin", "ADMIN_PASSWORD=the password of admin"]
  test_db.run(main.main, database.Migrations.steps, settings: settings, scene)
}

pub fn log_in(name: Str, password: Str) -> Reply {
  anonymous().post("/login", json.object().put("name", name).put("password", password).finish())
}

pub fn signed_in(name: Str) -> TestClient {
  as_user(name).with_login(log_in(name, "the password of {name}"))
}

pub fn save_crew(planner: TestClient, id: Str, email: Str) -> Reply {
  planner.put("/crew/{id}", json.object().put("name", "Driver {id}").put("email", email).finish())
}

pub fn add_planner(by: TestClient, name: Str) -> Reply {
  by.post(
    "/planners",
    json.object().put("name", name).put("password", "the password of {name}").finish(),
  )
}
