import tasks
import server/scenarios { TestClient, anonymous, kill, start }
import ./helpers { save_crew, signed_in, with_server }
import ./roster { add_driver, finish_at }

with scenarios

test "only an admin adds planners" {
  with_server(() => {
    expect helpers.add_planner(anonymous(), "pat").status() == 401
    expect helpers.add_planner(signed_in("admin"), "pat").status() == 201
    expect helpers.add_planner(signed_in("admin"), "pat").status() == 409
    expect helpers.add_planner(signed_in("pat"), "sam").status() == 403
    expect signed_in("admin").get("/planners").int_at("items.size") == 2
  })
}

test "a session outlasts a restart, and ends when the planner logs out" {
  with_server(() => {
    planner = signed_in("admin")
    kill()
    start([])
    expect planner.post("/logout", "").status() == 204
    expect save_crew(planner, "ann", "ann@example.com").status() == 401
  })
}

test "a new password ends the old one and its sessions" {
  with_server(() => {
    planner = signed_in("admin")
    change = `{"old_password":"the password of admin","new_password":"another long password"}`
    expect planner.post("/password", change).status() == 200
    expect planner.get("/planners").status() == 401
    expect helpers.log_in("admin", "the password of admin").status() == 401
    expect helpers.log_in("admin", "another long password").status() == 200
  })
}

test "a planner who has been disabled is shut out" {
  with_server(() => {
    admin = signed_in("admin")
    id = helpers.add_planner(admin, "pat").text_at("id")
    pat = signed_in("pat")
    expect save_crew(pat, "ann", "ann@example.com").status() == 204
    expect admin.delete("/planners/{id}").status() == 204
    expect save_crew(pat, "ann", "ann@example.com").status() == 401
    expect helpers.log_in("pat", "the password of pat").status() == 403
  })
}

fn restart_with_admin(name: Str) {
  start(["ADMIN_NAME={name}", "ADMIN_PASSWORD=the password of {name}"])
}

// The path that disables a planner.
fn path_of(name: Str, admin: TestClient) -> Text {
  list = admin.get("/planners")
  for at in 0..list.int_at("items.size") {
    if list.text_at("items.{at}.name") == name {
      return "/planners/{list.text_at("items.{at}.id")}"
    }
  }

  panic("they're a planner")
}

test "a new admin shuts out the one who has left, for good" {
  with_server(() => {
    admin = signed_in("admin")
    add_driver(admin, "ann")
    _ = finish_at(admin, "ann", "21:00")
    _ = helpers.add_planner(admin, "pat")
    restart_with_admin("kim")
    (kim, pat) = (signed_in("kim"), signed_in("pat"))
    (admin_path, kim_path) = (path_of("admin", kim), path_of("kim", kim))
    for by in [admin, kim, pat] { expect by.delete(kim_path).status() == 403 }
    expect pat.delete(admin_path).status() == 403
    expect kim.delete("/planners/nobody").status() == 404

    expect kim.delete(admin_path).status() == 204
    expect admin.get("/crew").status() == 401
    expect helpers.log_in("admin", "the password of admin").status() == 403
    expect kim.get("/amendments/1").json_at("superseded_by") == "null"

    for name in ["admin", "ADMIN"] {
      restart_with_admin(name)
      expect helpers.log_in(name, "the password of admin").status() == 403
      expect helpers.add_planner(admin, "sam").status() == 401
    }

    expect helpers.add_planner(kim, "sam").status() == 201
  })
}

test "a restart changes no admin's password, and a disabled admin's planners keep their access" {
  with_server(() => {
    _ = helpers.add_planner(signed_in("admin"), "pat")
    pat = signed_in("pat")
    start(["ADMIN_NAME=admin", "ADMIN_PASSWORD=another long password"])
    expect helpers.log_in("admin", "the password of admin").status() == 200
    expect helpers.log_in("admin", "another long password").status() == 401

    restart_with_admin("kim")
    kim = signed_in("kim")
    expect kim.delete(path_of("admin", kim)).status() == 204
    expect pat.get("/crew").status() == 200
    expect helpers.log_in("pat", "the password of pat").status() == 200
  })
}

// They're added in this order, which isn't that of their names.
table Person | is_admin: Bool {
  admin      | true
  pat        | false
  zoe        | true
  abe        | true
  sam        | false
}

// Returns each of them, signed in.
fn add_everyone() -> List<TestClient> {
  var clients: List<TestClient> = [signed_in("admin")]
  for person in Person.all[1..] {
    if person.is_admin {
      restart_with_admin(person.name)
    } else {
      _ = helpers.add_planner(clients[0], person.name)
    }

    clients.push(signed_in(person.name))
  }

  clients
}

test "an admin can disable just the ordinary planners and the earlier admins" {
  set_time_limit(5m)
  (by, target) = (each(Person.all), each(Person.all))
  is_allowed = by.is_admin and (not target.is_admin or Int(target) < Int(by))
  with_server(() => {
    clients = add_everyone()
    expect clients[Int(by)].delete(path_of(target.name, clients[0])).status()
      == if is_allowed { 204 } else { 403 }
    for person in Person.all {
      is_shut_out = is_allowed and person == target
      expect clients[Int(person)].get("/crew").status() == if is_shut_out { 401 } else { 200 }
    }
  })
}

test "when two admins disable each other at once, the later one remains" {
  with_server(() => {
    admin = signed_in("admin")
    restart_with_admin("kim")
    kim = signed_in("kim")
    (admin_path, kim_path) = (path_of("admin", kim), path_of("kim", kim))
    _ = simulate(
      only: [],
      () => tasks.all(() => admin.delete(kim_path), () => kim.delete(admin_path)),
    )
    expect admin.get("/planners").status() == 401 and kim.get("/planners").status() == 200
  })
}
