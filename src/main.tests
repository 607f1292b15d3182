import server/access_test { Customer }
import server/request_search
import server/scenarios { anonymous, checkpoint, kill, start }
import server/two_worlds
import ./helpers { cancel, signed_in, with_server, withdraw }
import ./roster { add_driver, finish_at }

with scenarios

test "someone who isn't signed in can't see or change anything" {
  with_server(() => {
    planner = signed_in("admin")
    add_driver(planner, "ann")
    _ = finish_at(planner, "ann", "23:00")

    for stranger in [anonymous(), anonymous().with_header("authorization", "Bearer made-up")] {
      for path in [
        "/crew", "/crew/ann", "/duties/ann-1/cover", "/amendments", "/amendments/1", "/notices",
        "/planners",
      ] {
        expect stranger.get(path).status() == 401
      }

      for path in [
        "/crew/ann/duties", "/amendments", "/notices/1/retry", "/planners", "/password",
      ] {
        expect stranger.post(path, "\{}").status() == 401
      }

      for path in ["/crew/ann", "/duties/ann-1", "/planners/1"] {
        expect stranger.delete(path).status() == 401
      }

      expect stranger.put("/crew/ann", "\{}").status() == 401
    }
  })
}

test "a stranger, or a planner who has been disabled, can't tell that there's been an amendment" {
  set_time_limit(5m)
  two_worlds.run(with_server, worlds => {
    admin = signed_in("admin")
    id = helpers.add_planner(admin, "pat").text_at("id")
    pat = signed_in("pat")
    expect admin.delete("/planners/{id}").status() == 204
    _ = worlds.secretly(owner: admin, outsiders: [anonymous(), pat], () => {
      add_driver(admin, "ann")
      finish_at(admin, "ann", "23:00")
    })

    for outsider in [anonymous(), pat] { _ = outsider.post("/notices/1/retry", "") }
  })
}

// All planners share one timetable, so here a customer is just a planner with a driver.
fn set_up_planner(name: Str) -> Customer {
  admin = signed_in("admin")
  _ = helpers.add_planner(admin, name)
  planner = signed_in(name)
  add_driver(planner, name)
  first = finish_at(planner, name, "23:00").int_at("id")
  _ = finish_at(planner, name, "23:30", supersedes: first)

  // The second duty ends up as planned, so that the search can amend it again.
  _ = withdraw(planner, cancel(planner, "{name}-2").int_at("id"))
  Customer { people: [planner], staff: [admin], staff_only: ["/planners/*"] }
}

test "each route refuses a forged token, and only admins manage planners" {
  set_time_limit(5m)
  access_test.run(with_server, set_up_planner, [:shared("/*")])
}

// The search waits while the mailer polls the database, so trying every seed takes over ten
// minutes.
test "no request panics, or breaks one of the database's rules" {
  set_time_limit(5m)
  request_search.run(
    with_server,
    each(1, 2),
    set_up_planner,
    except: ["POST /notices/:id/retry"],
    requests: 150,
  )
}

test "the clocks and the minimum rest are settings" {
  with_server(() => {
    kill()
    start(["TIME_ZONE=America/New_York", "MINIMUM_REST=10h30m"])
    planner = signed_in("admin")
    add_driver(planner, "ann")
    expect finish_at(planner, "ann", "23:30").int_at("notices.size") == 0

    loaded = finish_at(planner, "ann", "23:31", supersedes: 1)
    expect loaded.int_at("minimum_rest_minutes") == 630
    expect loaded.text_at("notices.0.rests.0.last.new_times.sign_off") == "2027-03-02T23:31-05:00"
  })
}

test "email can go through a relay that needs a login" {
  relay = scenarios.mail_relay_address("smtp")
  (address, login) = ("SMTP={relay}", "SMTP_LOGIN=planning:secret@{relay.cut(':').0}")
  helpers.with_settings([address, login], () => {
    planner = signed_in("admin")
    add_driver(planner, "ann")
    _ = finish_at(planner, "ann", "23:00")
    expect scenarios.becomes_true(10s, () => helpers.status_of(planner, 1) == "sent")
  })
}

test "the server won't start with a bad setting" {
  setting = each("TIME_ZONE=Crewe", "MINIMUM_REST=12", "MINIMUM_REST=0s", "MAIL_FROM=planning")
  with_server(() => {
    kill()
    since = checkpoint()
    start([setting])
    expect since.exit_codes() == [2]
  })
}
