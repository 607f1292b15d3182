import server/scenarios { anonymous, checkpoint, kill, start }
import ./helpers { add_driver, finish_at, signed_in, with_server }

with scenarios

test "someone who isn't signed in can't see or change anything" {
  with_server(() => {
    planner = signed_in("admin")
    add_driver(planner, "ann")
    _ = finish_at(planner, "ann", "23:00")

    for stranger in [anonymous(), anonymous().with_header("authorization", "Bearer made-up")] {
      for path in ["/crew", "/crew/ann", "/amendments", "/amendments/1", "/notices", "/planners"] {
        expect stranger.get(path).status() == 401
      }

      for path in [
        "/crew/ann/duties", "/amendments", "/notices/1/retry", "/planners", "/password",
      ] {
        expect stranger.post(path, "\{}").status() == 401
      }

      for path in ["/duties/ann-1", "/planners/1"] { expect stranger.delete(path).status() == 401 }
      expect stranger.put("/crew/ann", "\{}").status() == 401
    }
  })
}

test "the clocks and the minimum rest are settings" {
  with_server(() => {
    kill()
    start(["TIME_ZONE=America/New_York", "MINIMUM_REST=10h30m"])
    planner = signed_in("admin")
    add_driver(planner, "ann")
    expect finish_at(planner, "ann", "23:30").int_at("notices.size") == 0

    loaded = finish_at(planner, "ann", "23:31", supersedes: 1)
    expect loaded.int_at("minimum_rest_minutes") == 630
    expect loaded.text_at("notices.0.rests.0.last.new_times.sign_off") == "2027-03-02T23:31-05:00"
  })
}

test "email can go through a relay that needs a login" {
  relay = scenarios.mail_relay_address("smtp")
  (address, login) = ("SMTP={relay}", "SMTP_LOGIN=planning:secret@{relay.cut(':').0}")
  helpers.with_settings([address, login], () => {
    planner = signed_in("admin")
    add_driver(planner, "ann")
    _ = finish_at(planner, "ann", "23:00")
    expect scenarios.becomes_true(10s, () => helpers.status_of(planner, 1) == "sent")
  })
}

test "the server won't start with a bad setting" {
  setting = each("TIME_ZONE=Crewe", "MINIMUM_REST=12", "MINIMUM_REST=0s", "MAIL_FROM=planning")
  with_server(() => {
    kill()
    since = checkpoint()
    start([setting])
    expect since.exit_codes() == [2]
  })
}
