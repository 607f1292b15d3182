import tasks
import server/scenarios { TestClient, becomes_true }
import ./helpers { amend, save_crew, status_of }
import ./relay { with_played_relay }
import ./roster { planner_who_warned_ann }

with scenarios

test "a failed email is listed, and goes once to the corrected address" {
  with_played_relay(() => {
    planner = planner_who_warned_ann()
    relay.fail_email(planner, 1)
    expect planner.get("/notices?status=failed").text_at("items.0.crew_id") == "ann"
    expect planner.get("/notices?status=sent").int_at("items.size") == 0

    _ = save_crew(planner, "ann", "ann.lee@example.com")
    statuses = tasks.map_index(2, _ => planner.post("/notices/1/retry", "").status())
    expect statuses.sorted() == [204, 409]
    expect relay.await_recipient().contains("<ann.lee@example.com>")
    _ = relay.say("250 ok")
    expect relay.take_text()
    _ = relay.say("250 taken")

    expect becomes_true(1s, () => status_of(planner, 1) == "sent")
    expect planner.post("/notices/1/retry", "").status() == 409 and relay.stays_away()
  })
}

test "a failed email isn't retried once its amendment is superseded" {
  with_played_relay(() => {
    planner = planner_who_warned_ann()
    relay.fail_email(planner, 1)
    _ = amend(planner, [], supersedes: 1)
    expect planner.post("/notices/1/retry", "").status() == 409
    expect planner.post("/notices/2/retry", "").status() == 404
    expect status_of(planner, 1) == "failed"
  })
}
