// Canceling duties by amendment, and bringing them back.
import server/scenarios { TestClient, becomes_true, checkpoint }
import ./helpers { add_duties, amend, status_of, with_server }
import ./roster { all_diagrams, away, cancel, planner_with_roster, withdraw, worked }

with scenarios

test "a canceled duty is in nobody's diagram, and can't come back onto another" {
  with_server(() => {
    planner = planner_with_roster()
    expect cancel(planner, "A2").int_at("notices.size") == 0
    expect worked(planner, "ann") == ["A1"]
    expect away(planner, "ann") == `[{"id":"A2","amendment_id":1,"crew_id":null}]`

    separate = amend(planner, [("A2", "2027-06-02T09:00", "2027-06-02T17:00")])
    expect separate.status() == 409 and separate.text_at("code") == "already_amended"
    expect add_duties(planner, "ann", [("X", "2027-06-02T09:00", "2027-06-02T12:00")]).status()
      == 204

    before = all_diagrams(planner)
    refused = withdraw(planner, 1)
    expect refused.status() == 409 and refused.text_at("code") == "overlap"
    expect all_diagrams(planner) == before
  })
}

test "a canceled duty comes back as planned, unless it has been removed" {
  with_server(() => {
    planner = planner_with_roster()
    before = all_diagrams(planner)
    _ = cancel(planner, "A2")
    _ = cancel(planner, "A2", supersedes: 1)
    expect away(planner, "ann") == `[{"id":"A2","amendment_id":2,"crew_id":null}]`
    _ = withdraw(planner, 2)
    expect all_diagrams(planner) == before

    _ = cancel(planner, "A2")
    expect planner.delete("/duties/A2").status() == 204
    expect away(planner, "ann") == "[]"
    again = add_duties(planner, "ann", [("A2", "2027-06-02T08:00", "2027-06-02T16:00")])
    expect again.text_at("code") == "already_amended"
    expect withdraw(planner, 4).status() == 201 and worked(planner, "ann") == ["A1"]
  })
}

// Returns the only email that has gone since then, once this amendment's shows as sent.
fn only_email(
  planner: TestClient,
  amendment_id: Int,
  since: scenarios.Checkpoint,
) -> scenarios.Reply {
  expect becomes_true(5m, () => status_of(planner, amendment_id) == "sent")
  expect since.outgoing_calls("MAIL").size == 1
  scenarios.last_as_reply(since.outgoing_calls("MAIL"))
}

// Ann is planned to have only 10 hours before A3. Amendment 1 cancels it.
fn planner_who_canceled_a3() -> TestClient {
  planner = planner_with_roster()
  _ = add_duties(planner, "ann", [("A3", "2027-06-03T02:00", "2027-06-03T10:00")])
  expect cancel(planner, "A3").int_at("notices.size") == 0
  planner
}

test "a duty that comes back is new, so a rest that was planned short is reported" {
  with_server(() => {
    planner = planner_who_canceled_a3()
    since = checkpoint()
    back = withdraw(planner, 1)
    expect back.int_at("notices.0.rests.size") == 1
      and back.int_at("notices.0.rests.0.minutes") == 600
    expect back.json_at("notices.0.rests.0.next.old_times") == "null"

    email = only_email(planner, 2, since)
    expect email.contains("Unchanged: Wed 2 Jun 2027 08:00 BST to Wed 2 Jun 2027 16:00 BST")
    expect email.contains(
      "New to your diagram: Thu 3 Jun 2027 02:00 BST to Thu 3 Jun 2027 10:00 BST"
    )
  })
}

test "a repeated warning shows a duty as new until it moves" {
  with_server(() => {
    planner = planner_who_canceled_a3()
    later: helpers.Timed = ("A3", "2027-06-03T03:00", "2027-06-03T10:00")
    old_times = "notices.0.rests.0.next.old_times"
    expect withdraw(planner, 1).json_at(old_times) == "null"
    expect withdraw(planner, 2).json_at(old_times) == "null"
    expect amend(planner, [later], 3).text_at("{old_times}.sign_on") == "2027-06-03T02:00+01:00"

    // It comes back shifted, and the next amendment gives it the same times.
    _ = cancel(planner, "A3", supersedes: 4)
    expect amend(planner, [later], 5).json_at(old_times) == "null"
    expect amend(planner, [later], 6).json_at(old_times) == "null"
    expect withdraw(planner, 7).text_at("{old_times}.sign_on") == "2027-06-03T03:00+01:00"
  })
}
