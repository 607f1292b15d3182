// Canceling duties by amendment, and bringing them back.
import server/scenarios
import ./helpers { add_duties, amend, with_server }
import ./roster { all_diagrams, away, cancel, planner_with_roster, withdraw, worked }

with scenarios

test "a canceled duty is in nobody's diagram, and can't come back onto another" {
  with_server(() => {
    planner = planner_with_roster()
    expect cancel(planner, "A2").int_at("notices.size") == 0
    expect worked(planner, "ann") == ["A1"]
    expect away(planner, "ann") == `[{"id":"A2","amendment_id":1,"crew_id":null}]`

    separate = amend(planner, [("A2", "2027-06-02T09:00", "2027-06-02T17:00")])
    expect separate.status() == 409 and separate.text_at("code") == "already_amended"
    expect add_duties(planner, "ann", [("X", "2027-06-02T09:00", "2027-06-02T12:00")]).status()
      == 204

    before = all_diagrams(planner)
    refused = withdraw(planner, 1)
    expect refused.status() == 409 and refused.text_at("code") == "overlap"
    expect all_diagrams(planner) == before
  })
}

test "a canceled duty comes back as planned, unless it has been removed" {
  with_server(() => {
    planner = planner_with_roster()
    before = all_diagrams(planner)
    _ = cancel(planner, "A2")
    _ = cancel(planner, "A2", supersedes: 1)
    expect away(planner, "ann") == `[{"id":"A2","amendment_id":2,"crew_id":null}]`
    _ = withdraw(planner, 2)
    expect all_diagrams(planner) == before

    _ = cancel(planner, "A2")
    expect planner.delete("/duties/A2").status() == 204
    expect away(planner, "ann") == "[]"
    again = add_duties(planner, "ann", [("A2", "2027-06-02T08:00", "2027-06-02T16:00")])
    expect again.text_at("code") == "already_amended"
    expect withdraw(planner, 4).status() == 201 and worked(planner, "ann") == ["A1"]
  })
}
