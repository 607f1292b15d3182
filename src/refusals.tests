import server/scenarios
import ./helpers { Timed, add_duties, amend, hand_over, save_crew, with_server, withdraw }
import ./roster { a1, b1, e3, late_a1, planner_who_warned_ann, planner_with_roster }

with scenarios

test "a full diagram is refused in one wording for an added duty, and another for a handed one" {
  with_server(() => {
    planner = planner_with_roster()
    _ = save_crew(planner, "full", "full@example.com")
    roster.fill(planner, "full", 2_000)
    cases = [
      (add_duties(planner, "full", [e3]), "a diagram holds at most 2000 duties"),
      (hand_over(planner, "A2", "full"), "the diagram of full would hold more than 2000 duties"),
    ]

    for (reply, wording) in cases {
      expect reply.status() == 409 and reply.text_at("code") == "diagram_full"
      expect reply.text_at("error") == wording
    }
  })
}

test "a 400 names the field at fault" {
  with_server(() => {
    planner = planner_with_roster()
    cases = [
      (amend(planner, [late_a1, late_a1]), "shifts[1].duty", "is listed twice"),
      (add_duties(planner, "ed", [e3, e3]), "duties[1].id", "is listed twice"),
      (withdraw(planner, 999), "supersedes", "isn't an amendment"),
    ]

    for (reply, field, reason) in cases {
      expect reply.status() == 400 and reply.text_at("field") == field
      expect reply.text_at("error") == "{field}: {reason}"
    }
  })
}

test "an amendment with faults in two diagrams is refused for the one that it lists first" {
  with_server(() => {
    planner = planner_who_warned_ann([("ed", e3), ("ed", b1)])
    onto_b1: Timed = ("E3", b1.1, b1.2)
    expect amend(planner, [a1, onto_b1]).text_at("code") == "already_amended"
    expect amend(planner, [onto_b1, a1]).text_at("code") == "overlap"
  })
}
