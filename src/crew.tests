import tasks
import server/scenarios { anonymous }
import ./helpers { log_in, save_crew, signed_in, with_server }
import ./roster { add_driver }

with scenarios

test "a planner who has signed in adds a crew member, and corrects their address" {
  with_server(() => {
    expect log_in("admin", "a wrong password").status() == 401
    expect save_crew(anonymous(), "ann", "ann@example.com").status() == 401

    planner = signed_in("admin")
    expect save_crew(planner, "ann", "anne@example.com").status() == 204
    expect save_crew(planner, "ann", "ann@example.com").status() == 204
    expect save_crew(planner, "ann", "ann at home").status() == 400
    expect planner.get("/crew").json_at("items")
      == `[{"id":"ann","name":"Driver ann","email":"ann@example.com"}]`
  })
}

test "a diagram shows the true rest before each duty" {
  with_server(() => {
    planner = signed_in("admin")
    _ = save_crew(planner, "ann", "ann@example.com")
    expect helpers.add_duties(planner, "ann", [
      ("sun", "2027-03-28T10:00", "2027-03-28T18:00"),
      ("mon", "2027-03-29T06:00", "2027-03-29T14:00"),
      ("sat", "2027-03-27T14:00", "2027-03-27T22:00"),
    ]).status() == 204

    shown = planner.get("/crew/ann")
    expect shown.json_at("duties.0.minutes_of_rest_before") == "null"
    expect shown.text_at("duties.1.sign_on") == "2027-03-28T10:00+01:00"
    expect shown.int_at("duties.1.minutes_of_rest_before") == 11 * 60
    expect shown.json_at("duties.1.is_rest_short") == "true"
    expect shown.int_at("duties.2.minutes_of_rest_before") == 12 * 60
    expect shown.json_at("duties.2.is_rest_short") == "false"

    expect planner.delete("/duties/sun").status() == 204
    expect planner.delete("/duties/sun").status() == 404
    expect planner.get("/crew/ann").int_at("duties.1.minutes_of_rest_before") == 31 * 60
  })
}

test "duties that can't be added are refused together, with the reason" {
  with_server(() => {
    planner = signed_in("admin")
    add_driver(planner, "ann")
    good: helpers.Timed = ("good", "2027-04-01T08:00", "2027-04-01T16:00")
    cases: List<(helpers.Timed, Int, Str)> = [
      (("x", "2027-03-02T19:59", "2027-03-02T23:00"), 409, "duties ann-1 and x would overlap"),
      (("ann-1", "2027-03-09T08:00", "2027-03-09T16:00"), 409, "there's already a duty ann-1"),
      (("good", "2027-03-09T08:00", "2027-03-09T16:00"), 400, "is listed twice"),
      (("x", "2027-03-09T22:00", "2027-03-09T06:00"), 400, "must be after sign_on"),
      (("x", "2027-03-28T01:30", "2027-03-28T08:00"), 400, "the clocks go forward"),
      (("x", "2027-10-30T18:00", "2027-10-31T01:30"), 400, "duties[1].sign_off"),
    ]

    for (bad, status, reason) in cases {
      reply = helpers.add_duties(planner, "ann", [good, bad])
      expect reply.status() == status and reply.contains(reason)
    }

    expect helpers.add_duties(planner, "nobody", [good]).status() == 404
    expect planner.get("/crew/ann").int_at("duties.size") == 2
  })
}

test "when two planners add overlapping duties at once, one is refused" {
  with_server(() => {
    planner = signed_in("admin")
    add_driver(planner, "ann")
    statuses = simulate(only: [], () => tasks.map_index(2, i => {
      id = "extra-{i}"
      helpers.add_duties(planner, "ann", [(id, "2027-03-05T08:00", "2027-03-05T16:00")]).status()
    }))

    expect statuses.sorted() == [204, 409]
  })
}

test "a duty at either end of the calendar is saved and warned of like any other" {
  day = each("1848-01-01", "9998-12-31")
  (on, off, next_on, next_off) = ("{day}T00:00", "{day}T08:00", "{day}T22:00", "{day}T23:59")
  with_server(() => {
    planner = signed_in("admin")
    _ = save_crew(planner, "ann", "ann@example.com")
    expect helpers.add_duties(planner, "ann", [("a", on, off), ("b", next_on, next_off)]).status()
      == 204
    expect planner.get("/crew/ann").int_at("duties.1.minutes_of_rest_before") == 14 * 60

    expect helpers.amend(planner, [("a", on, next_on)]).int_at("notices.0.rests.0.minutes") == 0
    expect planner.get("/crew/ann").text_at("duties.0.sign_off") == "{next_on}+00:00"
    expect scenarios.becomes_true(10s, () => helpers.status_of(planner, 1) == "sent")
  })
}
