import server/scenarios
import ./helpers { add_duties, amend, cancel, cover, hand_over, with_server, withdraw, worked }
import ./roster { colleagues, planner_with_roster }

with scenarios

test "cover lists those with enough rest and no overlap, a page at a time" {
  with_server(() => {
    planner = planner_with_roster(colleagues)
    expect cover(planner, "A2") == ["bo 720 null", "ed null null"]

    first = planner.get("/duties/A2/cover?limit=1")
    expect first.json_at("items")
      == `[{"id":"bo","name":"Driver bo","minutes_before":720,"minutes_after":null}]`
    second = planner.get("/duties/A2/cover?limit=1&after={first.text_at("next")}")
    expect second.int_at("items.size") == 1 and second.text_at("items.0.id") == "ed"
    expect planner.get("/duties/nothing/cover").status() == 404
  })
}

test "cover goes by where each duty now is, and when" {
  with_server(() => {
    planner = planner_with_roster(colleagues)
    _ = cancel(planner, "A2")
    expect cover(planner, "A2") == ["ann 960 null", "bo 720 null", "ed null null"]
    expect cover(planner, "D2") == ["ann 1080 null", "bo 840 null", "ed null null"]

    _ = hand_over(planner, "A2", "ed", supersedes: 1)
    expect cover(planner, "A2") == ["ann 960 null", "bo 720 null"]
    expect cover(planner, "B1") == ["di null 840", "ed null 720"]

    _ = amend(planner, [("B1", "2027-06-01T12:00", "2027-06-01T20:01")])
    expect cover(planner, "A2") == ["ann 960 null"]
    expect cover(planner, "B1") == ["di null 839"]
  })
}

test "cover allows for a change of clocks, and a planner who overrules it is warned" {
  with_server(() => {
    planner = planner_with_roster(colleagues)
    _ = add_duties(planner, "bo", [("M0", "2027-03-27T14:00", "2027-03-27T22:00")])
    _ = add_duties(planner, "ann", [("M1", "2027-03-28T10:00", "2027-03-28T18:00")])
    expect cover(planner, "M1").map(found => copy found[..2]) == ["cy", "di", "ed"]

    handed = hand_over(planner, "M1", "bo")
    expect handed.text_at("notices.0.crew_id") == "bo"
    expect handed.int_at("notices.0.rests.0.minutes") == 660
  })
}

test "cover leaves out a full diagram, unless the duty already counts toward it" {
  with_server(() => {
    planner = planner_with_roster(colleagues)
    roster.fill(planner, "ed", 1_999)
    expect cover(planner, "A2").any(found => found.starts_with("ed"))
    _ = hand_over(planner, "C1", "ed")
    _ = amend(planner, [("A2", "2027-06-03T08:00", "2027-06-03T16:00")])
    expect not cover(planner, "A2").any(found => found.starts_with("ed"))

    _ = cancel(planner, "ed-0")
    expect not cover(planner, "A2").any(found => found.starts_with("ed"))
    expect cover(planner, "ed-0").any(found => found.starts_with("ed"))
  })
}

test "cover goes by the minimum that's now in force, and measures rests of any length" {
  with_server(() => {
    planner = planner_with_roster(colleagues)
    _ = add_duties(planner, "ed", [
      ("first", "1848-01-01T00:00", "1848-01-01T00:01"),
      ("last", "9998-12-31T23:58", "9998-12-31T23:59"),
    ])

    scenarios.kill()
    scenarios.start(["MINIMUM_REST=9h"])
    expect cover(planner, "A2") == ["bo 720 null", "cy 540 null", "ed 94365059 4192646938"]
  })
}

test "someone is in a duty's cover just if handing it to them would be loaded with no warning" {
  duty = each("A1", "A2", "B1", "C1", "D2")
  with_server(() => {
    planner = planner_with_roster(colleagues)
    _ = add_duties(planner, "ed", [("E", "2027-06-02T04:00", "2027-06-02T08:00")])
    listed = cover(planner, duty)
    for id in roster.crew_ids.filter(id => not worked(planner, id).has(duty)) {
      handed = hand_over(planner, duty, id)
      is_loaded = handed.status() == 201
      expect listed.any(found => found.starts_with(id))
        == (is_loaded and handed.int_at("notices.size") == 0)
      if is_loaded { _ = withdraw(planner, handed.int_at("id")) }
    }
  })
}
