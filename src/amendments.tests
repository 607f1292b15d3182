import tasks
import server/scenarios
import ./helpers { amend, signed_in, with_server }
import ./roster { add_driver, finish_at }

with scenarios

test "an amendment shows who falls below the minimum, with the old and new times" {
  with_server(() => {
    planner = signed_in("admin")
    for id in ["ann", "bo"] { add_driver(planner, id) }
    loaded = amend(planner, [
      ("ann-1", "2027-03-02T17:00", "2027-03-03T00:30"),
      ("bo-1", "2027-03-02T14:00", "2027-03-02T22:00"),
    ])

    expect loaded.status() == 201 and loaded.int_at("notices.size") == 1
    expect loaded.text_at("notices.0.crew_id") == "ann"
    expect loaded.int_at("notices.0.rests.0.minutes") == 9 * 60 + 30
    expect loaded.text_at("notices.0.rests.0.last.old_times.sign_off") == "2027-03-02T20:00+00:00"
    expect loaded.text_at("notices.0.rests.0.last.new_times.sign_off") == "2027-03-03T00:30+00:00"
    expect planner.get("/amendments/1").json_at("shifts") == loaded.json_at("shifts")
    expect planner.get("/crew/bo").int_at("duties.1.minutes_of_rest_before") == 12 * 60
  })
}

test "the rest that counts is the true one, whichever way the clocks change" {
  with_server(() => {
    planner = signed_in("admin")
    add_driver(planner, "ann")
    _ = helpers.add_duties(planner, "ann", [
      ("march-sat", "2027-03-27T12:00", "2027-03-27T20:00"),
      ("march-sun", "2027-03-28T10:00", "2027-03-28T18:00"),
      ("october-sat", "2027-10-30T12:00", "2027-10-30T20:00"),
      ("october-sun", "2027-10-31T10:00", "2027-10-31T18:00"),
    ])

    // On the clock, March's rest is now 12 hours and October's is 11.
    loaded = amend(planner, [
      ("march-sat", "2027-03-27T14:00", "2027-03-27T22:00"),
      ("october-sat", "2027-10-30T15:00", "2027-10-30T23:00"),
    ])

    expect loaded.int_at("notices.0.rests.size") == 1
    expect loaded.text_at("notices.0.rests.0.next.duty") == "march-sun"
    expect loaded.int_at("notices.0.rests.0.minutes") == 11 * 60
  })
}

test "superseding an amendment replaces the whole of it" {
  with_server(() => {
    planner = signed_in("admin")
    for id in ["ann", "bo"] { add_driver(planner, id) }
    _ = finish_at(planner, "ann", "23:00")
    second = finish_at(planner, "bo", "23:00", supersedes: 1)

    expect second.int_at("notices.size") == 1 and second.text_at("notices.0.crew_id") == "bo"
    expect planner.get("/crew/ann").int_at("duties.1.minutes_of_rest_before") == 14 * 60
    expect planner.get("/crew/bo").int_at("duties.0.amendment_id") == 2
    listed = planner.get("/amendments")
    expect listed.json_at("items.0.superseded_by") == "null"
    expect listed.int_at("items.1.superseded_by") == 2
  })
}

test "a rest that withdrawing an amendment leaves short is reported, however often that's superseded" {
  with_server(() => {
    planner = signed_in("admin")
    add_driver(planner, "ann")
    _ = amend(planner, [("ann-2", "2027-03-03T12:00", "2027-03-03T20:00")])
    expect finish_at(planner, "ann", "23:00").int_at("notices.size") == 0

    for earlier in [1, 3, 4] {
      expect amend(planner, [], supersedes: earlier).int_at("notices.0.rests.0.minutes") == 11 * 60
    }
  })
}

test "a warning isn't lost when a duty is added in the middle of the short rest" {
  with_server(() => {
    planner = signed_in("admin")
    add_driver(planner, "ann")
    _ = amend(planner, [("ann-2", "2027-03-03T12:00", "2027-03-03T20:00")])
    _ = finish_at(planner, "ann", "23:00")
    expect amend(planner, [], supersedes: 1).int_at("notices.0.rests.0.minutes") == 11 * 60

    _ = helpers.add_duties(planner, "ann", [("extra", "2027-03-03T03:00", "2027-03-03T04:00")])
    again = amend(planner, [], supersedes: 3)
    expect again.int_at("notices.size") == 1
    expect [0, 1].map(at => again.int_at("notices.0.rests.{at}.minutes")) == [4 * 60, 6 * 60]
    expect again.text_at("notices.0.rests.1.next.old_times.sign_on") == "2027-03-03T12:00+00:00"
  })
}

test "removing a duty and adding it again doesn't undo the current amendment that shifts it" {
  with_server(() => {
    planner = signed_in("admin")
    add_driver(planner, "ann")
    _ = helpers.save_crew(planner, "bo", "bo@example.com")
    _ = helpers.add_duties(planner, "bo", [("bo-2", "2027-03-03T09:00", "2027-03-03T17:00")])
    _ = finish_at(planner, "ann", "23:00")
    expect planner.delete("/duties/ann-1").status() == 204

    // At these times Bo would seem to have 13 hours of rest, but the duty now ends at 23:00.
    as_planned: helpers.Timed = ("ann-1", "2027-03-02T12:00", "2027-03-02T20:00")
    refused = helpers.add_duties(planner, "bo", [as_planned])
    expect refused.status() == 409 and refused.contains("amendment 1 already shifts duty ann-1")
    expect planner.get("/crew/bo").int_at("duties.size") == 1

    expect amend(planner, [], supersedes: 1).status() == 201
    expect helpers.add_duties(planner, "bo", [as_planned]).status() == 204
    again = finish_at(planner, "ann", "23:00")
    expect again.text_at("notices.0.crew_id") == "bo"
    expect again.int_at("notices.0.rests.0.minutes") == 10 * 60
  })
}

test "an amendment that's refused changes nothing" {
  with_server(() => {
    planner = signed_in("admin")
    for id in ["ann", "bo"] { add_driver(planner, id) }
    _ = finish_at(planner, "ann", "21:00")
    _ = finish_at(planner, "ann", "22:00", supersedes: 1)
    before = ["/amendments", "/crew/ann", "/crew/bo"].map(path => planner.get(path).body)

    good: helpers.Timed = ("bo-1", "2027-03-02T12:00", "2027-03-02T23:00")
    cases = [
      (
        amend(planner, [good, ("ann-2", "2027-03-02T19:00", "2027-03-03T02:00")], 2),
        409,
        "would overlap",
      ),
      (
        amend(planner, [good, ("ann-1", "2027-03-02T11:00", "2027-03-02T20:00")]),
        409,
        "amendment 2 already shifts duty ann-1",
      ),
      (amend(planner, [good, ("x", "2027-03-02T11:00", "2027-03-02T20:00")]), 400, "no duty x"),
      (amend(planner, [good, good]), 400, "is listed twice"),
      (amend(planner, [good], supersedes: 1), 409, "already been superseded by 2"),
      (amend(planner, [good], supersedes: 99), 400, "isn't an amendment"),
      (amend(planner, []), 400, "has to shift a duty"),
    ]

    for (reply, status, reason) in cases {
      expect reply.status() == status and reply.contains(reason)
    }

    expect ["/amendments", "/crew/ann", "/crew/bo"].map(path => planner.get(path).body) == before
  })
}

test "an amendment can't supersede itself" {
  with_server(() => {
    expect amend(signed_in("admin"), [], supersedes: 1).status() == 400
  })
}

test "two amendments loaded at once are checked together" {
  with_server(() => {
    planner = signed_in("admin")
    add_driver(planner, "ann")

    // Either alone would leave 12 hours.
    shifts: List<helpers.Timed> = [
      ("ann-1", "2027-03-02T12:00", "2027-03-02T22:00"),
      ("ann-2", "2027-03-03T08:00", "2027-03-03T18:00"),
    ]
    replies = simulate(only: [], () => tasks.map_index(2, i => amend(planner, [shifts[i]])))
    expect replies.map(reply => reply.int_at("notices.size")).sorted() == [0, 1]
  })
}

test "when two planners supersede an amendment at once, one is refused" {
  with_server(() => {
    planner = signed_in("admin")
    add_driver(planner, "ann")
    _ = finish_at(planner, "ann", "21:00")
    replies = simulate(only: [], () => tasks.map_index(2, _ => amend(planner, [], supersedes: 1)))
    expect replies.map(reply => reply.status()).sorted() == [201, 409]
  })
}
