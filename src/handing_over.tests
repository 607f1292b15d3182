// Canceling duties and handing them over by amendment, and bringing them back.
import tasks
import server/scenarios { TestClient, becomes_true, checkpoint, consistently, set_peer }
import ./helpers {
  add_duties, amend, away, cancel, hand_over, load, only_email, status_of, with_server, withdraw,
  worked,
}
import ./roster {
  a2, a5, all_diagrams, colleagues, e3, late_a1, planner_who_warned_ann, planner_with_roster,
}

with scenarios

test "a canceled duty is in nobody's diagram, and can't come back onto another" {
  with_server(() => {
    planner = planner_with_roster(colleagues)
    expect cancel(planner, "A2").int_at("notices.size") == 0
    expect worked(planner, "ann") == ["A1"]
    expect away(planner, "ann") == `[{"id":"A2","amendment_id":1,"crew_id":null}]`

    separate = amend(planner, [("A2", "2027-06-02T09:00", "2027-06-02T17:00")])
    expect separate.status() == 409 and separate.text_at("code") == "already_amended"
    expect add_duties(planner, "ann", [("X", "2027-06-02T09:00", "2027-06-02T12:00")]).status()
      == 204

    before = all_diagrams(planner)
    refused = withdraw(planner, 1)
    expect refused.status() == 409 and refused.text_at("code") == "overlap"
    expect all_diagrams(planner) == before

    expect hand_over(planner, "A2", "ed", supersedes: 1).status() == 201
    expect worked(planner, "ed") == ["A2"] and worked(planner, "ann") == ["A1", "X"]
  })
}

test "a canceled duty comes back as planned, unless it has been removed" {
  with_server(() => {
    planner = planner_with_roster(colleagues)
    before = all_diagrams(planner)
    _ = cancel(planner, "A2")
    _ = cancel(planner, "A2", supersedes: 1)
    expect away(planner, "ann") == `[{"id":"A2","amendment_id":2,"crew_id":null}]`
    _ = withdraw(planner, 2)
    expect all_diagrams(planner) == before

    _ = cancel(planner, "A2")
    expect planner.delete("/duties/A2").status() == 204
    expect away(planner, "ann") == "[]"
    again = add_duties(planner, "ann", [a2])
    expect again.text_at("code") == "already_amended"
    expect withdraw(planner, 4).status() == 201 and worked(planner, "ann") == ["A1"]
  })
}

// Ann is planned to have only 10 hours before A3. Amendment 1 cancels it.
fn planner_who_canceled_a3() -> TestClient {
  planner = planner_with_roster(colleagues)
  _ = add_duties(planner, "ann", [("A3", "2027-06-03T02:00", "2027-06-03T10:00")])
  expect cancel(planner, "A3").int_at("notices.size") == 0
  planner
}

test "a duty that comes back is new, so a rest that was planned short is reported" {
  with_server(() => {
    planner = planner_who_canceled_a3()
    since = checkpoint()
    back = withdraw(planner, 1)
    expect back.int_at("notices.0.rests.size") == 1
      and back.int_at("notices.0.rests.0.minutes") == 600
    expect back.json_at("notices.0.rests.0.next.old_times") == "null"

    email = only_email(planner, 2, since)
    expect email.contains("Unchanged: Wed 2 Jun 2027 08:00 BST to Wed 2 Jun 2027 16:00 BST")
    expect email.contains(
      "New to your diagram: Thu 3 Jun 2027 02:00 BST to Thu 3 Jun 2027 10:00 BST"
    )
  })
}

test "a repeated warning shows a duty as new until it moves" {
  with_server(() => {
    planner = planner_who_canceled_a3()
    later: helpers.Timed = ("A3", "2027-06-03T03:00", "2027-06-03T10:00")
    old_times = "notices.0.rests.0.next.old_times"
    expect withdraw(planner, 1).json_at(old_times) == "null"
    expect withdraw(planner, 2).json_at(old_times) == "null"
    expect amend(planner, [later], 3).text_at("{old_times}.sign_on") == "2027-06-03T02:00+01:00"

    // It comes back shifted, and the next amendment gives it the same times.
    _ = cancel(planner, "A3", supersedes: 4)
    expect amend(planner, [later], 5).json_at(old_times) == "null"
    expect amend(planner, [later], 6).json_at(old_times) == "null"
    expect withdraw(planner, 7).text_at("{old_times}.sign_on") == "2027-06-03T03:00+01:00"
  })
}

test "handing a duty over cures a short rest, and taking it back warns again" {
  with_server(() => {
    planner = planner_with_roster(colleagues)
    since = checkpoint()
    set_peer("smtp", :down)
    late = amend(planner, [late_a1])
    expect late.int_at("notices.0.rests.0.minutes") == 600
    expect hand_over(planner, "A2", "bo").int_at("notices.size") == 0
    expect worked(planner, "bo") == ["B1", "A2"]
    expect planner.get("/crew/bo").int_at("duties.1.minutes_of_rest_before") == 720
    expect away(planner, "ann") == `[{"id":"A2","amendment_id":2,"crew_id":"bo"}]`

    set_peer("smtp", :ok)
    expect becomes_true(5m, () => status_of(planner, 1) == "not_needed")
    expect consistently(1m, () => since.outgoing_calls("MAIL").is_empty())

    back = withdraw(planner, 2)
    expect back.int_at("notices.size") == 1 and back.text_at("notices.0.crew_id") == "ann"
    expect back.int_at("notices.0.rests.0.minutes") == 600
    expect back.json_at("notices.0.rests.0.next.old_times") == "null"
    expect only_email(planner, 3, since).contains("New to your diagram: Wed 2 Jun 2027 08:00 BST")
  })
}

test "whoever is handed a duty is warned, by each amendment that hands it to them" {
  with_server(() => {
    planner = planner_with_roster(colleagues)
    since = checkpoint()
    first = hand_over(planner, "A2", "cy")
    expect first.int_at("notices.size") == 1 and first.int_at("notices.0.rests.0.minutes") == 540
    email = only_email(planner, 1, since)
    expect since.outgoing_calls("MAIL cy@example.com").size == 1
    expect email.contains("Unchanged: Tue 1 Jun 2027 15:00 BST to Tue 1 Jun 2027 23:00 BST")
    expect email.contains(
      "New to your diagram: Wed 2 Jun 2027 08:00 BST to Wed 2 Jun 2027 16:00 BST"
    )

    later = ("2027-06-02T09:00", "2027-06-02T17:00")
    second = hand_over(planner, "A2", "cy", supersedes: 1, times: later)
    expect second.int_at("notices.0.rests.0.minutes") == 600
    expect second.json_at("notices.0.rests.0.next.old_times") == "null"

    expect hand_over(planner, "A2", "ed", supersedes: 2).text_at("code") == "times_needed"
    planned = ("2027-06-02T08:00", "2027-06-02T16:00")
    expect hand_over(planner, "A2", "ed", supersedes: 2, times: planned).int_at("notices.size") == 0
    expect roster.crew_ids.filter(id => worked(planner, id).has("A2")) == ["ed"]
    expect planner.get("/crew/ed").text_at("duties.0.sign_on") == "2027-06-02T08:00+01:00"
    expect planner.get("/crew/ed").text_at("duties.0.sign_off") == "2027-06-02T16:00+01:00"
  })
}

// Bo signs off 6 hours before A1 as it's planned, and 12 hours before `late_a1`.
const bo_on_nights: List<(Str, helpers.Timed)> = [
  ("ann", a5),
  ("bo", ("B1", "2027-05-31T18:00", "2027-06-01T02:00")),
  ("ed", e3),
]

test "a duty that has been moved is handed over only with its times" {
  with_server(() => {
    planner = planner_who_warned_ann(bo_on_nights)
    before = all_diagrams(planner)
    for id in ["bo", "ed", "ann"] {
      refused = hand_over(planner, "A1", id, supersedes: 1)
      expect refused.status() == 409 and refused.text_at("code") == "times_needed"
      expect refused.text_at("error").contains("duty A1 ")
      expect hand_over(planner, "A1", id).text_at("code") == "already_amended"
    }

    expect planner.get("/amendments/1").json_at("superseded_by") == "null"
    expect all_diagrams(planner) == before

    late = ("2027-06-01T14:00", "2027-06-01T22:00")
    handed = hand_over(planner, "A1", "bo", supersedes: 1, times: late)
    expect handed.status() == 201 and handed.int_at("notices.size") == 0
    expect hand_over(planner, "A1", "ed", handed.int_at("id")).text_at("code") == "times_needed"

    early = ("2027-06-01T08:00", "2027-06-01T16:00")
    moved_back = hand_over(planner, "A1", "bo", handed.int_at("id"), times: early)
    expect moved_back.int_at("notices.0.rests.0.minutes") == 360
  })
}

test "times_needed comes after any entry's already_amended, and before any overlap" {
  (other, code) = each(
    (`{"duty":"E3","canceled":true}`, "already_amended"),
    (`{"duty":"A2","sign_on":"2027-06-05T09:00","sign_off":"2027-06-05T17:00"}`, "times_needed"),
  )

  with_server(() => {
    planner = planner_who_warned_ann(bo_on_nights)
    _ = cancel(planner, "E3")
    untimed = `{"duty":"A1","crew":"bo"}`
    for shifts in ["[{untimed},{other}]", "[{other},{untimed}]"] {
      expect load(planner, shifts, supersedes: 1).text_at("code") == code
    }
  })
}

test "a duty that has only been handed over or canceled needs no times" {
  with_server(() => {
    planner = planner_with_roster(bo_on_nights)
    expect hand_over(planner, "A2", "bo").status() == 201
    expect hand_over(planner, "A2", "ed", supersedes: 1).status() == 201
    expect cancel(planner, "A2", supersedes: 2).status() == 201
    expect hand_over(planner, "A2", "bo", supersedes: 3).status() == 201
    expect worked(planner, "bo") == ["B1", "A2"]
    expect planner.get("/crew/bo").text_at("duties.1.sign_on") == "2027-06-02T08:00+01:00"
    expect planner.get("/crew/bo").text_at("duties.1.sign_off") == "2027-06-02T16:00+01:00"
  })
}

test "a duty can't be handed onto another, but two people can swap" {
  with_server(() => {
    planner = planner_with_roster(colleagues)
    before = all_diagrams(planner)
    refused = hand_over(planner, "A2", "di")
    expect refused.status() == 409 and refused.text_at("code") == "overlap"
    expect all_diagrams(planner) == before

    swapped = load(planner, `[{"duty":"A2","crew":"di"},{"duty":"D2","crew":"ann"}]`)
    expect swapped.int_at("notices.size") == 0
    expect worked(planner, "ann") == ["A1", "D2"] and worked(planner, "di") == ["A2"]
    expect planner.get("/crew/ann").int_at("duties.1.minutes_of_rest_before") == 1080

    expect withdraw(planner, swapped.int_at("id")).status() == 201
    expect all_diagrams(planner) == before
  })
}

test "naming a duty's planned crew member makes an ordinary shift" {
  with_server(() => {
    planner = planner_with_roster(colleagues)
    shifted = hand_over(planner, "A2", "ann", times: ("2027-06-02T03:00", "2027-06-02T11:00"))
    expect shifted.text_at("notices.0.rests.0.next.old_times.sign_on") == "2027-06-02T08:00+01:00"
    expect away(planner, "ann") == "[]" and worked(planner, "ann") == ["A1", "A2"]
  })
}

test "when two planners hand over at once, a duty goes to one person, and a person's duties are checked together" {
  (other, to, code) = each(("A2", "bo", "already_amended"), ("D2", "ed", "overlap"))
  with_server(() => {
    planner = planner_with_roster(colleagues)
    wanted = [("A2", "ed"), (other, to)]
    replies = simulate(
      only: [],
      () => tasks.map_index(2, i => hand_over(planner, wanted[i].0, wanted[i].1)),
    )
    expect replies.map(reply => reply.status()).sorted() == [201, 409]
    expect replies.any(reply => reply.contains(code))
    expect roster.crew_ids.flat_map(id => worked(planner, id)).sorted()
      == ["A1", "A2", "B1", "C1", "D2"]
  })
}

test "a duty counts toward the limit of its planned crew member, and of whoever it's handed to" {
  with_server(() => {
    planner = planner_with_roster(colleagues)
    roster.fill(planner, "bo", 1_999)
    extra: helpers.Timed = ("X", "2027-07-01T08:00", "2027-07-01T16:00")
    expect hand_over(planner, "A2", "bo").text_at("code") == "diagram_full"

    // Bo's own duty still counts while it's away, and he has room to take it back.
    lent = hand_over(planner, "B1", "ed").int_at("id")
    expect hand_over(planner, "A2", "bo").text_at("code") == "diagram_full"
    expect add_duties(planner, "bo", [extra]).text_at("code") == "diagram_full"
    expect withdraw(planner, lent).status() == 201

    // With room for one, he can be handed one, or another in its place.
    _ = planner.delete("/duties/B1")
    taken = hand_over(planner, "A2", "bo").int_at("id")
    expect add_duties(planner, "bo", [extra]).text_at("code") == "diagram_full"
    expect hand_over(planner, "A1", "bo").text_at("code") == "diagram_full"
    expect hand_over(planner, "A1", "bo", supersedes: taken).status() == 201
  })
}

test "a duty that's added beside a handed one has its short rest reported" {
  with_server(() => {
    planner = planner_with_roster(colleagues)
    _ = hand_over(planner, "A2", "ed")
    since = checkpoint()
    added = add_duties(planner, "ed", [("E3", "2027-06-03T03:00", "2027-06-03T11:00")])
    expect added.status() == 200
    expect added.json_at("short_rests") == `[{"minutes":660,"amendment_id":1,"notice_id":1}]`
    expect only_email(planner, 1, since).contains("New to your diagram: Wed 2 Jun 2027 08:00 BST")

    // He has had this amendment's email, so only the planner is told of the next.
    again = add_duties(planner, "ed", [("E1", "2027-06-01T15:00", "2027-06-01T23:00")])
    expect again.json_at("short_rests") == `[{"minutes":540,"amendment_id":1,"notice_id":null}]`

    expect planner.delete("/duties/A2").status() == 204
    expect worked(planner, "ed") == ["E1", "E3"] and away(planner, "ann") == "[]"
  })
}

test "an email shows a handed duty as new, though its notice doesn't name it" {
  with_server(() => {
    planner = planner_with_roster(colleagues)
    since = checkpoint()
    set_peer("smtp", :down)
    _ = amend(planner, [("A1", "2027-06-01T15:00", "2027-06-01T23:00")])
    _ = load(planner, `[{"duty":"A2","crew":"di"},{"duty":"D2","crew":"ann"}]`)
    set_peer("smtp", :ok)

    expect becomes_true(5m, () => [1, 2].all(id => status_of(planner, id) == "sent"))
    emails = since.outgoing_calls("MAIL ann@example.com")
    expect emails.size == 2
    for email in emails {
      expect email.contains("You have 11h 00m of rest") and not email.contains("Duty A2")
      expect email.contains("New to your diagram: Wed 2 Jun 2027 10:00 BST")
    }
  })
}
