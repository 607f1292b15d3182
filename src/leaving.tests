// Removing a crew member who has left.
import tasks
import server/db
import server/scenarios { Reply, TestClient, anonymous, becomes_true, checkpoint, set_peer, wait }
import server/test_db
import ./helpers {
  add_duties, amend, away, cancel, cover, hand_over, save_crew, signed_in, status_of, with_server,
  withdraw, worked,
}
import ./relay { with_played_relay }
import ./roster {
  a1, a2, add_driver, b1, finish_at, late_a1, planner_who_warned_ann, planner_with_roster,
}

with scenarios

fn remove(planner: TestClient, id: Str) -> Reply { planner.delete("/crew/{id}") }

fn crew_list(planner: TestClient) -> List<Text> {
  page = planner.get("/crew")
  List.filled_by(page.int_at("items.size"), at => page.text_at("items.{at}.id"))
}

test "someone who's removed is in neither the crew list nor cover" {
  with_server(() => {
    admin = planner_with_roster([("bo", b1)])
    _ = helpers.add_planner(admin, "pat")
    planner = signed_in("pat")
    expect cover(planner, "A2") == ["bo 720 null", "ed null null"]
    expect remove(planner, "ed").status() == 204
    expect cover(planner, "A2") == ["bo 720 null"]

    for id in ["ed", "nobody"] { expect remove(planner, id).status() == 404 }
    expect remove(anonymous(), "bo").status() == 401
    expect crew_list(planner) == ["ann", "bo"]
  })
}

test "their duties are gone, they can't be given more, and the ids can be used again" {
  with_server(() => {
    planner = planner_with_roster([("bo", b1)])
    expect remove(planner, "bo").status() == 204
    expect planner.get("/crew/bo").status() == 404
    expect add_duties(planner, "bo", [("B2", b1.1, b1.2)]).status() == 404
    expect planner.get("/duties/B1/cover").status() == 404
    expect amend(planner, [b1]).status() == 400

    handed = hand_over(planner, "A2", "bo")
    expect handed.status() == 400 and handed.body == hand_over(planner, "A2", "nobody").body
    expect add_duties(planner, "ed", [b1]).status() == 204
  })
}

test "an amendment still shows their shift and their notice, and can be withdrawn" {
  with_server(() => {
    planner = planner_who_warned_ann([("bo", b1)])
    expect becomes_true(10s, () => status_of(planner, 1) == "sent")
    before = ["/amendments/1", "/notices"].map(path => planner.get(path).body)
    expect remove(planner, "ann").status() == 204
    expect ["/amendments/1", "/notices"].map(path => planner.get(path).body) == before

    report = planner.get("/amendments/1")
    expect report.text_at("shifts.0.sign_off") == "2027-06-01T22:00+01:00"
    expect report.int_at("notices.0.rests.0.minutes") == 600 and status_of(planner, 1) == "sent"

    withdrawn = withdraw(planner, 1)
    expect withdrawn.status() == 201 and withdrawn.int_at("notices.size") == 0
  })
}

test "someone who comes back has their new address, and an empty diagram" {
  with_server(() => {
    planner = planner_with_roster([("bo", b1)])
    expect remove(planner, "bo").status() == 204
    expect save_crew(planner, "bo", "bo.ray@example.com").status() == 204
    expect planner.get("/crew").json_at("items.1")
      == `{"id":"bo","name":"Driver bo","email":"bo.ray@example.com"}`
    expect worked(planner, "bo").is_empty() and away(planner, "bo") == "[]"
    expect cover(planner, "A2") == ["bo null null", "ed null null"]
  })
}

test "shifted and canceled duties go too, and their ids wait for the amendment to be superseded" {
  with_server(() => {
    planner = planner_with_roster([("bo", b1)])
    _ = cancel(planner, "A1")
    _ = hand_over(planner, "A2", "ann")
    expect remove(planner, "ann").status() == 204
    _ = save_crew(planner, "ann", "ann@example.com")
    expect away(planner, "ann") == "[]"

    for at, duty in [a1, a2] {
      expect add_duties(planner, "ed", [duty]).text_at("code") == "already_amended"
      expect withdraw(planner, at + 1).status() == 201
      expect add_duties(planner, "ed", [duty]).status() == 204
    }

    expect worked(planner, "ann").is_empty()
  })
}

test "neither end of a hand-over is removed until it's withdrawn, or the duty is removed" {
  (id, is_withdrawn) = (each("ann", "ed"), each(true, false))
  with_server(() => {
    planner = planner_with_roster([("bo", b1)])
    _ = hand_over(planner, "A2", "ed")
    before = roster.all_diagrams(planner)
    refused = remove(planner, id)
    expect refused.status() == 409 and refused.text_at("code") == "handed_over"
    expect refused.contains("amendment 1 hands duty A2 over")
    expect roster.all_diagrams(planner) == before

    _ = if is_withdrawn { withdraw(planner, 1) } else { planner.delete("/duties/A2") }
    expect remove(planner, id).status() == 204
    expect planner.get("/amendments/1").json_at("shifts") == `[{"duty":"A2","crew":"ed"}]`
  })
}

test "when two planners remove someone at once, one gets 404" {
  with_server(() => {
    planner = planner_with_roster([("bo", b1)])
    statuses = simulate(only: [], () => tasks.map_index(2, _ => remove(planner, "ann").status()))
    expect statuses.sorted() == [204, 404]
  })
}

test "a duty that's added during a removal is refused, or goes with the rest" {
  with_server(() => {
    planner = planner_with_roster([("bo", b1)])
    (removed, added) = simulate(
      only: [],
      () => tasks.all(
        () => remove(planner, "ed").status(),
        () => add_duties(planner, "ed", [("E1", a1.1, a1.2)]).status(),
      ),
    )

    expect removed == 204 and added is 204 | 404
    expect planner.get("/duties/E1/cover").status() == 404
  })
}

test "when a hand-over races with a removal, one is refused" {
  id = each("ann", "ed")
  with_server(() => {
    planner = planner_with_roster([("bo", b1)])
    statuses = simulate(
      only: [],
      () => tasks.all(
        () => remove(planner, id).status(),
        () => hand_over(planner, "A2", "ed").status(),
      ),
    )

    expect statuses is (204, 400) | (409, 201)
  })
}

// ## Their emails

test "a waiting email ends as not needed unless it was superseded first, and a colleague's goes" {
  is_superseded = each(false, true)
  with_server(() => {
    planner = planner_with_roster([("bo", b1)])
    add_driver(planner, "cy")
    since = checkpoint()
    set_peer("smtp", :down)
    _ = amend(planner, [late_a1])
    _ = finish_at(planner, "cy", "23:00")
    if is_superseded { _ = withdraw(planner, 1) }
    expect remove(planner, "ann").status() == 204
    set_peer("smtp", :ok)

    expect becomes_true(5m, () => status_of(planner, 2) == "sent")
    wait(1m)
    expect since.outgoing_calls("MAIL ann@example.com").is_empty()
    expect status_of(planner, 1) == if is_superseded { "superseded" } else { "not_needed" }
  })
}

test "a failed email stays failed, and retrying it sends nothing" {
  with_played_relay(() => {
    planner = planner_who_warned_ann([("bo", b1)])
    relay.fail_email(planner, 1)
    expect remove(planner, "ann").status() == 204
    expect status_of(planner, 1) == "failed"

    expect planner.post("/notices/1/retry", "").status() == 204
    expect status_of(planner, 1) == "not_needed" and relay.stays_away()
  })
}

test "a failed email shows the name that they come back under, and has nothing left to say" {
  with_played_relay(() => {
    planner = planner_who_warned_ann()
    relay.fail_email(planner, 1)
    expect remove(planner, "ann").status() == 204
    expect planner.put("/crew/ann", `{"name":"Ann Fox","email":"fox@example.com"}`).status() == 204
    expect planner.get("/amendments/1").text_at("notices.0.name") == "Ann Fox"
    expect status_of(planner, 1) == "failed"

    expect planner.post("/notices/1/retry", "").status() == 204
    expect relay.stays_away() and status_of(planner, 1) == "not_needed"
    expect planner.get("/amendments/1").int_at("notices.0.rests.0.minutes") == 600
  })
}

test "a retry that races with a removal sends nothing" {
  with_played_relay(() => {
    planner = planner_who_warned_ann([("bo", b1)])
    relay.fail_email(planner, 1)
    statuses = simulate(
      only: [],
      () => tasks.all(
        () => remove(planner, "ann").status(),
        () => planner.post("/notices/1/retry", "").status(),
      ),
    )

    expect statuses == (204, 204) and status_of(planner, 1) == "not_needed"
  })
}

test "coming back doesn't revive an email, even if its rest is short again" {
  with_server(() => {
    planner = planner_with_roster([("bo", b1)])
    since = checkpoint()
    set_peer("smtp", :down)
    _ = amend(planner, [late_a1])
    wait(1m)
    _ = remove(planner, "ann")
    _ = save_crew(planner, "ann", "ann@example.com")
    expect add_duties(planner, "ann", [("A3", late_a1.1, late_a1.2), a2]).status() == 204
    set_peer("smtp", :ok)

    // She's warned of a new amendment like anyone else.
    _ = amend(planner, [("A3", "2027-06-01T15:00", "2027-06-01T23:00")])
    expect becomes_true(15m, () => status_of(planner, 2) == "sent")
    expect status_of(planner, 1) == "not_needed" and since.outgoing_calls("MAIL").size == 1
  })
}

test "an email whose reader is removed while it's being sent is never completed" {
  with_played_relay(() => {
    planner = planner_who_warned_ann([("bo", b1)])
    relay.await_data()
    expect remove(planner, "ann").status() == 204
    expect not relay.take_text()
    expect status_of(planner, 1) == "not_needed" and relay.stays_away()
  })
}

test "an email that was past its last check isn't tried again if the relay defers it" {
  is_accepted = each(true, false)
  with_played_relay(() => {
    planner = planner_who_warned_ann([("bo", b1)])
    relay.await_data()
    expect relay.take_text()
    expect remove(planner, "ann").status() == 204
    _ = relay.say(if is_accepted { "250 taken" } else { "451 try later" })
    expect relay.stays_away()
    expect status_of(planner, 1) == if is_accepted { "sent" } else { "not_needed" }
  })
}

test "a removal waits for a last check that has already found them to be crew" {
  with_played_relay(() => {
    planner = planner_who_warned_ann([("bo", b1)])
    relay.await_data()
    with db.Pool = db.new_pool(), db.Db = test_db.of_scene() {
      // This holds the check up after it has read everything, and before it saves its answer.
      _ = tasks.all(
        () => db.transaction_no_retry(tx => {
          tx.execute("lock table notice in share mode")
          _ = tx.one<Int>("select 1")
          wait(2s)
        }),
        () => {
          wait(500ms)
          expect relay.say("354 go on", patience: 5s).contains("10h 00m of rest")
        },
        () => {
          wait(1s)
          expect remove(planner, "ann").status() == 204
          expect status_of(planner, 1) == "sending"
        },
      )
    }
  })
}
