import tasks
import server/db
import server/test_db
import server/scenarios {
  kill, start, move_clock, becomes_true, checkpoint, consistently, last_as_reply, set_peer, wait,
}
import ./helpers { amend, only_email, save_crew, signed_in, status_of, with_server, withdraw }
import ./relay { with_played_relay }
import ./roster { add_driver, finish_at, planner_who_warned_ann }

with scenarios

test "a crew member gets one email for all of their short rests, and the others get none" {
  with_server(() => {
    planner = signed_in("admin")
    for id in ["ann", "bo"] { add_driver(planner, id) }
    _ = helpers.add_duties(planner, "ann", [("ann-3", "2027-03-04T08:00", "2027-03-04T16:00")])
    since = checkpoint()
    _ = amend(planner, [
      ("ann-2", "2027-03-03T07:00", "2027-03-03T21:30"),
      ("bo-1", "2027-03-02T14:00", "2027-03-02T22:00"),
    ])

    expect becomes_true(10s, () => status_of(planner, 1) == "sent")
    email = last_as_reply(since.outgoing_calls("MAIL ann@example.com"))
    expect email.header("subject").contains("amendment 1, Works at Crewe")
    expect email.contains("Old times: Wed 3 Mar 2027 10:00 GMT to Wed 3 Mar 2027 18:00 GMT")
    expect email.contains("New times: Wed 3 Mar 2027 07:00 GMT to Wed 3 Mar 2027 21:30 GMT")
    expect email.contains("11h 00m of rest") and email.contains("10h 30m of rest")
    expect consistently(1m, () => since.outgoing_calls("MAIL").size == 1)
  })
}

test "after an outage of the relay, only the current amendment's email goes out" {
  with_server(() => {
    planner = signed_in("admin")
    add_driver(planner, "ann")
    since = checkpoint()
    set_peer("smtp", :down)
    _ = finish_at(planner, "ann", "23:00")
    wait(5s)
    expect status_of(planner, 1) == "queued"

    // The times are the same, but Ann still hasn't been told of them.
    _ = finish_at(planner, "ann", "23:00", supersedes: 1)
    expect status_of(planner, 1) == "superseded"
    set_peer("smtp", :ok)
    expect becomes_true(5m, () => status_of(planner, 2) == "sent")
    expect consistently(1m, () => since.outgoing_calls("MAIL").size == 1)
    email = last_as_reply(since.outgoing_calls("MAIL"))
    expect email.contains("Amendment 2")
      and email.contains("Old times: Tue 2 Mar 2027 12:00 GMT to Tue 2 Mar 2027 20:00")
  })
}

test "superseding after the email has gone sends another, but never an all-clear" {
  with_server(() => {
    at_first = checkpoint()
    planner = planner_who_warned_ann()
    _ = only_email(planner, 1, at_first)

    since = checkpoint()
    _ = amend(planner, [("A1", "2027-06-01T13:00", "2027-06-01T21:00")], supersedes: 1)
    email = only_email(planner, 2, since)
    expect email.contains("You have 11h 00m of rest")
    expect email.contains("Old times: Tue 1 Jun 2027 08:00 BST to Tue 1 Jun 2027 16:00 BST")

    expect withdraw(planner, 2).int_at("notices.size") == 0
    expect consistently(1m, () => at_first.outgoing_calls("MAIL ann@example.com").size == 2)
    expect [1, 2].all(id => status_of(planner, id) == "sent")
  })
}

test "a warning that's repeated before its email has gone still gives the old times" {
  with_server(() => {
    planner = signed_in("admin")
    _ = helpers.save_crew(planner, "ann", "ann@example.com")
    _ = helpers.add_duties(planner, "ann", [
      ("H1", "2027-06-01T12:00", "2027-06-01T20:00"),
      ("H2", "2027-06-02T08:00", "2027-06-02T16:00"),
    ])

    since = checkpoint()
    set_peer("smtp", :down)
    _ = amend(planner, [("H1", "2027-06-01T08:00", "2027-06-01T16:00")])
    _ = amend(planner, [("H2", "2027-06-02T05:00", "2027-06-02T13:00")])
    for earlier in [1, 3, 4] {
      expect amend(planner, [], supersedes: earlier).status() == 201
    }

    set_peer("smtp", :ok)

    expect becomes_true(5m, () => status_of(planner, 5) == "sent")
    expect since.outgoing_calls("MAIL").size == 1
    email = last_as_reply(since.outgoing_calls("MAIL"))
    expect email.contains("9h 00m of rest")
    expect email.contains("Old times: Tue 1 Jun 2027 08:00 BST to Tue 1 Jun 2027 16:00 BST")
    expect email.contains("New times: Tue 1 Jun 2027 12:00 BST to Tue 1 Jun 2027 20:00 BST")
    expect email.contains("Old times: Wed 2 Jun 2027 08:00 BST to Wed 2 Jun 2027 16:00 BST")
    expect email.contains("New times: Wed 2 Jun 2027 05:00 BST to Wed 2 Jun 2027 13:00 BST")
  })
}

test "an unrelated amendment doesn't stop an email" {
  with_server(() => {
    planner = signed_in("admin")
    for id in ["ann", "bo"] { add_driver(planner, id) }
    set_peer("smtp", :down)
    for id in ["ann", "bo"] { _ = finish_at(planner, id, "23:00") }
    set_peer("smtp", :ok)
    expect becomes_true(
      5m,
      () => status_of(planner, 1) == "sent" and status_of(planner, 2) == "sent",
    )
  })
}

test "an email whose amendment is superseded while it's being sent is never completed" {
  with_played_relay(() => {
    planner = planner_who_warned_ann()
    relay.await_data()
    expect amend(planner, [], supersedes: 1).status() == 201
    expect not relay.take_text()
    expect status_of(planner, 1) == "superseded" and relay.stays_away()
  })
}

test "the last check waits for a load that's still superseding the amendment" {
  with_played_relay(() => {
    planner = planner_who_warned_ann()
    relay.await_data()
    with db.Pool = db.new_pool(), db.Db = test_db.of_scene() {
      // This holds the load up after it has locked the amendment, and before it commits.
      _ = tasks.all(
        () => db.transaction_no_retry(tx => {
          _ = tx.one<Text>("select id from duty where id = 'A1' for update")
          wait(2s)
        }),
        () => {
          wait(500ms)
          expect amend(planner, [], supersedes: 1).status() == 201
        },
        () => {
          wait(1s)
          expect not relay.take_text()
        },
      )
    }

    expect relay.stays_away() and status_of(planner, 1) == "superseded"
  })
}

test "an email that the relay defers at the end is sent again, unless it has been superseded" {
  with_played_relay(() => {
    planner = planner_who_warned_ann()
    relay.await_data()
    expect relay.take_text()
    _ = relay.say("451 try later")
    expect becomes_true(1s, () => status_of(planner, 1) == "queued")

    relay.await_data()
    expect relay.take_text()
    expect amend(planner, [], supersedes: 1).status() == 201
    _ = relay.say("451 try later")
    expect relay.stays_away() and status_of(planner, 1) == "superseded"
  })
}

test "an email goes to the address that its reader had when the try began" {
  (is_between_tries, address) = each((false, "<ann@example.com>"), (true, "<ann.lee@example.com>"))
  with_played_relay(() => {
    planner = planner_who_warned_ann()
    var recipient = relay.await_recipient()
    if is_between_tries {
      scenarios.close("relay")
      _ = save_crew(planner, "ann", "ann.lee@example.com")
      recipient = relay.await_recipient()
    }

    expect recipient.contains(address) and relay.say("250 ok").starts_with("DATA")
    expect save_crew(planner, "ann", "ann.lee@example.com").status() == 204
    expect relay.take_text()
    _ = relay.say("250 taken")
    expect relay.stays_away() and status_of(planner, 1) == "sent"
  })
}

test "a deferral isn't forgotten while the database is away" {
  with_played_relay(() => {
    planner = planner_who_warned_ann()
    relay.await_data()
    expect relay.take_text()
    set_peer("sql", :down)
    _ = relay.say("451 try later")
    wait(5s)
    set_peer("sql", :ok)

    relay.await_data()
    expect relay.take_text()
    _ = relay.say("250 taken")
    expect becomes_true(1s, () => status_of(planner, 1) == "sent")
  })
}

test "an email isn't completed if the last check can't be made" {
  with_played_relay(() => {
    _ = planner_who_warned_ann()
    relay.await_data()
    set_peer("sql", :down)
    expect not relay.take_text()
    expect not relay.say("", patience: 1m).ends_with(".\r\n")
    set_peer("sql", :ok)

    relay.await_data()
    expect relay.take_text()
  })
}

test "an email that may have gone is never sent again" {
  is_crash = each(true, false)
  with_played_relay(() => {
    planner = planner_who_warned_ann()
    relay.await_data()
    expect relay.take_text()
    if is_crash {
      kill()
      start([])
    } else {
      scenarios.close("relay")
    }

    expect relay.stays_away() and status_of(planner, 1) == "unconfirmed"
  })
}

test "an email fails if the relay refuses it, or is still down after three days" {
  with_played_relay(() => {
    planner = planner_who_warned_ann()
    relay.fail_email(planner, 1)

    scenarios.close("relay")
    _ = amend(planner, [("A1", "2027-06-01T14:00", "2027-06-01T22:30")], supersedes: 1)
    expect consistently(1m, () => status_of(planner, 2) == "queued")
    move_clock(72h)
    expect becomes_true(15m, () => status_of(planner, 2) == "failed")
  })
}

test "whatever fails, an email is sent once, or at most once if it shows as unconfirmed" {
  set_time_limit(5m)
  with_server(() => {
    planner = signed_in("admin").with_header("idempotency-key", "k")
    add_driver(signed_in("admin"), "ann")
    since = checkpoint()
    simulate(() => {
      _ = finish_at(planner, "ann", "23:00")
      wait(2s)
    })

    // The call may have been cut off, so the planner makes it again.
    id = finish_at(planner, "ann", "23:00").int_at("id")
    expect becomes_true(30m, () => status_of(planner, id) is "sent" | "unconfirmed")
    wait(30s)
    copies = since.outgoing_calls("MAIL").size
    expect copies == 1 or (copies == 0 and status_of(planner, id) == "unconfirmed")
  })
}

test "when sending races with superseding, an email goes out only if it shows as sent" {
  with_server(() => {
    planner = signed_in("admin")
    add_driver(planner, "ann")
    since = checkpoint()
    simulate(only: [], () => {
      _ = finish_at(planner, "ann", "23:00")
      expect finish_at(planner, "ann", "23:30", supersedes: 1).status() == 201
      wait(5s)
    })

    counts =
      [1, 2].map(id => since.outgoing_calls("MAIL").count(call => call.contains("Amendment {id}")))
    expect (status_of(planner, 1), counts[0]) is ("sent", 1) | ("superseded", 0)
    expect counts[1] == 1
  })
}
