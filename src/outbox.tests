import server/scenarios { becomes_true, checkpoint, consistently, last_as_reply, set_peer, wait }
import ./helpers { add_driver, amend, finish_at, signed_in, status_of, with_server }

with scenarios

test "a crew member gets one email for all of their short rests, and the others get none" {
  with_server(() => {
    planner = signed_in("admin")
    for id in ["ann", "bo"] { add_driver(planner, id) }
    _ = helpers.add_duties(planner, "ann", [("ann-3", "2027-03-04T08:00", "2027-03-04T16:00")])
    since = checkpoint()
    _ = amend(planner, [
      ("ann-2", "2027-03-03T07:00", "2027-03-03T21:30"),
      ("bo-1", "2027-03-02T14:00", "2027-03-02T22:00"),
    ])

    expect becomes_true(10s, () => status_of(planner, 1) == "sent")
    email = last_as_reply(since.outgoing_calls("MAIL ann@example.com"))
    expect email.header("subject").contains("amendment 1, Works at Crewe")
    expect email.contains("Old times: Wed 3 Mar 2027 10:00 GMT to Wed 3 Mar 2027 18:00 GMT")
    expect email.contains("New times: Wed 3 Mar 2027 07:00 GMT to Wed 3 Mar 2027 21:30 GMT")
    expect email.contains("11h 00m of rest") and email.contains("10h 30m of rest")
    expect consistently(1m, () => since.outgoing_calls("MAIL").size == 1)
  })
}

test "after an outage of the relay, only the current amendment's email goes out" {
  with_server(() => {
    planner = signed_in("admin")
    add_driver(planner, "ann")
    since = checkpoint()
    set_peer("smtp", :down)
    _ = finish_at(planner, "ann", "23:00")
    wait(5s)
    expect status_of(planner, 1) == "queued"

    // The times are the same, but Ann still hasn't been told of them.
    _ = finish_at(planner, "ann", "23:00", supersedes: 1)
    expect status_of(planner, 1) == "superseded"
    set_peer("smtp", :ok)
    expect becomes_true(5m, () => status_of(planner, 2) == "sent")
    expect consistently(1m, () => since.outgoing_calls("MAIL").size == 1)
    email = last_as_reply(since.outgoing_calls("MAIL"))
    expect email.contains("Amendment 2")
      and email.contains("Old times: Tue 2 Mar 2027 12:00 GMT to Tue 2 Mar 2027 20:00")
  })
}

test "an unrelated amendment doesn't stop an email" {
  with_server(() => {
    planner = signed_in("admin")
    for id in ["ann", "bo"] { add_driver(planner, id) }
    set_peer("smtp", :down)
    for id in ["ann", "bo"] { _ = finish_at(planner, id, "23:00") }
    set_peer("smtp", :ok)
    expect becomes_true(
      5m,
      () => status_of(planner, 1) == "sent" and status_of(planner, 2) == "sent",
    )
  })
}
