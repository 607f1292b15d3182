// What a waiting email says, once its crew member's diagram has changed.
import server/scenarios { TestClient, becomes_true, checkpoint, set_peer }
import ./helpers {
  add_duties, amend, cancel, hand_over, only_email, save_crew, signed_in, status_of, with_server,
}
import ./relay { with_played_relay }
import ./roster { a5, e3, late_a1, planner_who_warned_ann, planner_with_roster }

with scenarios

test "a waiting email doesn't give times that have been withdrawn" {
  with_server(() => {
    planner = signed_in("admin")
    _ = save_crew(planner, "ann", "ann@example.com")
    _ = add_duties(planner, "ann", [
      ("ann-1", "2027-06-01T12:00", "2027-06-01T20:00"),
      ("ann-2", "2027-06-02T12:00", "2027-06-02T20:00"),
    ])

    since = checkpoint()
    _ = amend(planner, [("ann-2", "2027-06-02T14:00", "2027-06-02T22:00")])
    set_peer("smtp", :down)
    _ = amend(planner, [("ann-1", "2027-06-01T19:00", "2027-06-02T03:00")])
    _ = amend(planner, [], supersedes: 1)
    set_peer("smtp", :ok)

    expect becomes_true(5m, () => [2, 3].all(id => status_of(planner, id) == "sent"))
    emails = since.outgoing_calls("MAIL")
    expect emails.size == 2
    for id in [2, 3] {
      expect emails.any(email => email.contains("Amendment {id} ("))
    }

    for email in emails {
      expect email.contains("You have 9h 00m of rest")
      expect email.contains("Old times: Wed 2 Jun 2027 14:00 BST to Wed 2 Jun 2027 22:00 BST")
      expect email.contains("New times: Wed 2 Jun 2027 12:00 BST to Wed 2 Jun 2027 20:00 BST")
    }

    expect planner.get("/amendments/2").int_at("notices.0.rests.0.minutes") == 660
  })
}

test "an email gives the planned times of a duty that another amendment has moved" {
  with_server(() => {
    planner = planner_with_roster([("ann", a5)])
    since = checkpoint()
    expect amend(planner, [("A1", "2027-06-01T12:00", "2027-06-01T20:00")]).int_at("notices.size")
      == 0
    _ = amend(planner, [("A2", "2027-06-02T06:00", "2027-06-02T16:00")])

    email = only_email(planner, 2, since)
    expect email.contains("You have 10h 00m of rest") and not email.contains("Unchanged")
    expect email.contains("Old times: Tue 1 Jun 2027 08:00 BST to Tue 1 Jun 2027 16:00 BST")
    expect email.contains("New times: Tue 1 Jun 2027 12:00 BST to Tue 1 Jun 2027 20:00 BST")
    for times in ["old_times", "new_times"] {
      expect planner.get("/amendments/2").json_at("notices.0.rests.0.last.{times}")
        == `{"sign_on":"2027-06-01T12:00+01:00","sign_off":"2027-06-01T20:00+01:00"}`
    }
  })
}

test "an email shows a duty as new if another amendment handed it over" {
  with_server(() => {
    planner = planner_with_roster([("ed", e3)])
    since = checkpoint()
    expect hand_over(planner, "A2", "ed").int_at("notices.size") == 0
    _ = amend(planner, [("E3", "2027-06-03T02:00", "2027-06-03T10:00")])

    email = only_email(planner, 2, since)
    expect email.contains("You have 10h 00m of rest")
    expect email.contains(
      "New to your diagram: Wed 2 Jun 2027 08:00 BST to Wed 2 Jun 2027 16:00 BST"
    )
  })
}

test "an email calls a duty unchanged if it's as planned" {
  with_server(() => {
    planner = planner_with_roster([("ann", a5)])
    since = checkpoint()
    _ = amend(planner, [late_a1])
    expect only_email(planner, 1, since).contains("Unchanged: Wed 2 Jun 2027 08:00 BST")
  })
}

test "a retried email isn't sent if the rest is no longer short" {
  with_played_relay(() => {
    planner = planner_who_warned_ann()
    relay.fail_email(planner, 1)

    _ = amend(planner, [("A2", "2027-06-02T11:00", "2027-06-02T19:00")])
    _ = save_crew(planner, "ann", "ann.lee@example.com")
    expect planner.post("/notices/1/retry", "").status() == 204
    expect relay.stays_away()
    expect planner.get("/notices?status=not_needed").int_at("items.0.id") == 1
    expect planner.post("/notices/1/retry", "").status() == 409

    _ = amend(planner, [], supersedes: 2)
    email = relay.accept_email()
    expect email.contains("Amendment 3 (") and email.contains("You have 10h 00m of rest")
    expect relay.stays_away() and status_of(planner, 1) == "not_needed"
  })
}

test "an email whose times change while the relay is taking it is tried again" {
  with_played_relay(() => {
    planner = planner_who_warned_ann()
    relay.await_data()
    _ = amend(planner, [("A2", "2027-06-02T09:00", "2027-06-02T17:00")])
    expect not relay.take_text()

    email = relay.accept_email()
    expect email.contains("You have 11h 00m of rest")
    expect email.contains("Old times: Wed 2 Jun 2027 08:00 BST")
    expect email.contains("New times: Wed 2 Jun 2027 09:00 BST")
    expect relay.stays_away() and status_of(planner, 1) == "sent"
  })
}

test "a waiting email leaves out the rest before a duty that has been removed" {
  with_server(() => {
    planner = signed_in("admin")
    _ = save_crew(planner, "cy", "cy@example.com")
    _ = add_duties(planner, "cy", [
      ("cy-1", "2027-06-01T08:00", "2027-06-01T16:00"),
      ("cy-2", "2027-06-02T08:00", "2027-06-02T16:00"),
      ("cy-3", "2027-06-03T08:00", "2027-06-03T16:00"),
    ])

    since = checkpoint()
    set_peer("smtp", :down)
    _ = amend(planner, [("cy-2", "2027-06-02T03:00", "2027-06-02T22:00")])
    expect planner.delete("/duties/cy-3").status() == 204
    set_peer("smtp", :ok)

    expect becomes_true(5m, () => status_of(planner, 1) == "sent")
    [email] = since.outgoing_calls("MAIL") else panic("there's one email")
    expect email.contains("You have 11h 00m of rest") and email.body.count("of rest between") == 1
    shown = planner.get("/amendments/1")
    expect [0, 1].map(at => shown.int_at("notices.0.rests.{at}.minutes")) == [660, 600]
  })
}

test "an email that changes after three days isn't given up, and says when it was written" {
  with_played_relay(() => {
    planner = planner_who_warned_ann()
    relay.await_data()
    scenarios.move_clock(73h)
    _ = amend(planner, [("A2", "2027-06-02T09:00", "2027-06-02T17:00")])
    expect not relay.take_text()
    expect relay.accept_email().contains("These were your times at Thu 4 Mar 2027 10:00 GMT")
  })
}

test "an email that's both superseded and no longer needed shows as superseded" {
  with_played_relay(() => {
    planner = planner_who_warned_ann()
    relay.await_data()
    Meanwhile.restore_rest.apply(planner)
    _ = amend(planner, [], supersedes: 1)
    expect not relay.take_text() and status_of(planner, 1) == "superseded"
  })
}

test "an email goes by its amendment's minimum, though the setting has since changed" {
  with_server(() => {
    set_peer("smtp", :down)
    planner = planner_who_warned_ann()
    scenarios.wait(5s)
    scenarios.kill()
    scenarios.start(["MINIMUM_REST=9h"])
    set_peer("smtp", :ok)
    expect becomes_true(5m, () => status_of(planner, 1) == "sent")
  })
}

// Each way that a planner can change Ann's diagram, once `planner_who_warned_ann` has.
type Meanwhile =
  | lengthen_rest
  | shorten_rest
  | restore_rest
  | move_far_end
  | swap_duties
  | add_between
  | add_elsewhere
  | remove_first
  | remove_second
  | replace_second
  | cancel_second
  | hand_over_second

fn Meanwhile.apply(self, planner: TestClient) {
  if self is :replace_second { Meanwhile.remove_second.apply(planner) }
  if self is :hand_over_second { _ = save_crew(planner, "ed", "ed@example.com") }
  reply = match self {
    :lengthen_rest => amend(planner, [("A2", "2027-06-02T09:59", "2027-06-02T16:00")])
    :shorten_rest => amend(planner, [("A2", "2027-06-01T22:00", "2027-06-02T16:00")])
    :restore_rest => amend(planner, [("A2", "2027-06-02T10:00", "2027-06-02T16:00")])
    :move_far_end => amend(planner, [("A2", "2027-06-02T08:00", "2027-06-02T17:00")])
    :swap_duties => amend(planner, [("A2", "2027-05-31T08:00", "2027-05-31T16:00")])
    :add_between => add_duties(planner, "ann", [("x", "2027-06-02T01:00", "2027-06-02T02:00")])
    :add_elsewhere => add_duties(planner, "ann", [("x", "2027-06-02T18:00", "2027-06-02T19:00")])
    :remove_first => planner.delete("/duties/A1")
    :remove_second => planner.delete("/duties/A2")
    :replace_second => add_duties(planner, "ann", [("x", "2027-06-02T08:00", "2027-06-02T16:00")])
    :cancel_second => cancel(planner, "A2")
    :hand_over_second => hand_over(planner, "A2", "ed")
  }

  expect reply.status() < 300
}

// Ann is left with short rests of these lengths, after A1 or before A2.
table minutes_left(change: Meanwhile) -> List<Int> {
  :lengthen_rest => [719]
  :shorten_rest  => [0]
  :move_far_end or :add_elsewhere or :replace_second => [600]
  :add_between   => [180, 360]
  else           => []
}

// From a time such as 2027-06-02T08:00+01:00.
fn in_words(time: Str) -> Text {
  "{if time.starts_with("2027-06-01") { "Tue 1" } else { "Wed 2" }} Jun 2027 {time[11..16]} BST"
}

// The email gives these rests, and each duty in it has the times that Ann's diagram now shows.
fn expect_true_to_diagram(planner: TestClient, email: Str, minutes: [Int]) {
  diagram = planner.get("/crew/ann")
  var present = Map<Text, Text>()
  for at in 0..diagram.int_at("duties.size") {
    times = ["on", "off"].map(end => in_words(diagram.text_at("duties.{at}.sign_{end}")))
    present[diagram.text_at("duties.{at}.id")] = times.join(" to ")
  }

  rests = email.split_text("You have ").list()
  expect rests.size == 1 + minutes.size
  for at, rest in rests[1..] {
    expect rest.starts_with("{minutes[at] / 60}h {(minutes[at] % 60).zero_pad(2)}m")
    for duty in rest.split_text("  Duty ").list()[1..] {
      times = present[duty.lines()[0]]
      expect duty.contains("New times: {times}") or duty.contains("Unchanged: {times}")
    }
  }
}

test "whatever changes while the relay is taking an email, only a true one is completed" {
  change = each(Meanwhile.all)
  with_played_relay(() => {
    planner = planner_who_warned_ann()
    relay.await_data()
    change.apply(planner)
    minutes = minutes_left(change)
    if change is :add_elsewhere {
      expect relay.take_text()
      return
    }

    expect not relay.take_text()
    if minutes.is_empty() {
      expect status_of(planner, 1) == "not_needed"
      return
    }

    // An amendment that shortens the rest has an email of its own.
    for _ in 0..if change is :shorten_rest { 2 } else { 1 } {
      expect_true_to_diagram(planner, relay.accept_email(), minutes)
    }

    expect becomes_true(1s, () => status_of(planner, 1) == "sent")
  })
}
