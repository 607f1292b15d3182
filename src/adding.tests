// Adding duties beside one that an amendment has shifted.
import tasks
import server/scenarios { TestClient, becomes_true, checkpoint, consistently }
import ./helpers { add_duties, amend, save_crew, signed_in, status_of, with_server }
import ./relay { with_played_relay }
import ./roster { a5, late_a1, planner_who_warned_ann, planner_with_roster }

with scenarios

// Di's only duty is planned for 6 June, from 12:00 to 20:00. Amendment 1 gives it these times.
fn planner_who_shifted_di(on: Str, off: Str) -> TestClient {
  planner = signed_in("admin")
  _ = save_crew(planner, "di", "di@example.com")
  _ = add_duties(planner, "di", [("di-6", "2027-06-06T12:00", "2027-06-06T20:00")])
  (sign_on, sign_off) = ("2027-06-06T{on}", "2027-06-06T{off}")
  expect amend(planner, [("di-6", sign_on, sign_off)]).int_at("notices.size") == 0
  planner
}

const day_before: helpers.Timed = ("di-5", "2027-06-05T15:00", "2027-06-05T23:00")
const day_after: helpers.Timed = ("di-7", "2027-06-07T09:00", "2027-06-07T17:00")

test "each rest that a shift leaves short beside an added duty is shown, and the first is emailed" {
  with_server(() => {
    planner = planner_who_shifted_di("10:00", "22:00")
    since = checkpoint()
    first = add_duties(planner, "di", [day_after])
    expect first.status() == 200
    expect first.json_at("short_rests") == `[{"minutes":660,"amendment_id":1,"notice_id":1}]`

    expect becomes_true(10s, () => status_of(planner, 1) == "sent")
    notices = planner.get("/amendments/1").json_at("notices")
    expect planner.get("/amendments/1").int_at("notices.0.id") == 1
    email = scenarios.last_as_reply(since.outgoing_calls("MAIL di@example.com"))
    expect email.contains("You have 11h 00m of rest")
    expect email.contains("Old times: Sun 6 Jun 2027 12:00 BST to Sun 6 Jun 2027 20:00 BST")
    expect email.contains("New times: Sun 6 Jun 2027 10:00 BST to Sun 6 Jun 2027 22:00 BST")

    second = add_duties(planner, "di", [day_before])
    expect second.status() == 200
    expect second.json_at("short_rests") == `[{"minutes":660,"amendment_id":1,"notice_id":null}]`
    expect planner.get("/crew/di").text_at("duties.0.id") == "di-5"
    expect consistently(1m, () => since.outgoing_calls("MAIL").size == 1)
    expect planner.get("/amendments/1").json_at("notices") == notices
  })
}

test "a rest that's long enough, or that the shift has lengthened, warns nobody" {
  (shift, added) = each(
    (("10:00", "22:00"), ("2027-06-07T10:00", "2027-06-07T17:00")),
    (("11:00", "19:00"), ("2027-06-07T06:00", "2027-06-07T14:00")),
  )

  with_server(() => {
    planner = planner_who_shifted_di(shift.0, shift.1)
    since = checkpoint()
    expect add_duties(planner, "di", [("di-7", added.0, added.1)]).status() == 204
    expect consistently(1m, () => since.outgoing_calls("MAIL").is_empty())
    expect planner.get("/notices").int_at("items.size") == 0
  })
}

test "a duty that's added in a shifted one's planned place has a new rest" {
  with_server(() => {
    planner = planner_who_shifted_di("02:00", "08:00")
    added = add_duties(planner, "di", [("x", "2027-06-06T19:00", "2027-06-06T23:00")])
    expect added.int_at("short_rests.0.minutes") == 11 * 60
  })
}

test "each amendment goes by its own minimum, and has one notice for all of its rests" {
  with_server(() => {
    planner = planner_who_shifted_di("10:00", "22:00")
    scenarios.kill()
    scenarios.start(["MINIMUM_REST=10h"])
    _ = add_duties(planner, "di", [("di-4", "2027-06-04T12:00", "2027-06-04T20:00")])
    _ = amend(planner, [("di-4", "2027-06-04T10:00", "2027-06-05T06:00")])

    // This leaves 11 hours before di-4, which is enough for amendment 2.
    earliest: helpers.Timed = ("di-3", "2027-06-03T15:00", "2027-06-03T23:00")
    added = add_duties(planner, "di", [day_after, earliest, day_before])
    expect added.int_at("short_rests.size") == 3
    for at, (minutes, amendment_id) in [(540, 2), (660, 1), (660, 1)] {
      expect added.int_at("short_rests.{at}.minutes") == minutes
      expect added.int_at("short_rests.{at}.amendment_id") == amendment_id
      expect added.int_at("short_rests.{at}.notice_id")
        == planner.get("/amendments/{amendment_id}").int_at("notices.0.id")
    }

    expect planner.get("/amendments/1").int_at("notices.0.rests.size") == 2
  })
}

test "a notice that wasn't needed is sent once its duty is added again" {
  with_server(() => {
    planner = planner_who_shifted_di("10:00", "22:00")
    since = checkpoint()
    scenarios.set_peer("smtp", :down)
    _ = add_duties(planner, "di", [day_after])
    scenarios.wait(2s)
    _ = planner.delete("/duties/di-7")
    scenarios.set_peer("smtp", :ok)
    expect becomes_true(5m, () => status_of(planner, 1) == "not_needed")

    expect add_duties(planner, "di", [day_after]).json_at("short_rests.0.notice_id") == "1"
    expect becomes_true(1m, () => status_of(planner, 1) == "sent")
    expect consistently(1m, () => since.outgoing_calls("MAIL").size == 1)
  })
}

test "a planner who repeats a request gets the same reply, with any short rests" {
  (sign_off, status) = each(("22:00", 200), ("21:00", 204))
  with_server(() => {
    planner = planner_who_shifted_di("10:00", sign_off).with_header("idempotency-key", "k")
    replies = [1, 2].map(_ => add_duties(planner, "di", [day_after]))
    expect replies.all(reply => reply.status() == status and reply.body == replies[0].body)
    if status == 200 { expect replies[1].int_at("short_rests.0.notice_id") == 1 }
  })
}

test "when two planners add duties at once, both see their short rest, and one email goes" {
  with_server(() => {
    planner = planner_who_shifted_di("10:00", "22:00")
    since = checkpoint()
    days = [day_before, day_after]
    replies =
      simulate(only: [], () => tasks.map_index(2, i => add_duties(planner, "di", [days[i]])))
    expect becomes_true(10s, () => status_of(planner, 1) == "sent")
    [email] = since.outgoing_calls("MAIL") else panic("there's one email")

    // The first planner's email may pass its last check before the second adds their duty.
    for at, reply in replies {
      is_emailed = email.contains("Duty {days[at].0}")
      expect reply.json_at("short_rests.0.notice_id") == if is_emailed { "1" } else { "null" }
    }
  })
}

test "when adding a duty races with superseding, the current amendment warns of it" {
  with_server(() => {
    planner = planner_who_shifted_di("10:00", "22:00")
    _ = simulate(
      only: [],
      () => tasks.all(
        () => add_duties(planner, "di", [day_after]),
        () => amend(planner, [("di-6", "2027-06-06T10:00", "2027-06-06T23:00")], supersedes: 1),
      ),
    )

    expect planner.get("/amendments/2").int_at("notices.0.rests.0.minutes") == 600
    expect becomes_true(10s, () => status_of(planner, 2) == "sent")
  })
}

// Hours into 5 June 2027.
fn hour(count: Int) -> Text { "2027-06-0{5 + count / 24}T{(count % 24).zero_pad(2)}:00" }

// The rests in the notice of an amendment that shifts duty a, or none if it has no notice. Duty
// b is added either before the load or after it. Both duties are then removed.
fn warning(planner: TestClient, shifted_on: Int, added_on: Int, is_roster_first: Bool) -> Text? {
  (on, off) = (hour(shifted_on), hour(shifted_on + 8))
  (roster_on, roster_off) = (hour(added_on), hour(added_on + 8))
  roster: [helpers.Timed] = [("b", roster_on, roster_off)]
  _ = add_duties(planner, "di", [("a", "2027-06-06T12:00", "2027-06-06T20:00")])
  if is_roster_first { expect add_duties(planner, "di", roster).status() == 204 }
  id = amend(planner, [("a", on, off)]).int_at("id")
  if not is_roster_first { expect add_duties(planner, "di", roster).status() < 300 }

  report = planner.get("/amendments/{id}")
  for duty in ["a", "b"] { _ = planner.delete("/duties/{duty}") }
  _ = amend(planner, [], supersedes: id)
  if report.int_at("notices.size") == 0 { none } else { report.json_at("notices.0.rests") }
}

test "a crew member gets the same warning, whether the roster or the amendment comes first" {
  shifted_on = each(6, 34, 36, 38, 66)
  with_server(() => {
    planner = signed_in("admin")
    _ = save_crew(planner, "di", "di@example.com")
    for added_on in [14, 15, 16, 18, 26, 46, 54, 56, 57, 58] {
      expect warning(planner, shifted_on, added_on, is_roster_first: false)
        == warning(planner, shifted_on, added_on, is_roster_first: true)
    }
  })
}

// ## When the crew member already has a notice

// The minutes of each rest in amendment 1's only notice.
fn noticed_minutes(planner: TestClient) -> List<Int> {
  report = planner.get("/amendments/1")
  expect report.int_at("notices.size") == 1
  List.filled_by(
    report.int_at("notices.0.rests.size"),
    at => report.int_at("notices.0.rests.{at}.minutes"),
  )
}

// The length of each rest in an email, such as "9h 00m".
fn rests_in(email: Str) -> List<Text> {
  email.lines().filter_map(line => copy (try line.strip_prefix("You have ")).cut_text(" of").0)
}

// A2 was removed while the relay was away, so notice 1 isn't needed.
fn planner_who_removed_a2() -> TestClient {
  planner = planner_who_warned_ann([("ann", a5)])
  _ = relay.await_recipient()
  expect planner.delete("/duties/A2").status() == 204
  scenarios.close("relay")
  expect becomes_true(5m, () => status_of(planner, 1) == "not_needed")
  planner
}

const early_a2: helpers.Timed = ("A2", "2027-06-02T07:00", "2027-06-02T16:00")

test "correcting a duty queues the warning again, with the old times that it first gave" {
  with_played_relay(() => {
    planner = planner_who_removed_a2()
    added = add_duties(planner, "ann", [early_a2])
    expect added.status() == 200
    expect added.json_at("short_rests") == `[{"minutes":540,"amendment_id":1,"notice_id":1}]`
    expect status_of(planner, 1) == "queued" and noticed_minutes(planner) == [600, 540]

    email = relay.accept_email()
    expect rests_in(email) == ["9h 00m"]
    expect email.contains("Old times: Wed 2 Jun 2027 08:00 BST")
    expect email.contains("New times: Wed 2 Jun 2027 07:00 BST")
    expect relay.stays_away() and status_of(planner, 1) == "sent"
  })
}

test "a repeated warning gives a corrected duty the old times that the notice first did" {
  with_played_relay(() => {
    planner = planner_who_removed_a2()
    _ = add_duties(planner, "ann", [early_a2])
    first = "2027-06-02T08:00+01:00"
    expect planner.get("/amendments/1").text_at("notices.0.rests.1.next.old_times.sign_on") == first

    again = amend(planner, [late_a1], supersedes: 1)
    expect again.int_at("notices.0.rests.size") == 1
    expect again.text_at("notices.0.rests.0.next.old_times.sign_on") == first
  })
}

test "a notice doesn't gain a rest twice, and isn't revived by one that's long enough" {
  (sign_on, code, status) =
    each(("2027-06-02T08:00", 200, "queued"), ("2027-06-02T10:00", 204, "not_needed"))
  with_played_relay(() => {
    planner = planner_who_removed_a2()
    expect add_duties(planner, "ann", [("A2", sign_on, "2027-06-02T16:00")]).status() == code
    expect status_of(planner, 1) == status and noticed_minutes(planner) == [600]
  })
}

const late_a5: helpers.Timed = ("A5", "2027-06-05T14:00", "2027-06-05T22:00")
const a6: helpers.Timed = ("A6", "2027-06-06T02:00", "2027-06-06T10:00")

// Amendment 1 leaves Ann 10 hours of rest after A1. Adding `a6` leaves her 4 hours after A5.
fn planner_who_shifted_a1_and_a5() -> TestClient {
  planner = planner_with_roster([("ann", a5)])
  expect amend(planner, [late_a1, late_a5]).status() == 201
  planner
}

test "a waiting email gains the rest beside an added duty" {
  with_played_relay(() => {
    planner = planner_who_shifted_a1_and_a5()
    _ = relay.await_recipient()
    added = add_duties(planner, "ann", [a6])
    expect added.status() == 200
    expect added.json_at("short_rests") == `[{"minutes":240,"amendment_id":1,"notice_id":1}]`
    expect noticed_minutes(planner) == [600, 240]

    scenarios.close("relay")
    expect rests_in(relay.accept_email()) == ["10h 00m", "4h 00m"] and relay.stays_away()
  })
}

test "a failed email that gains a rest goes to the corrected address, with no retry" {
  with_played_relay(() => {
    planner = planner_who_shifted_a1_and_a5()
    relay.fail_email(planner, 1)

    _ = save_crew(planner, "ann", "ann.lee@example.com")
    expect add_duties(planner, "ann", [a6]).json_at("short_rests.0.notice_id") == "1"
    email = relay.accept_email()
    expect email.contains("<ann.lee@example.com>") and rests_in(email) == ["10h 00m", "4h 00m"]
    expect relay.stays_away() and status_of(planner, 1) == "sent"
  })
}

// How far an email has got. `taking` is before its last check, and `dropped` was stopped by it.
table Stage  | status: Str   | may_have_gone: Bool {
  waiting    | "queued"      | false
  taking     | "queued"      | false
  deferred   | "queued"      | false
  dropped    | "not_needed"  | false
  refused    | "failed"      | false
  cleared    | "sending"     | true
  accepted   | "sent"        | true
  unanswered | "unconfirmed" | true
}

fn Stage.reach(self, planner: TestClient) {
  relay.await_data()
  if self is :dropped { _ = planner.delete("/duties/A2") }
  if self is not :waiting | :taking { expect relay.take_text() == (self is not :dropped) }
  match self {
    :waiting | :unanswered => scenarios.close("relay")
    :deferred => _ = relay.say("451 try later")
    :refused => _ = relay.say("554 5.6.0 bad text")
    :accepted => _ = relay.say("250 taken")
    :taking | :dropped | :cleared => {}
  }

  expect becomes_true(1m, () => status_of(planner, 1) == @status)
}

test "an added duty's rest is emailed once, unless the amendment's email may already have gone" {
  set_time_limit(5m)
  stage = each(Stage.all)
  with_played_relay(() => {
    planner = planner_who_shifted_a1_and_a5()
    stage.reach(planner)
    before = planner.get("/amendments/1").body
    notice_id = add_duties(planner, "ann", [a6]).json_at("short_rests.0.notice_id")
    if stage.may_have_gone {
      expect notice_id == "null" and planner.get("/amendments/1").body == before
      if stage is :cleared { _ = relay.say("250 taken") }
      expect relay.stays_away()
    } else {
      expect notice_id == "1"
      if stage is :taking { expect not relay.take_text() }
      expect rests_in(relay.accept_email()).has("4h 00m")
      expect relay.stays_away() and status_of(planner, 1) == "sent"
    }
  })
}

test "an email that's revived just after its last check dropped it isn't tried twice at once" {
  with_played_relay(() => {
    planner = planner_who_warned_ann([("ann", a5)])
    Stage.dropped.reach(planner)
    _ = add_duties(planner, "ann", [early_a2])

    // Another try would take this one for cut short, and the deferred email would be lost.
    relay.await_data()
    expect relay.take_text()
    expect consistently(30s, () => status_of(planner, 1) == "sending")
    _ = relay.say("451 try later")
    expect rests_in(relay.accept_email()) == ["9h 00m"]
    expect relay.stays_away() and status_of(planner, 1) == "sent"
  })
}

test "when correcting a duty races with its email, one goes, with the new rest unless the reply says not" {
  with_server(() => {
    planner = planner_with_roster([("ann", a5)])
    since = checkpoint()
    added = simulate(only: [], () => {
      _ = amend(planner, [late_a1])
      _ = planner.delete("/duties/A2")
      reply = add_duties(planner, "ann", [early_a2])
      scenarios.wait(5s)
      reply
    })

    expect status_of(planner, 1) == "sent"
    [email] = since.outgoing_calls("MAIL") else panic("there's one email")
    is_gained = added.json_at("short_rests.0.notice_id") == "1"
    expect email.contains(if is_gained { "You have 9h 00m" } else { "You have 10h 00m" })
  })
}
