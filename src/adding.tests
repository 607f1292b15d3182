// Adding duties beside one that an amendment has shifted.
import server/scenarios { TestClient, becomes_true, checkpoint, consistently }
import ./helpers { add_duties, amend, save_crew, signed_in, status_of, with_server }

with scenarios

// Di's only duty is planned for 6 June, from 12:00 to 20:00. Amendment 1 gives it these times.
fn planner_who_shifted_di(on: Str, off: Str) -> TestClient {
  planner = signed_in("admin")
  _ = save_crew(planner, "di", "di@example.com")
  _ = add_duties(planner, "di", [("di-6", "2027-06-06T12:00", "2027-06-06T20:00")])
  (sign_on, sign_off) = ("2027-06-06T{on}", "2027-06-06T{off}")
  expect amend(planner, [("di-6", sign_on, sign_off)]).int_at("notices.size") == 0
  planner
}

const day_before: helpers.Timed = ("di-5", "2027-06-05T15:00", "2027-06-05T23:00")
const day_after: helpers.Timed = ("di-7", "2027-06-07T09:00", "2027-06-07T17:00")

test "each rest that a shift leaves short beside an added duty is shown, and the first is emailed" {
  with_server(() => {
    planner = planner_who_shifted_di("10:00", "22:00")
    since = checkpoint()
    first = add_duties(planner, "di", [day_after])
    expect first.status() == 200
    expect first.json_at("short_rests") == `[{"minutes":660,"amendment_id":1,"notice_id":1}]`

    expect becomes_true(10s, () => status_of(planner, 1) == "sent")
    notices = planner.get("/amendments/1").json_at("notices")
    expect planner.get("/amendments/1").int_at("notices.0.id") == 1
    email = scenarios.last_as_reply(since.outgoing_calls("MAIL di@example.com"))
    expect email.contains("You have 11h 00m of rest")
    expect email.contains("Old times: Sun 6 Jun 2027 12:00 BST to Sun 6 Jun 2027 20:00 BST")
    expect email.contains("New times: Sun 6 Jun 2027 10:00 BST to Sun 6 Jun 2027 22:00 BST")

    second = add_duties(planner, "di", [day_before])
    expect second.status() == 200
    expect second.json_at("short_rests") == `[{"minutes":660,"amendment_id":1,"notice_id":null}]`
    expect planner.get("/crew/di").text_at("duties.0.id") == "di-5"
    expect consistently(1m, () => since.outgoing_calls("MAIL").size == 1)
    expect planner.get("/amendments/1").json_at("notices") == notices
  })
}

test "a rest that's long enough, or that the shift has lengthened, warns nobody" {
  (shift, added) = each(
    (("10:00", "22:00"), ("2027-06-07T10:00", "2027-06-07T17:00")),
    (("11:00", "19:00"), ("2027-06-07T06:00", "2027-06-07T14:00")),
  )

  with_server(() => {
    planner = planner_who_shifted_di(shift.0, shift.1)
    since = checkpoint()
    expect add_duties(planner, "di", [("di-7", added.0, added.1)]).status() == 204
    expect consistently(1m, () => since.outgoing_calls("MAIL").is_empty())
    expect planner.get("/notices").int_at("items.size") == 0
  })
}

// Hours into 5 June 2027.
fn hour(count: Int) -> Text { "2027-06-0{5 + count / 24}T{(count % 24).zero_pad(2)}:00" }

// The rests in the notice of an amendment that shifts duty a, or none if it has no notice. Duty
// b is added either before the load or after it. Both duties are then removed.
fn warning(planner: TestClient, shifted_on: Int, added_on: Int, is_roster_first: Bool) -> Text? {
  (on, off) = (hour(shifted_on), hour(shifted_on + 8))
  (roster_on, roster_off) = (hour(added_on), hour(added_on + 8))
  roster: [helpers.Timed] = [("b", roster_on, roster_off)]
  _ = add_duties(planner, "di", [("a", "2027-06-06T12:00", "2027-06-06T20:00")])
  if is_roster_first { expect add_duties(planner, "di", roster).status() == 204 }
  id = amend(planner, [("a", on, off)]).int_at("id")
  if not is_roster_first { expect add_duties(planner, "di", roster).status() < 300 }

  report = planner.get("/amendments/{id}")
  for duty in ["a", "b"] { _ = planner.delete("/duties/{duty}") }
  _ = amend(planner, [], supersedes: id)
  if report.int_at("notices.size") == 0 { none } else { report.json_at("notices.0.rests") }
}

test "a crew member gets the same warning, whether the roster or the amendment comes first" {
  shifted_on = each(6, 34, 36, 38, 66)
  with_server(() => {
    planner = signed_in("admin")
    _ = save_crew(planner, "di", "di@example.com")
    for added_on in [14, 15, 16, 18, 26, 46, 54, 56, 57, 58] {
      expect warning(planner, shifted_on, added_on, is_roster_first: false)
        == warning(planner, shifted_on, added_on, is_roster_first: true)
    }
  })
}
