// These write to the tables directly, as a slip in the server or another program might.
import sql
import server/db { Schema }
import server/scenarios
import server/test_db
import ./helpers { amend, signed_in, with_server }
import ./main
import ./roster { add_driver }

with scenarios

// Sends the statements in one transaction, and returns why that was refused.
fn refusal(statements: [sql.Statement]) -> Text? {
  with db.Pool = db.new_pool(), db.Db = test_db.of_scene() {
    db.transaction_no_retry(
      tx => for statement in statements { tx.execute(statement) }
    ) catch failure {
      return "{failure}"
    }
  }

  none
}

fn is_refused(why: Str, statements: [sql.Statement]) -> Bool {
  refusal(statements) is some(reason) and reason.contains(why)
}

// Hours into 2 March 2027. The duties that `add_driver` adds run from 12 to 20, and from 34 to 42.
fn hour(count: Int) -> Moment { Moment.from_seconds(1_803_945_600) + 1h * count }

fn new_duty(id: Str, on: Int, off: Int) -> sql.Statement {
  "insert into duty (id, crew_id, sign_on, sign_off) values ({id}, 'ann', {hour(on)}, {hour(off)})"
}

test "the database refuses a new or a moved duty exactly when it would overlap another" {
  is_new = each(true, false)
  with_server(() => {
    planner = signed_in("admin")
    for id in ["ann", "bo"] { add_driver(planner, id) }
    _ = amend(planner, [("ann-1", "2027-03-02T15:00", "2027-03-02T23:00")])
    expect refusal([new_duty("x", 100, 101)]) is none

    hours = [12, 15, 20, 23, 34, 38, 42, 46]
    for at, on in hours {
      for off in hours[at + 1..] {
        write: List<sql.Statement> = if is_new {
          ["delete from duty where id = 'x'", new_duty("x", on, off)]
        } else {
          ["update duty set sign_on = {hour(on)}, sign_off = {hour(off)} where id = 'x'"]
        }

        if [(15, 23), (34, 42)].all(((from, to)) => off <= from or to <= on) {
          expect refusal(write) is none
        } else {
          expect is_refused("never_overlaps", write)
        }
      }
    }

    expect planner.get("/crew/ann").int_at("duties.size") == 3
  })
}

test "the database refuses new duties that only overlap each other" {
  (on, off) = each((50, 60), (52, 54), (59, 70))
  with_server(() => {
    add_driver(signed_in("admin"), "ann")
    expect is_refused("never_overlaps", [new_duty("x", 50, 60), new_duty("y", on, off)])
  })
}

test "the database keeps a shifted duty to its amendment, and off another duty" {
  with_server(() => {
    planner = signed_in("admin")
    add_driver(planner, "ann")

    // The first duty takes the second's planned place.
    _ = amend(planner, [("ann-2", "2027-03-04T10:00", "2027-03-04T18:00")])
    _ = amend(planner, [("ann-1", "2027-03-03T09:00", "2027-03-03T17:00")])
    before = planner.get("/crew/ann").body

    expect is_refused("never_overlaps", [
      "update duty set amendment_id = null, shifted_on = null, shifted_off = null where id = 'ann-2'",
    ])
    expect is_refused("a value is invalid", ["update duty set amendment_id = null"])
    expect is_refused("a link to another record", [
      "update duty set shifted_off = shifted_off + interval '1h'",
    ])
    expect is_refused("shifts_nothing", ["update amendment set superseded_by = 2 where id = 1"])
    expect planner.get("/crew/ann").body == before
  })
}

// Amendment 1 hands a duty to this crew member at its planned times, or else cancels it.
fn send_away(id: Str, crew_id: Str?) -> List<sql.Statement> {
  is_canceled = crew_id is none
  [
    "insert into amendment (id, title, loaded_by, minimum_rest_minutes) select 1, 'Works', id, 720 from st_member",
    "insert into shift select 1, id, sign_on, sign_off, {crew_id}, false, {is_canceled} from duty where id = {id}",
    """
      update duty set amendment_id = 1, shifted_on = sign_on, shifted_off = sign_off,
        handed_to = {crew_id}, is_canceled = {is_canceled} where id = {id}
      """,
  ]
}

test "the database looks for overlaps in the diagram of whoever works a duty" {
  with_server(() => {
    planner = signed_in("admin")
    for id in ["ann", "bo"] { add_driver(planner, id) }
    expect is_refused("never_overlaps", send_away("bo-1", "ann"))

    _ = planner.delete("/duties/ann-1")
    expect refusal(send_away("bo-1", "ann")) is none
    expect is_refused("never_overlaps", [new_duty("x", 19, 21)])
  })
}

test "the database frees the place of a duty that's away, and keeps it where its amendment says" {
  crew_id: Str? = each(some("cy"), none)
  with_server(() => {
    planner = signed_in("admin")
    add_driver(planner, "ann")
    _ = helpers.save_crew(planner, "cy", "cy@example.com")
    expect refusal(send_away("ann-1", crew_id)) is none
    expect is_refused("worked_as_amended", [
      "update duty set handed_to = null, is_canceled = false",
    ])
    expect is_refused("a value is invalid", ["update duty set is_canceled = true"])

    expect refusal([new_duty("x", 12, 20)]) is none
    expect is_refused("never_overlaps", [
      """
        update duty set amendment_id = null, shifted_on = null, shifted_off = null,
          handed_to = null, is_canceled = false
        """,
    ])
  })
}

test "the database refuses to remove someone who works a duty, or has one planned" {
  id = each("ann", "cy")
  with_server(() => {
    planner = signed_in("admin")
    add_driver(planner, "ann")
    _ = helpers.save_crew(planner, "cy", "cy@example.com")
    _ = planner.delete("/duties/ann-2")
    expect refusal(send_away("ann-1", "cy")) is none

    removal: sql.Statement = "update crew set email = null where id = {id}"
    expect is_refused("have_no_duties", [removal])
    expect refusal(["delete from duty", removal]) is none
  })
}

test "two duties can take each other's places in one amendment, and go back" {
  with_server(() => {
    planner = signed_in("admin")
    add_driver(planner, "ann")
    _ = amend(planner, [
      ("ann-1", "2027-03-03T10:00", "2027-03-03T18:00"),
      ("ann-2", "2027-03-02T12:00", "2027-03-02T20:00"),
    ])

    expect planner.get("/crew/ann").text_at("duties.0.id") == "ann-2"
    _ = amend(planner, [], supersedes: 1)
    expect planner.get("/crew/ann").text_at("duties.0.id") == "ann-1"
  })
}

test "a duty that the first release shifted keeps its times" {
  first_release = Migrations.steps[..10]
  inserts: List<sql.Sql> = [
    "insert into st_member (id, name, stamp) values ('pat', 'pat', '0')",
    "insert into crew values ('ann', 'Ann', 'ann@example.com')",
    "insert into amendment (title, loaded_by, minimum_rest_minutes) values ('Works', 'pat', 720)",
    "insert into shift values (1, 'ann-1', '2027-03-02T15:00Z', '2027-03-02T23:00Z')",
    "insert into duty values ('ann-1', 'ann', '2027-03-02T12:00Z', '2027-03-02T20:00Z', 1)",
  ]

  test_db.run(
    main.main,
    first_release,
    settings: helpers.usual_settings + ["SMTP=log"],
    inserts: inserts,
    () => {
      planner = signed_in("admin")
      expect planner.get("/crew/ann").text_at("duties.0.sign_off") == "2027-03-02T23:00+00:00"
      expect planner.get("/amendments/1").json_at("shifts")
        == `[{"duty":"ann-1","sign_on":"2027-03-02T15:00+00:00","sign_off":"2027-03-02T23:00+00:00"}]`
      expect amend(planner, [], supersedes: 1).status() == 201
      expect planner.get("/crew/ann").text_at("duties.0.sign_off") == "2027-03-02T20:00+00:00"
    },
  )
}
