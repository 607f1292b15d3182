// The routes for drivers and guards, and their diagrams.
import error
import json { Json }
import smtp
import sql { Row }
import server/db { Page, Tx }
import server/http { SignedIn }
import server/owned
import server/verbs { Verbs }
import ./access
import ./adding
import ./deliveries
import ./diagram { Duty }
import ./duty_times { WrittenTimes }
import ./fields { Code, Line }
import ./policy
import ./refusals
import ./timetable

pub fn add_routes(edit router: http.Router<Text>) {
  router.change("PUT /crew/:id", save_member)
  router.change("DELETE /crew/:id", remove_member)
  router.read("GET /crew", list_members)
  router.query("GET /crew/:id", show_diagram)
  router.with(
    http.Options { max_body: 1 << 20 },
    group => group.change("POST /crew/:id/duties", add_duties),
  )
  router.change("DELETE /duties/:id", remove_duty)
}

type Email = Text where smtp.Address.parse_international(it) is not none, "must be an email address"

data Details is Json { name: Line, email: Email }

fn save_member(_: SignedIn<Text>, edit tx: Tx, id: Code, details: Details) {
  tx.execute("""
    insert into {access.crew_on_record()} (id, name, email)
    values ({id}, {details.name}, {details.email})
    on conflict (id) do update set name = excluded.name, email = excluded.email
    """)
}

fn remove_member(_: SignedIn<Text>, edit tx: Tx, id: Code) {
  claim if succeeds {
    timetable.remove_diagram(_, _, id) returned _ and deliveries.dismiss_all_to(_, id) returned _
  }

  turn = access.take_turn(edit tx)
  timetable.remove_diagram(edit tx, turn, id)
  tx.must_change(
    "update {access.crew_on_record()} set email = null where id = {id} and email is not null"
  )

  deliveries.dismiss_all_to(edit tx, id)
}

data Member is Json, Row { id: Text, name: Text, email: Text }

// The check of this SQL only knows that there's an address if it's told so here.
fn members() -> sql.Rows<Member> {
  "select id, name, email from {access.crew()} where email is not null"
}

fn list_members(_: SignedIn<Text>, paging: owned.Wanted<100>) -> Page<Member> {
  db.page<Member>(members(), "id", paging.page())
}

data DutyView {
  id: Text,
  sign_on: Text,
  sign_off: Text,
  amendment_id: Int?,
  minutes_of_rest_before: Int?,
  is_rest_short: Bool,
}

DutyView is Json { writes_null = true }

data AwayView { id: Text, amendment_id: Int?, crew_id: Text? }
AwayView is Json { writes_null = true }

data DiagramView is Json {
  id: Text,
  name: Text,
  email: Text,
  duties: List<DutyView>,
  away: List<AwayView>,
}

fn show_diagram(_: SignedIn<Text>, edit tx: Tx, id: Code) -> DiagramView {
  member = error.found(tx.find<Member>(members(), id))
  current = timetable.diagram_of(edit tx, id)
  var duties = List<DutyView>()
  for at, duty in current.duties {
    WrittenTimes { sign_on, sign_off } = duty_times.write(duty.times)
    rest = current.rest_before(at)
    duties.push(DutyView {
      id: duty.id,
      sign_on,
      sign_off,
      amendment_id: duty.amendment_id,
      minutes_of_rest_before: rest.map(length => length / 1m),
      is_rest_short: rest is some(length) and length < policy.current().minimum_rest,
    })
  }

  away = current.away.map(duty => AwayView {
    id: duty.id,
    amendment_id: duty.amendment_id,
    crew_id: duty.crew_id,
  })

  DiagramView { id, name: member.name, email: member.email, duties, away }
}

data NewDuty is Json { id: Code, sign_on: Text, sign_off: Text }
data NewDuties is Json { duties: List<NewDuty> }

data RestView { minutes: Int, amendment_id: Int, notice_id: Int? }
RestView is Json { writes_null = true }

// A plain Response wouldn't be kept for a request that repeats an idempotency key.
data Added { short_rests: List<RestView> }

Added is http.Reply {
  fn respond(take self) -> http.Response {
    if @short_rests.is_empty() { return http.empty(204) }
    http.json(200, json.object().put("short_rests", @short_rests).finish())
  }
}

fn add_duties(_: SignedIn<Text>, edit tx: Tx, id: Code, new: NewDuties) -> Added {
  turn = access.take_turn(edit tx)
  if not timetable.crew_among(edit tx, turn, [id]).has(id) { fail error.not_found() }
  var duties = List<Duty>(), ids = Set<Text>()
  for at, duty in new.duties {
    if not ids.add(duty.id) {
      fail refusals.invalid_field("duties[{at}].id", "is listed twice")
    }

    duties.push(
      Duty.as_planned(duty.id, id, duty_times.read("duties[{at}]", duty.sign_on, duty.sign_off))
    )
  }

  short_rests = adding.add(edit tx, turn, id, duties).map(found => RestView {
    minutes: found.length / 1m,
    amendment_id: found.amendment_id,
    notice_id: found.notice_id,
  })

  Added { short_rests }
}

fn remove_duty(_: SignedIn<Text>, edit tx: Tx, id: Code) {
  turn = access.take_turn(edit tx)
  timetable.remove_duty(edit tx, turn, id)
}
