// The routes that load amendments, and show whom they leave short of rest.
import error
import format
import json { Json }
import sql { Row }
import server/db { Page, Tx }
import server/http { Created, SignedIn }
import server/owned
import server/verbs { Verbs }
import ./access
import ./delivery { Status }
import ./duty_times { WrittenTimes }
import ./fields { Line }
import ./loading
import ./notices { Notice }
import ./recompute { Shift }
import ./refusals
import ./reporting/short_rest { Change }
import ./shift_entry { Entry }
import ./timetable

const max_shifts = 2_000

pub fn add_routes(edit router: http.Router<Text>) {
  // The largest load reads millions of duties, and may first wait its turn behind another.
  router.with(http.Options { max_body: 1 << 20, time_limit: 2m }, group => {
    group.change_then("POST /amendments", load, show_loaded)
  })

  router.read("GET /amendments", list)
  router.query("GET /amendments/:id", show)
}

data NewAmendment is Json { title: Line, shifts: List<Entry>, supersedes: Int? = none }

fn load(planner: SignedIn<Text>, edit tx: Tx, new: NewAmendment) -> http.Noted<db.NoNote, Int> {
  claim before timetable.diagram_of(_, _) { access.take_turn returned _ }

  error.check(new.shifts.size <= max_shifts, "an amendment shifts at most {max_shifts} duties")
  error.check(
    not new.shifts.is_empty() or new.supersedes is not none,
    "an amendment has to shift a duty, or supersede another",
  )

  turn = access.take_turn(edit tx)
  named: List<Text> = new.shifts.filter_map(entry => entry.crew)
  known_crew = timetable.crew_among(edit tx, turn, named)
  var shifts = Map<Text, Shift>()
  for at, entry in new.shifts {
    if shifts.has(entry.duty) {
      fail refusals.invalid_field("shifts[{at}].duty", "is listed twice")
    }

    shifts[entry.duty] = entry.read("shifts[{at}]", known_crew)
  }

  id = loading.load(edit tx, turn, planner.id, loading.Draft {
    title: new.title,
    shifts,
    supersedes: new.supersedes,
  })

  http.Noted { note: (), reply: id }
}

data Summary is Row {
  id: Int,
  title: Text,
  loaded_by: Text,
  loaded_at: Moment,
  minimum_rest_minutes: Int,
  superseded_by: Int?,
}

Summary is Json { writes_null = true }

fn list(_: SignedIn<Text>, paging: owned.Wanted<100>) -> Page<Summary> {
  db.page<Summary>(access.amendments(), "id desc", paging.page())
}

data ChangeView { duty: Text, old_times: WrittenTimes?, new_times: WrittenTimes }
ChangeView is Json { writes_null = true }

data RestView is Json { minutes: Int, last: ChangeView, next: ChangeView }

data NoticeView is Json {
  id: Int,
  crew_id: Text,
  name: Text,
  status: Status,
  rests: List<RestView>,
}

data Report is Json {
  summary: format.Flat<Summary>,
  shifts: List<Entry>,
  notices: List<NoticeView>,
}

fn show_loaded(_: SignedIn<Text>, edit tx: Tx, id: Int) -> Created<Report>? {
  Created(try report(edit tx, id))
}

fn show(_: SignedIn<Text>, edit tx: Tx, id: Int) -> Report { error.found(report(edit tx, id)) }

fn report(edit tx: Tx, id: Int) -> Report? {
  summary = try tx.find<Summary>(access.amendments(), id)
  shifts = timetable.shifts_of(edit tx, id).map((duty, shift) => Entry.of(duty, shift))
  Report {
    summary: format.Flat(summary),
    shifts,
    notices: notices.of_amendment(edit tx, id).map(notice_view),
  }
}

fn notice_view(notice: Notice) -> NoticeView {
  rests = notice.rests.value.map(found => RestView {
    minutes: found.length() / 1m,
    last: change_view(found.last),
    next: change_view(found.next),
  })

  NoticeView {
    id: notice.id,
    crew_id: notice.crew_id,
    name: notice.name,
    status: notice.status,
    rests,
  }
}

fn change_view(change: Change) -> ChangeView {
  ChangeView {
    duty: change.duty_id,
    old_times: change.old_times.map(times => duty_times.write(times)),
    new_times: duty_times.write(change.new_times),
  }
}
