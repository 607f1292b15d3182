// How a statement reaches each table. All planners work on the same timetable, so no row has an
// owner.
import sql
import server/db { Tx }
import server/row
import server/tables

pub type Crew {}
Crew is tables.Shared { name = "crew" }

pub fn crew() -> sql.Rows<Crew> { Crew.rows().where("email is not null").read_only() }

// This also has those who have been removed, whose rows stay for their shifts and notices.
pub fn crew_on_record() -> sql.Writable<Crew, sql.Everyone> { Crew.rows() }

pub type Duties {}

Duties is tables.Shared {
  name = "duty"
  fixed = ["crew_id"]
}

pub fn duties() -> sql.Rows<Duties> { Duties.rows().read_only() }

pub type Amendments {}
Amendments is tables.Shared { name = "amendment" }

pub fn amendments() -> sql.Rows<Amendments> { Amendments.rows().read_only() }

// Returns whether the amendment is current. Nothing can supersede it until this transaction ends.
// A shared lock would do, but a stream of those could keep a planner's load waiting.
pub fn lock_amendment(edit tx: Tx, id: Int) -> Bool {
  row.required(
    tx.one<Bool>(
      "select superseded_by is null from {Amendments.rows()} where id = {id} for no key update"
    )
  )
}

pub type Shifts {}
Shifts is tables.Shared { name = "shift" }

pub fn shifts() -> sql.Rows<Shifts> { Shifts.rows().read_only() }

pub type Notices {}

Notices is tables.Shared {
  name = "notice"
  fixed = ["amendment_id", "crew_id"]
}

pub fn notices() -> sql.Rows<Notices> { Notices.rows().read_only() }

// main.stet says which functions may call this.
pub fn writable_notices() -> sql.Writable<Notices, sql.Everyone> { Notices.rows() }

// Its one row is only there to be locked.
type Timetable {}
Timetable is tables.Shared { name = "timetable" }

// Changes to the timetable take turns, across all copies of the server, so that a diagram which
// one has checked is still valid when it commits. Take the turn before reading any diagram, or
// checking that someone is a crew member.
pub check Turn {}

pub fn take_turn(edit tx: Tx) -> Turn {
  _ = row.required(tx.one<Int>("select id from {Timetable.rows()} for update"))
  Turn {}
}

pub fn Turn.duties(self) -> sql.Writable<Duties, sql.Everyone> { Duties.rows() }
pub fn Turn.amendments(self) -> sql.Writable<Amendments, sql.Everyone> { Amendments.rows() }
pub fn Turn.shifts(self) -> sql.Writable<Shifts, sql.Everyone> { Shifts.rows() }
