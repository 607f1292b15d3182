// How a statement reaches each table. All planners work on the same timetable, so no row has an
// owner.
import sql
import server/tables

pub type Crew {}
Crew is tables.Shared { name = "crew" }

pub fn crew() -> sql.Writable<Crew, sql.Everyone> { Crew.rows() }
