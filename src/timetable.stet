// The stored diagrams.
import error
import sql { Row }
import server/db { Tx }
import ./access { Turn }
import ./diagram { Diagram, Duty, Overlap, Times }
import ./refusals

// About eight years of work. An amendment reads the whole of each diagram that it touches.
pub const max_duties_in_diagram = 2_000

data DutyRow is Row { id: Text, sign_on: Moment, sign_off: Moment }

pub fn diagram_of(edit tx: Tx, crew_id: Str) -> Diagram {
  rows =
    tx.all<DutyRow>("select id, sign_on, sign_off from {access.duties()} where crew_id = {crew_id}")
  duties =
    rows.map(row => Duty.as_planned(row.id, Times { sign_on: row.sign_on, sign_off: row.sign_off }))

  Diagram.of(duties) catch _ { panic("only valid diagrams are saved") }
}

data NewDutyRow is Row { id: Text, crew_id: Text, sign_on: Moment, sign_off: Moment }

pub fn add_duties(edit tx: Tx, turn: Turn, crew_id: Str, new: [Duty]) {
  rows = new.map(duty => NewDutyRow {
    id: duty.id,
    crew_id,
    sign_on: duty.times.sign_on,
    sign_off: duty.times.sign_off,
  })

  existing = diagram_of(edit tx, crew_id).duties
  if existing.size + new.size > max_duties_in_diagram {
    fail error.conflict(
      "a diagram holds at most {max_duties_in_diagram} duties",
      code: "diagram_full",
    )
  }

  ids = new.map(duty => copy duty.id)
  if tx.one<Text>("select id from {access.duties()} where id = any({ids}) order by id limit 1")
      is some(id) {
    fail refusals.duty_exists(id)
  }

  _ = Diagram.of(existing + new) catch found { fail refusals.overlap(found) }
  _ = tx.insert_all(turn.duties(), rows)
}

pub fn remove_duty(edit tx: Tx, turn: Turn, id: Str) {
  tx.must_change("delete from {turn.duties()} where id = {id}")
}
