// The stored diagrams.
import error
import sql { Row }
import server/db { Tx }
import ./access { Turn }
import ./diagram { Diagram, Duty, Overlap, Times }
import ./recompute { AlreadyAmended }
import ./refusals

// About eight years of work. An amendment reads the whole of each diagram that it touches.
pub const max_duties_in_diagram = 2_000

data DutyRow is Row {
  id: Text,
  planned_on: Moment,
  planned_off: Moment,
  sign_on: Moment,
  sign_off: Moment,
  amendment_id: Int?,
}

fn DutyRow.to_duty(self) -> Duty {
  times = Times { sign_on: @sign_on, sign_off: @sign_off }
  planned = Times { sign_on: @planned_on, sign_off: @planned_off }
  Duty {
    id: @id,
    times,
    planned,
    amendment_id: @amendment_id,
    previous: times,
    previous_amendment_id: @amendment_id,
  }
}

pub fn diagram_of(edit tx: Tx, crew_id: Str) -> Diagram {
  rows = tx.all<DutyRow>("""
    select id, amendment_id, sign_on as planned_on, sign_off as planned_off,
      coalesce(shifted_on, sign_on) as sign_on, coalesce(shifted_off, sign_off) as sign_off
    from {access.duties()} where crew_id = {crew_id}
    """)
  duties = rows.map(row => row.to_duty())
  Diagram.of(duties) catch _ { panic("only valid diagrams are saved") }
}

data NewDutyRow is Row { id: Text, crew_id: Text, sign_on: Moment, sign_off: Moment }

// Returns the diagram with the new duties in it.
pub fn add_duties(edit tx: Tx, turn: Turn, crew_id: Str, new: [Duty]) -> Diagram {
  claim if succeeds {
    any diagram_of returned stored { is_permutation(result.duties, stored.duties + new) }
  }

  rows = new.map(duty => NewDutyRow {
    id: duty.id,
    crew_id,
    sign_on: duty.times.sign_on,
    sign_off: duty.times.sign_off,
  })

  existing = diagram_of(edit tx, crew_id).duties
  if existing.size + new.size > max_duties_in_diagram {
    fail error.conflict(
      "a diagram holds at most {max_duties_in_diagram} duties",
      code: "diagram_full",
    )
  }

  ids = new.map(duty => copy duty.id)
  if tx.one<Text>("select id from {access.duties()} where id = any({ids}) order by id limit 1")
      is some(id) {
    fail refusals.duty_exists(id)
  }

  // A shift outlasts a duty that's removed, and would be ignored if the duty came back as planned.
  if current_shift_of_any(edit tx, ids) is some(ShiftRow { duty_id, amendment_id, .. }) {
    fail refusals.already_amended(AlreadyAmended { duty_id, amendment_id })
  }

  after = Diagram.of(existing + new) catch found { fail refusals.overlap(found) }
  _ = tx.insert_all(turn.duties(), rows)
  after
}

pub fn remove_duty(edit tx: Tx, turn: Turn, id: Str) {
  tx.must_change("delete from {turn.duties()} where id = {id}")
}

data Assignment is Row { id: Text, crew_id: Text }

// Whose these duties are. Fails with 400 if one doesn't exist.
pub fn crew_working(edit tx: Tx, duty_ids: [Text]) -> List<Text> {
  found = tx.all<Assignment>("select id, crew_id from {access.duties()} where id = any({duty_ids})")
  crew = Map.of(found, duty => (copy duty.id, copy duty.crew_id))
  duty_ids.map(id => copy (crew.get(id) else fail refusals.no_such_duty(id)))
}

pub fn crew_shifted_by(edit tx: Tx, amendment_id: Int) -> List<Text> {
  tx.all<Text>(
    "select distinct crew_id from {access.duties()} where amendment_id = {amendment_id} order by crew_id"
  )
}

data MinimumRow is Row { id: Int, minimum_rest_minutes: Int }

// The minimum rest of each amendment that shifts a duty in this diagram.
pub fn minimum_rests(edit tx: Tx, diagram: Diagram) -> Map<Int, Duration> {
  ids = diagram.duties.filter_map(duty => duty.amendment_id)
  if ids.is_empty() { return Map() }
  rows = tx.all<MinimumRow>(
    "select id, minimum_rest_minutes from {access.amendments()} where id = any({ids})"
  )
  Map.of(rows, row => (row.id, 1m * row.minimum_rest_minutes))
}

data ShiftRow is Row { amendment_id: Int, duty_id: Text, sign_on: Moment, sign_off: Moment }

pub fn shifts_of(edit tx: Tx, amendment_id: Int) -> Map<Text, Times> {
  rows = tx.all<ShiftRow>(
    "select * from {access.shifts()} where amendment_id = {amendment_id} order by duty_id"
  )
  Map.of(rows, row => (copy row.duty_id, Times { sign_on: row.sign_on, sign_off: row.sign_off }))
}

fn current_shift_of_any(edit tx: Tx, duty_ids: [Text]) -> ShiftRow? {
  tx.one<ShiftRow>("""
    select shift.* from {access.shifts()} join {access.amendments()} on amendment.id = amendment_id
    where duty_id = any({duty_ids}) and superseded_by is null order by duty_id limit 1
    """)
}

// Saves these duties as they are: each runs at its own times under its amendment, or as planned if
// it has none. They may be from many diagrams.
pub fn save_reassigned(edit tx: Tx, turn: Turn, duties: [Duty]) {
  shifts = duties.filter_map(duty => ShiftRow {
    amendment_id: try duty.amendment_id,
    duty_id: duty.id,
    sign_on: duty.times.sign_on,
    sign_off: duty.times.sign_off,
  })

  _ = tx.insert_all(turn.shifts(), shifts)
  for amendment_id, group in duties.group_by(duty => duty.amendment_id) {
    ids = group.map(duty => copy duty.id)
    tx.execute("""
      update {turn.duties()} set amendment_id = {amendment_id}, (shifted_on, shifted_off) = (
        select shift.sign_on, shift.sign_off from {access.shifts()}
        where shift.amendment_id = {amendment_id} and shift.duty_id = duty.id)
      where id = any({ids})
      """)
  }
}
