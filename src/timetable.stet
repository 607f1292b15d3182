// The stored diagrams.
import sql { Row }
import server/db { Tx }
import ./access { Turn }
import ./diagram { Diagram, Duty, Overlap, Times, worked_by }
import ./recompute { AlreadyAmended, Shift }
import ./refusals

// About eight years of work. An amendment reads the whole of each diagram that it touches.
pub const max_duties_in_diagram = 2_000

// `crew_id`, `sign_on` and `sign_off` are as planned.
data DutyRow is Row {
  id: Text,
  crew_id: Text,
  sign_on: Moment,
  sign_off: Moment,
  amendment_id: Int?,
  shifted_on: Moment?,
  shifted_off: Moment?,
  handed_to: Text?,
  is_canceled: Bool,
}

fn DutyRow.to_duty(self) -> Duty {
  crew_id: Text? = if @is_canceled { none } else { @handed_to else @crew_id }
  times = Times { sign_on: @shifted_on else @sign_on, sign_off: @shifted_off else @sign_off }
  Duty {
    id: @id,
    crew_id,
    times,
    planned_crew_id: @crew_id,
    planned: Times { sign_on: @sign_on, sign_off: @sign_off },
    amendment_id: @amendment_id,
    previous_crew_id: crew_id,
    previous: times,
    previous_amendment_id: @amendment_id,
  }
}

// Which of these are crew members. That holds for as long as the turn does.
pub fn crew_among(edit tx: Tx, _: Turn, ids: [Text]) -> Set<Text> {
  Set.of(tx.all<Text>("select id from {access.crew()} where id = any({ids})"))
}

pub fn diagram_of(edit tx: Tx, crew_id: Str) -> Diagram {
  // Each half of the condition has an index.
  rows = tx.all<DutyRow>("""
    select * from {access.duties()}
    where coalesce(handed_to, crew_id) = {crew_id} or (crew_id = {crew_id} and handed_to is not null)
    """)
  duties = rows.map(row => row.to_duty())
  Diagram.of(crew_id, duties) catch _ { panic("only valid diagrams are saved") }
}

data NewDutyRow is Row { id: Text, crew_id: Text, sign_on: Moment, sign_off: Moment }

// Returns the diagram with the new duties in it.
pub fn add_duties(edit tx: Tx, turn: Turn, crew_id: Str, new: [Duty]) -> Diagram {
  claim if succeeds {
    any diagram_of returned stored {
      is_permutation(result.duties, worked_by(crew_id, stored.duties + stored.away + new))
    }
  }

  rows = new.map(duty => NewDutyRow {
    id: duty.id,
    crew_id,
    sign_on: duty.times.sign_on,
    sign_off: duty.times.sign_off,
  })

  existing = diagram_of(edit tx, crew_id)
  if existing.size() + new.size > max_duties_in_diagram {
    fail refusals.diagram_full_on_adding(max_duties_in_diagram)
  }

  ids = new.map(duty => copy duty.id)
  if tx.one<Text>("select id from {access.duties()} where id = any({ids}) order by id limit 1")
      is some(id) {
    fail refusals.duty_exists(id)
  }

  // A shift outlasts a duty that's removed, and would be ignored if the duty came back as planned.
  if current_shift_of_any(edit tx, ids) is some(ShiftRow { duty_id, amendment_id, .. }) {
    fail refusals.already_amended(AlreadyAmended { duty_id, amendment_id })
  }

  after = Diagram.of(crew_id, existing.duties + existing.away + new) catch found {
    fail refusals.overlap(found)
  }

  _ = tx.insert_all(turn.duties(), rows)
  after
}

pub fn remove_duty(edit tx: Tx, turn: Turn, id: Str) {
  tx.must_change("delete from {turn.duties()} where id = {id}")
}

// Fails with 409 if a duty is handed over, to this crew member or from them. It's in a colleague's
// diagram too, and has to be worked as its amendment says.
pub fn remove_diagram(edit tx: Tx, turn: Turn, crew_id: Str) {
  claim before Turn.duties(_) {
    any diagram_of(_, owner) returned stored {
      owner == crew_id and stored.first_handed_over() is none
    }
  }

  if diagram_of(edit tx, crew_id).first_handed_over() is some(duty) {
    amendment_id = duty.amendment_id else panic("only an amendment hands a duty over")
    fail refusals.handed_over(duty.id, amendment_id)
  }

  tx.execute("delete from {turn.duties()} where coalesce(handed_to, crew_id) = {crew_id}")
}

pub fn find_duty(edit tx: Tx, id: Str) -> Duty? {
  tx.find<DutyRow>(access.duties(), id).map(row => row.to_duty())
}

// Fails with 400 if one doesn't exist.
pub fn duties_named(edit tx: Tx, ids: [Text]) -> List<Duty> {
  rows = tx.all<DutyRow>("select * from {access.duties()} where id = any({ids})")
  found = Map.of(rows, row => (copy row.id, row.to_duty()))
  ids.map(id => copy (found.get(id) else fail refusals.no_such_duty(id)))
}

// Those whom its duties are planned for, or handed to.
pub fn crew_shifted_by(edit tx: Tx, amendment_id: Int) -> List<Text> {
  tx.all<Text>("""
    select crew_id from {access.duties()} where amendment_id = {amendment_id}
    union select coalesce(handed_to, crew_id) from {access.duties()} where amendment_id = {amendment_id}
    order by crew_id
    """)
}

data MinimumRow is Row { id: Int, minimum_rest_minutes: Int }

// The minimum rest of each amendment that shifts a duty in this diagram.
pub fn minimum_rests(edit tx: Tx, diagram: Diagram) -> Map<Int, Duration> {
  ids = diagram.duties.filter_map(duty => duty.amendment_id)
  if ids.is_empty() { return Map() }
  rows = tx.all<MinimumRow>(
    "select id, minimum_rest_minutes from {access.amendments()} where id = any({ids})"
  )
  Map.of(rows, row => (row.id, 1m * row.minimum_rest_minutes))
}

data ShiftRow is Row {
  amendment_id: Int,
  duty_id: Text,
  sign_on: Moment,
  sign_off: Moment,
  crew_id: Text?,
  has_times: Bool,
  is_canceled: Bool,
}

// `duty` is as the shift has left it.
fn ShiftRow.of(amendment_id: Int, shift: Shift, duty: Duty) -> ShiftRow {
  ShiftRow {
    amendment_id,
    duty_id: duty.id,
    sign_on: duty.times.sign_on,
    sign_off: duty.times.sign_off,
    crew_id: if shift is :hand_over(crew_id, _) { crew_id } else { none },
    has_times: shift is :move(_) | :hand_over(_, some(_)),
    is_canceled: shift is :cancel,
  }
}

fn ShiftRow.to_shift(self) -> Shift {
  if @is_canceled { return :cancel }
  times = Times { sign_on: @sign_on, sign_off: @sign_off }
  crew_id = @crew_id else return :move(times)
  :hand_over(crew_id, if @has_times { times } else { none })
}

pub fn shifts_of(edit tx: Tx, amendment_id: Int) -> Map<Text, Shift> {
  rows = tx.all<ShiftRow>(
    "select * from {access.shifts()} where amendment_id = {amendment_id} order by duty_id"
  )
  Map.of(rows, row => (copy row.duty_id, row.to_shift()))
}

fn current_shift_of_any(edit tx: Tx, duty_ids: [Text]) -> ShiftRow? {
  tx.one<ShiftRow>("""
    select shift.* from {access.shifts()} join {access.amendments()} on amendment.id = amendment_id
    where duty_id = any({duty_ids}) and superseded_by is null order by duty_id limit 1
    """)
}

// Saves these duties as they are: each follows its shift in `shifts`, or its plan if it has no
// amendment. They may be from many diagrams.
pub fn save_changed(edit tx: Tx, turn: Turn, duties: [Duty], shifts: Map<Text, Shift>) {
  rows = duties.filter_map(duty => ShiftRow.of(try duty.amendment_id, shifts[duty.id], duty))
  _ = tx.insert_all(turn.shifts(), rows)
  for amendment_id, group in duties.group_by(duty => duty.amendment_id) {
    ids = group.map(duty => copy duty.id)
    canceled = group.filter(duty => duty.crew_id is none).map(duty => copy duty.id)
    tx.execute("""
      update {turn.duties()} set amendment_id = {amendment_id}, is_canceled = (id = any({canceled})),
        (shifted_on, shifted_off, handed_to) = (
          select shift.sign_on, shift.sign_off, nullif(shift.crew_id, duty.crew_id) from {access.shifts()}
          where shift.amendment_id = {amendment_id} and shift.duty_id = duty.id)
      where id = any({ids})
      """)
  }
}
