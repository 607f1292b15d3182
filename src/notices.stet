// The stored notices. A notice is what one amendment has to tell one crew member, and how far its
// email has got.
import json
import sql { Row }
import server/db { Tx }
import server/row
import ./access
import ./delivery { Status }
import ./reporting/short_rest { ShortRest }

// The name and the address are the crew member's as they are now. One who has been removed has no
// address.
pub data Notice is Row {
  id: Int,
  amendment_id: Int,
  crew_id: Text,
  name: Text,
  email: Text?,
  status: Status,
  rests: json.AsText<List<ShortRest>>,
}

fn with_crew() -> sql.Rows<Notice> {
  """
    select notice.id, amendment_id, crew_id, name, email, status, rests
    from {access.notices()} join {access.crew_on_record()} on crew.id = crew_id
    """
}

pub fn find(edit tx: Tx, id: Int) -> Notice { row.required(tx.find<Notice>(with_crew(), id)) }

pub fn of_amendment(edit tx: Tx, id: Int) -> List<Notice> {
  tx.all<Notice>("select * from {with_crew()} where amendment_id = {id} order by crew_id")
}

pub fn id_of(edit tx: Tx, amendment_id: Int, crew_id: Str) -> Int? {
  tx.one<Int>(
    "select id from {access.notices()} where amendment_id = {amendment_id} and crew_id = {crew_id}"
  )
}

// Returns the notice's id.
pub fn add(edit tx: Tx, amendment_id: Int, crew_id: Str, take rests: List<ShortRest>) -> Int {
  row.required(tx.execute_one<Int>("""
    insert into {access.writable_notices()} (amendment_id, crew_id, rests)
    values ({amendment_id}, {crew_id}, {json.AsText(rests)}) returning id
    """))
}

// main.stet says which function may call this.
pub fn save_rests(edit tx: Tx, id: Int, take rests: List<ShortRest>) {
  tx.must_change(
    "update {access.writable_notices()} set rests = {json.AsText(rests)} where id = {id}"
  )
}
