// A notice is what one amendment has to tell one crew member.
import json
import sql { Row }
import server/db { Tx }
import ./access
import ./recompute { ShortRest }

// The name and the address are the crew member's as they are now.
pub data Notice is Row {
  id: Int,
  amendment_id: Int,
  crew_id: Text,
  name: Text,
  email: Text,
  rests: json.AsText<List<ShortRest>>,
}

fn with_crew() -> sql.Rows<Notice> {
  """
    select notice.id, amendment_id, crew_id, name, email, rests
    from {access.notices()} join {access.crew()} on crew.id = crew_id
    """
}

pub fn of_amendment(edit tx: Tx, id: Int) -> List<Notice> {
  tx.all<Notice>("select * from {with_crew()} where amendment_id = {id} order by crew_id")
}

pub fn add(edit tx: Tx, amendment_id: Int, crew_id: Str, take rests: List<ShortRest>) {
  tx.execute("""
    insert into {access.notices()} (amendment_id, crew_id, rests)
    values ({amendment_id}, {crew_id}, {json.AsText(rests)})
    """)
}
