// The routes for drivers and guards.
import json { Json }
import smtp
import server/db { Tx }
import server/http { SignedIn }
import server/verbs { Verbs }
import ./access
import ./fields { Code, Line }

pub fn add_routes(edit router: http.Router<Text>) { router.change("PUT /crew/:id", save_member) }

type Email = Text where smtp.Address.parse_international(it) is not none, "must be an email address"

data Details is Json { name: Line, email: Email }

fn save_member(_: SignedIn<Text>, edit tx: Tx, id: Code, details: Details) {
  tx.execute("""
    insert into {access.crew()} (id, name, email) values ({id}, {details.name}, {details.email})
    on conflict (id) do update set name = excluded.name, email = excluded.email
    """)
}
