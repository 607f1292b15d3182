// The route that finds who could take a duty.
import error
import json { Json }
import sql { Row }
import server/db { Page, Tx }
import server/http { SignedIn }
import server/owned
import server/verbs { Verbs }
import ./access
import ./diagram { Duty, Times }
import ./fields { Code }
import ./policy
import ./timetable { max_duties_in_diagram }

pub fn add_routes(edit router: http.Router<Text>) { router.query("GET /duties/:id/cover", list) }

data Candidate is Row { id: Text, name: Text, minutes_before: Int?, minutes_after: Int? }
Candidate is Json { writes_null = true }

fn list(_: SignedIn<Text>, edit tx: Tx, id: Code, paging: owned.Wanted<100>) -> Page<Candidate> {
  duty = error.found(timetable.find_duty(edit tx, id))

  // Postgres expects to count every diagram, and can spend most of a second compiling the query.
  _ = tx.one<Text>("select set_config('jit', 'off', true)")
  tx.page<Candidate>(candidates(duty, policy.current().minimum_rest), "id", paging.page())
}

// This looks up two duties for each crew member, in the index that orders a diagram. The earlier is
// their last to begin before this one ends, so any overlap makes the rest after it negative.
// Counting a diagram is far slower, so the `case` leaves that until the rests have passed.
fn candidates(duty: Duty, minimum_rest: Duration) -> sql.Rows<Candidate> {
  Times { sign_on, sign_off } = duty.times
  minimum = minimum_rest / 1m
  """
    select crew.id, name, minutes_before, minutes_after from {access.crew()}
    left join lateral (
      select (extract(epoch from {sign_on} - coalesce(shifted_off, sign_off)) / 60)::bigint as minutes_before
      from {access.duties()}
      where coalesce(handed_to, crew_id) = crew.id and not is_canceled
        and coalesce(shifted_on, sign_on) < {sign_off}
      order by coalesce(shifted_on, sign_on) desc limit 1) earlier on true
    left join lateral (
      select (extract(epoch from coalesce(shifted_on, sign_on) - {sign_off}) / 60)::bigint as minutes_after
      from {access.duties()}
      where coalesce(handed_to, crew_id) = crew.id and not is_canceled
        and coalesce(shifted_on, sign_on) >= {sign_off}
      order by coalesce(shifted_on, sign_on) limit 1) later on true
    where crew.id is distinct from {duty.crew_id} and case
      when minutes_before < {minimum} or minutes_after < {minimum} then false
      when crew.id = {duty.planned_crew_id} then true
      else {max_duties_in_diagram} > (
        select count(*) from {access.duties()}
        where coalesce(handed_to, crew_id) = crew.id or (crew_id = crew.id and handed_to is not null))
      end
    """
}
