// The routes for finding the emails that didn't get through, and sending those that certainly
// didn't.
import error
import json { Json }
import sql { Row }
import server/db { Page, Tx }
import server/http { SignedIn }
import server/owned
import server/verbs { Verbs }
import ./access
import ./deliveries
import ./delivery { Status }
import ./outbox
import ./refusals

pub fn add_routes(edit router: http.Router<Text>) {
  router.read("GET /notices", list)
  router.change("POST /notices/:id/retry", retry)
}

data Filter is http.Query { status: Status? = none }
data Summary is Json, Row { id: Int, amendment_id: Int, crew_id: Text, status: Status }

fn list(_: SignedIn<Text>, filter: Filter, paging: owned.Wanted<100>) -> Page<Summary> {
  var rows = access.notices()
  if filter.status is some(status) { rows = rows.where("status = {status}") }
  db.page<Summary>(rows, "id desc", paging.page())
}

fn retry(_: SignedIn<Text>, edit tx: Tx, id: Int) {
  claim after deliveries.retry returned true { outbox.queue(notice_id: id) called }

  notice = error.found(tx.find<Summary>(access.notices(), id))
  if not deliveries.retry(edit tx, id) { fail refusals.cannot_retry() }
  outbox.queue(edit tx, notice.amendment_id, id)
}
