import server/scenarios { anonymous }
import server/test_db
import ./helpers { log_in, save_crew, signed_in, with_server }

with scenarios

test "a planner who has signed in adds a crew member, and corrects their address" {
  with_server(() => {
    expect log_in("admin", "a wrong password").status() == 401
    expect save_crew(anonymous(), "ann", "ann@example.com").status() == 401

    planner = signed_in("admin")
    expect save_crew(planner, "ann", "anne@example.com").status() == 204
    expect save_crew(planner, "ann", "ann@example.com").status() == 204
    expect save_crew(planner, "ann", "ann at home").status() == 400
    expect test_db.rows("select email from crew") == [[some("ann@example.com")]]
  })
}
