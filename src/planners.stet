// Planners' accounts and sessions. Nobody signs themselves up.
import server/auth
import server/http { Anyone, NoLimit, Request }
import server/members
import server/members_sql
import server/verbs { Verbs }

pub const admin_role = 1

const accounts = members_sql.Accounts {}

pub fn add_routes(edit router: http.Router<Text>) {
  router.with(members.slow, group => group.write("POST /login", log_in))
}

pub fn add_first_admin() {
  members.add_admin_from_env("ADMIN_NAME", "ADMIN_PASSWORD", accounts, role: admin_role)
}

pub fn identify(request: http.SignInRequest) -> auth.SignIn<Text> {
  members_sql.identify_caller(request, accounts)
}

// The library limits how fast passwords can be guessed.
fn log_in(_: Anyone<NoLimit>, request: Request) -> http.Response {
  members.log_in_by_name(request, accounts)
}
