// Planners' accounts and sessions. Nobody signs themselves up.
import backoff
import json { Json }
import server/account { Password }
import server/auth
import server/db { Tx }
import server/http { Anyone, NoLimit, Request, SignedIn, Staff }
import server/members
import server/members_sql
import server/verbs { Verbs }

pub const admin_role = 1

const accounts = members_sql.Accounts {}

pub fn add_routes(edit router: http.Router<Text>) {
  router.with(members.slow, group => {
    group.write("POST /login", log_in)
    group.write("POST /password", change_password)
    group.write("POST /planners", add_planner)
  })

  router.write("POST /logout", log_out)
  router.read("GET /planners", list_planners)
  router.change_after("DELETE /planners/:id", find_target, disable_planner)
}

// A lost connection to the database shouldn't end the server as it starts. Each name is only ever
// added once, so this is safe to repeat even if the last try may have been saved.
pub fn add_first_admin() {
  backoff.retry(
    () => members.add_admin_from_env("ADMIN_NAME", "ADMIN_PASSWORD", accounts, role: admin_role),
    should_retry: failure => failure.retry_advice() is :retry | :outcome_unknown,
    max_attempts: 10,
  )
}

pub fn identify(request: http.SignInRequest) -> auth.SignIn<Text> {
  members_sql.identify_caller(request, accounts)
}

// The library limits how fast passwords can be guessed.
fn log_in(_: Anyone<NoLimit>, request: Request) -> http.Response {
  members.log_in_by_name(request, accounts)
}

fn log_out(planner: SignedIn<Text>, request: Request) -> http.Response {
  members.log_out(request, planner, accounts)
}

data PasswordChange is Json { old_password: Password, new_password: Password }

// All of the planner's sessions end, and the reply has a new token.
fn change_password(
  planner: SignedIn<Text>,
  request: Request,
  change: PasswordChange,
) -> http.Response {
  members.new_password(
    request,
    planner,
    change.old_password,
    change.new_password,
    accounts,
    (_, member) => member.to_response(),
  )
}

data NewPlanner is Json { name: Text, password: Password }

fn add_planner(_: Staff<Text>, request: Request, new: NewPlanner) -> http.Response {
  members.sign_up(
    request,
    members.Login(new.name, new.password),
    accounts,
    (_, member) => member.to_member().to_response(201),
  )
}

data Planners is Json { items: List<members.Member> }

fn list_planners(_: Staff<Text>) -> Planners { Planners { items: members_sql.list().items } }

// `planners` is in the order that they were added.
fn was_added_before(planners: [members.Member], id: Text, other_id: Text) -> Bool {
  at = planners.find_where(planner => planner.id == id) else return false
  planners.find_where(planner => planner.id == other_id) is some(other_at) and at < other_at
}

// A planner who's to be disabled, and whether they were added before the admin who asks.
data Target { id: Text, is_earlier: Bool }

// The library can't list planners inside a change. Their order never changes, so it's read first.
fn find_target(admin: Staff<Text>, _: http.CallKey, id: Text) -> Target {
  Target { id, is_earlier: was_added_before(members_sql.list().items, id, admin.id) }
}

// The account is kept, since amendments say who loaded them. `as_staff` refuses any admin, so
// nobody can disable the latest.
fn disable_planner(admin: Staff<Text>, edit tx: Tx, target: Target) {
  permission = if target.is_earlier { members.allowed_by_app() } else { members.as_staff(admin) }
  members.disable(edit tx, target.id, permission, accounts)
}
