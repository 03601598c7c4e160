// Logging in, and the manager's list of staff. Nobody joins without an invitation.
import json { Json }
import settings
import unicode
import server/account
import server/auth
import server/http { Anyone, NoLimit, Request, Response, SignedIn }
import server/members
import server/password_reset
import server/rules
import server/verbs { Verbs }
import ./state { database }

// The library calls the role above an ordinary member's "staff". Here that's the property manager,
// and the building's staff are the ordinary members.
pub type Manager = http.Staff<Text>

pub fn add_routes(edit router: http.Router<Text>) {
  router.write("POST /logout", log_out)
  router.read("GET /staff", list_staff)
  router.write("POST /staff", invite)
  router.write("DELETE /staff/:id", dismiss)

  // These hash a password, so they get a longer time limit.
  router.with(members.slow, group => {
    group.write("POST /join", join)
    group.write("POST /login", log_in)
    group.write("PUT /password", change_password)
  })
}

// server/members limits guessing on these two itself.
fn log_in(_: Anyone<NoLimit>, request: Request) -> Response {
  members.log_in_by_name(request, database)
}

data Joining is Json { code: Text, password: account.Password }

fn join(_: Anyone<NoLimit>, request: Request, joining: Joining) -> Response {
  password_reset.finish(
    request,
    joining.code,
    joining.password,
    database,
    (_, _) => http.empty(204),
  )
}

fn log_out(caller: SignedIn<Text>, request: Request) -> Response {
  members.log_out(request, caller, database)
}

data PasswordChange is Json { old_password: account.Password, password: account.Password }

fn change_password(caller: SignedIn<Text>, request: Request, change: PasswordChange) -> Response {
  members.new_password(
    request,
    caller,
    change.old_password,
    change.password,
    database,
    (_, member) => member.to_response(),
  )
}

data Person is Json { id: Text, name: Text, is_manager: Bool, has_joined: Bool }
data StaffReply is Json { staff: List<Person> }

fn is_manager(member: members.Member) -> Bool { member.role >= state.manager_role }

fn person(member: members.Member) -> Person {
  Person {
    id: member.id,
    name: member.name,
    is_manager: is_manager(member),
    has_joined: not member.invited,
  }
}

fn list_staff(_: Manager) -> StaffReply {
  StaffReply { staff: database.members().list().items.map(member => person(member)) }
}

data Invitation is Json { name: Text }

// The manager hands the code over, and the new member of staff chooses their own password with it.
fn invite(caller: Manager, request: Request, invitation: Invitation) -> Response {
  database.write(request, caller, (_, tx) => {
    code = auth.new_token()
    permission = members.as_staff(caller)
    member = password_reset.invite_by_hand(edit tx, invitation.name, code, permission, database)
    http.json_of(201, person(member)).with_token("code", code)
  })
}

// Their drafts stay, since those belong to the building.
fn dismiss(caller: Manager, request: Request, id: Str) -> Response {
  database.write(request, caller, (_, tx) => {
    members.remove_account(edit tx, id, members.as_staff(caller), database)
    http.empty(204)
  })
}

// Returns the name of the manager whom this start is to remove.
pub fn leaver_from_settings() -> Text? {
  name = try settings.text("REMOVE_MANAGER")
  if settings.text("MANAGER_NAME") is some(kept)
      and unicode.name_key(kept) == unicode.name_key(name) {
    fail settings.invalid("REMOVE_MANAGER", "names the same account as MANAGER_NAME")
  }

  "{name}"
}

// Does nothing if the name isn't a manager's, so the setting can be left in place.
pub fn remove_manager(name: Str) {
  leaver = database.members().by_name(name) else return
  if not is_manager(leaver) { return }

  database.change(rules.no_caller(), (_, tx) => {
    members.remove_account(edit tx, leaver.id, members.allowed_by_app(), database)

    // Rule 7. Failing undoes the removal.
    if not tx.members.list().items.any(member => is_manager(member)) {
      fail settings.invalid(
        "REMOVE_MANAGER",
        "would leave no manager: add one with a new MANAGER_NAME",
      )
    }

    // She may still hold an invitation's code, and nothing records who was given which.
    for invitee in tx.members.list().items.filter(member => member.invited) {
      members.end_sessions(edit tx, invitee.id, members.allowed_by_app(), database)
    }
  })
}
