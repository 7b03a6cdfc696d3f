// Who is on the team. Only an admin can add someone, since whoever could make accounts for
// themselves could approve their own proposals.
import error
import json { Json }
import server/account
import server/auth
import server/http { Anyone, Created, NoLimit, Request, Response, SignedIn, Staff }
import server/members { Members }
import server/password_reset
import server/saved_state { Tx }
import server/verbs { Verbs }
import ./restarts
import ./state { database }

pub const admin_role = 1

pub fn add_routes(edit router: http.Router<Text>) {
  router.read("GET /engineers", list)
  router.write("POST /engineers", invite)
  router.write("POST /engineers/:name/retire", retire)
  router.write("POST /logout", log_out)

  // These hash a password, so they get a longer time limit.
  router.with(members.slow, group => {
    group.write("POST /join", join)
    group.write("POST /login", log_in)
    group.write("PUT /me/password", change_password)
  })
}

// Members are never removed, so every id in a stored row has a name.
pub fn name_of(team: Members, id: Str) -> Text {
  team.get(id)?.name else panic("an engineer in a stored row has no account")
}

type Standing = invited | active | retired

fn standing(member: members.Member) -> Standing {
  if member.disabled { :retired } else if member.invited { :invited } else { :active }
}

// Returns the id of the engineer who has this name, if they've joined and haven't left.
pub fn active_engineer(team: Members, name: Str) -> Text {
  if team.by_name(name) is some(member) and standing(member) is :active { return member.id }
  fail error.bad_request("nobody on the team has that name", code: "unknown_engineer")
}

data EngineerView is Json { name: Text, status: Standing, is_admin: Bool }
data TeamView is Json { engineers: List<EngineerView> }

fn view(member: members.Member) -> EngineerView {
  EngineerView { name: member.name, status: standing(member), is_admin: member.role >= admin_role }
}

fn list(_: SignedIn<Text>) -> TeamView {
  TeamView { engineers: database.members().list().items.map(view) }
}

data Invitation is Json { name: Text }

// The reply has a code for the admin to hand over. Inviting someone again replaces their code.
fn invite(admin: Staff<Text>, request: Request, invitation: Invitation) -> Response {
  code = auth.new_token()
  response = database.write(request, admin, (_, tx) => {
    permission = members.as_staff(admin)
    member = password_reset.invite_by_hand(edit tx, invitation.name, code, permission, database)
    Created(view(member)).respond()
  })

  response.with_token("code", code)
}

data Handover is Json { successor: Text }

// An admin may retire another admin, but not themselves, so the team always has one.
fn retire(admin: Staff<Text>, request: Request, name: Str, handover: Handover) -> Response {
  database.write(request, admin, (state, tx) => {
    leaver = error.found(tx.members.by_name(name))
    successor = active_engineer(tx.members, handover.successor)
    if leaver.disabled { fail error.conflict("they've already left", code: "retired") }
    if leaver.id == tx.user_id {
      fail error.forbidden("you can't retire yourself", code: "self")
    }

    error.check(successor != leaver.id, "nobody can succeed themselves", code: "own_successor")

    members.disable(edit tx, leaver.id, members.allowed_by_app(), database)
    if leaver.role >= admin_role { end_invitations(edit tx, members.as_staff(admin)) }
    restarts.retire(edit state, tx, leaver.id, successor)
    http.empty(204)
  })
}

// An admin who leaves could come back with any code that they kept. Nothing records who made each
// code, so they all end. Signing an invitee out is what ends theirs.
fn end_invitations(edit tx: Tx, permission: members.Permission) {
  for member in tx.members.list().items {
    if standing(member) is :invited {
      members.end_sessions(edit tx, member.id, permission, database)
    }
  }
}

data Acceptance is Json { code: Text, password: account.Password }

// The library limits the rates of this route and the next.
fn join(_: Anyone<NoLimit>, request: Request, acceptance: Acceptance) -> Response {
  password_reset.finish(
    request,
    acceptance.code,
    acceptance.password,
    database,
    (_, _) => http.empty(204),
  )
}

fn log_in(_: Anyone<NoLimit>, request: Request) -> Response {
  members.log_in_by_name(request, database)
}

fn log_out(caller: SignedIn<Text>, request: Request) -> Response {
  members.log_out(request, caller, database)
}

data PasswordChange is Json { old_password: account.Password, password: account.Password }

fn change_password(caller: SignedIn<Text>, request: Request, change: PasswordChange) -> Response {
  members.new_password(
    request,
    caller,
    change.old_password,
    change.password,
    database,
    (_, member) => { http.json_of(200, view(member)) },
  )
}
