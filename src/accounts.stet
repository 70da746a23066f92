// Joining, logging in, and the officer's say over who is a diver.
import error
import json { Json }
import server/account
import server/http { Anyone, NoLimit, Request, Response, SignedIn }
import server/members
import server/verbs { Verbs }
import ./access { Officer }
import ./state { database }

pub fn add_routes(edit router: http.Router<Text>) {
  router.write("POST /logout", log_out)
  router.read("GET /members", list)
  router.write("PUT /members/:id/admission", admit)
  router.write("DELETE /members/:id/admission", revoke)

  // These hash a password, so they get a longer time limit.
  router.with(members.slow, group => {
    group.write("POST /join", join)
    group.write("POST /login", log_in)
    group.write("POST /password", change_password)
  })
}

// server/members limits the rate of these two itself.
fn join(_: Anyone<NoLimit>, request: Request) -> Response {
  members.sign_up_by_name(request, database)
}

fn log_in(_: Anyone<NoLimit>, request: Request) -> Response {
  members.log_in_by_name(request, database)
}

fn log_out(caller: SignedIn<Text>, request: Request) -> Response {
  members.log_out(request, caller, database)
}

fn change_password(caller: SignedIn<Text>, request: Request) -> Response {
  current = account.password_in(request)
  wanted = account.password_in(request, "new_password")
  members.new_password(
    request,
    caller,
    current,
    wanted,
    database,
    (_, member) => member.to_response(),
  )
}

data Wanted is http.Query { from: Text = "" }
data MemberPage { members: List<members.Member>, next: Text? }
MemberPage is Json { writes_null = true }

fn list(_: Officer, wanted: Wanted) -> MemberPage {
  page = database.members().list(wanted.from, 200)
  MemberPage { members: page.items, next: page.next }
}

fn admit(officer: Officer, request: Request, id: Str) -> Response {
  database.write(request, officer, (_, tx) => {
    if error.found(tx.members.get(id)).role >= access.officer_role {
      fail error.conflict("that member is an officer", code: "is_officer")
    }

    members.set_role(edit tx, id, access.diver_role, members.as_staff(officer), database)
    http.empty(204)
  })
}

// Their catches stay, and still count in tables. The store checks the caller's role again inside
// the change, so if two officers revoke each other at once, the second is refused.
fn revoke(officer: Officer, request: Request, id: Str) -> Response {
  database.write(request, officer, (_, tx) => {
    if error.found(tx.members.get(id)).id == tx.user_id {
      fail error.conflict("only another officer can revoke you", code: "is_officer")
    }

    // `as_staff` doesn't reach another officer.
    members.set_role(edit tx, id, access.applicant_role, members.allowed_by_app(), database)
    http.empty(204)
  })
}
