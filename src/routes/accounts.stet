// Signing up, logging in and leaving, and the admin's routes for other members.
import error
import json { Json }
import server/account
import server/http { Anyone, NoLimit, Request, Response, SignedIn }
import server/members
import server/saved_state { Tx }
import server/verbs { Verbs }
import /src/access { Admin, Role }
import /src/state { database, State }

pub fn add_routes(edit router: http.Router<Text>) {
  router.write("POST /logout", log_out)
  router.write("PUT /members/:name/role", set_role)
  router.write("DELETE /members/:name", remove_member)

  // These hash a password, so they get a longer time limit.
  router.with(members.slow, group => {
    group.write("POST /join", join)
    group.write("POST /login", log_in)
    group.write("DELETE /me", leave)
  })

  members.on_removed(edit router, database, State.remove_member)
}

// server/members limits these two itself.
fn join(_: Anyone<NoLimit>, request: Request) -> Response {
  members.sign_up_by_name(request, database)
}

fn log_in(_: Anyone<NoLimit>, request: Request) -> Response {
  members.log_in_by_name(request, database)
}

fn log_out(caller: SignedIn<Text>, request: Request) -> Response {
  members.log_out(request, caller, database)
}

// Ten minutes after logging in, a member has to send their password to do this.
fn leave(caller: SignedIn<Text>, request: Request) -> Response {
  password = account.password_if_sent(request)
  members.delete_account(request, caller, password, database, password_grace: 600s)
}

// `by_name` wouldn't find a member whose name looks like an email address, since none is confirmed.
fn member_named(tx: Tx, name: Str) -> members.Member { error.found(tx.members.any_by_name(name)) }

data Appointment is Json { role: Role }

fn set_role(admin: Admin, request: Request, name: Str, appointment: Appointment) -> Response {
  database.write(request, admin, (_, tx) => {
    member = member_named(tx, name)
    members.set_role(edit tx, member.id, appointment.role.rank, members.as_staff(admin), database)
    http.empty(204)
  })
}

fn remove_member(admin: Admin, request: Request, name: Str) -> Response {
  database.write(request, admin, (_, tx) => {
    member = member_named(tx, name)
    members.remove_account(edit tx, member.id, members.as_staff(admin), database)
    http.empty(204)
  })
}
