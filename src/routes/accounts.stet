// Accounts. Nobody signs up: an admin adds each person, with one role.
import error
import json { Json }
import server/account { Password }
import server/http { Anyone, NoLimit, Request, Response, SignedIn, Staff }
import server/members { Member }
import server/verbs { Verbs }
import /src/access { Role }
import /src/memory/idempotency
import /src/state { database }

pub fn add_routes(edit router: http.Router<Text>) {
  router.write("POST /logout", log_out)
  router.read("GET /users", list)
  router.write("DELETE /users/:id", disable)

  // These hash a password, so they get a longer time limit.
  router.with(members.slow, group => {
    group.write("POST /login", log_in)
    group.write("POST /users", add)
    group.write("PUT /me/password", change_password)
  })
}

// server/members limits the rate of this itself.
fn log_in(_: Anyone<NoLimit>, request: Request) -> Response {
  members.log_in_by_name(request, database)
}

fn log_out(caller: SignedIn<Text>, request: Request) -> Response {
  idempotency.refuse_key_if_no_room(request)
  members.log_out(request, caller, database)
}

data User is Json { id: Text, name: Text, role: Role, disabled: Bool = false }

fn user_of(member: Member) -> User {
  role = Role.of_code(member.role) else panic("every member is given a role")
  User { id: member.id, name: member.name, role, disabled: member.disabled }
}

data Users is Json { users: List<User> }

fn list(_: Staff<Text>) -> Users {
  Users { users: database.members().list().items.map(user_of) }
}

data NewUser is Json { name: Text, password: Text, role: Role }

fn add(admin: Staff<Text>, request: Request, new: NewUser) -> Response {
  password = members.hash_password(new.password, database)
  database.write(request, admin, (_, tx) => {
    member = members.add_account(edit tx, new.name, password, database)
    members.set_role(edit tx, member.id, new.role.code, members.as_staff(admin), database)
    http.json_of(201, User { id: member.id, name: member.name, role: new.role })
  })
}

// The account is kept, so that the holds and sweeps that name it still say who it was.
fn disable(admin: Staff<Text>, request: Request, id: Str) -> Response {
  database.write(request, admin, (_, tx) => {
    _ = error.found(tx.members.get(id))

    // `as_staff` wouldn't reach another admin. Sparing the caller means that one is always left.
    if id == tx.user_id {
      fail error.forbidden("you can't disable yourself", code: "not_allowed")
    }

    members.disable(edit tx, id, members.allowed_by_app(), database)
    http.empty(204)
  })
}

data NewPassword is Json { old_password: Password, new_password: Password }

fn change_password(caller: SignedIn<Text>, request: Request, sent: NewPassword) -> Response {
  idempotency.refuse_key_if_no_room(request)
  members.new_password(
    request,
    caller,
    sent.old_password,
    sent.new_password,
    database,
    (_, member) => { http.json_of(200, user_of(member)) },
  )
}
