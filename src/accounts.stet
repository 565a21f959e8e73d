// The shop's people. Nobody joins by themselves: the owner comes from the settings, and a senior
// adds the others.
import json { Json }
import server/account
import server/http { Anyone, Created, NoLimit, Reply, Request, Response, SignedIn, Staff }
import server/members { Member }
import server/saved_state { Tx }
import server/verbs { Verbs }
import ./roles { Role }
import ./state { database }

pub fn add_routes(edit router: http.Router<Text>) {
  router.write("POST /logout", log_out)
  router.read("GET /technicians", list)
  router.write("PUT /technicians/:id/role", set_role)
  router.write("DELETE /technicians/:id", remove)

  // These hash a password, so they get a longer time limit.
  router.with(members.slow, group => {
    group.write("POST /login", log_in)
    group.write("PUT /me/password", change_password)
    group.write("POST /technicians", add)
  })
}

// Rows keep a name and not an id, so that they still say who made them after that person has left.
pub fn name_of_caller(tx: Tx) -> Text {
  member = tx.members.get(tx.user_id) else panic("the store refuses a removed member's change")
  member.name
}

data Technician is Json { id: Text, name: Text, role: Role }

fn view(member: Member) -> Technician {
  role = Role.all.first_where(role => role.rank == member.role) else panic("only Roles are given")
  Technician { id: member.id, name: member.name, role }
}

// server/members limits the rate of logins itself.
fn log_in(_: Anyone<NoLimit>, request: Request) -> Response {
  login = members.login_in(request, "name")
  members.log_in(request, login, database, (_, member) => http.json_of(200, view(member)))
}

fn log_out(caller: SignedIn<Text>, request: Request) -> Response {
  members.log_out(request, caller, database)
}

data PasswordChange is Json { old_password: account.Password, password: account.Password }

fn change_password(caller: SignedIn<Text>, request: Request, change: PasswordChange) -> Response {
  members.new_password(
    request,
    caller,
    change.old_password,
    change.password,
    database,
    (_, member) => { http.json_of(200, view(member)) },
  )
}

data Technicians is Json { technicians: List<Technician> }

fn list(_: Staff<Text>) -> Technicians {
  Technicians { technicians: database.members().list().items.map(view) }
}

data NewTechnician is Json { name: Text, password: Text, role: Role = :technician }

// `as_staff` lets the caller give a role up to their own, and manage only those who rank lower.
fn add(caller: Staff<Text>, request: Request, new: NewTechnician) -> Response {
  password = members.hash_password(new.password, database)
  database.write(request, caller, (_, tx) => {
    member = members.add_account(edit tx, new.name, password, database)
    members.set_role(edit tx, member.id, new.role.rank, members.as_staff(caller), database)
    Created(Technician { id: member.id, name: member.name, role: new.role }).respond()
  })
}

// Nobody outranks an owner, so under `as_staff` alone one who left would keep their access for
// good. They still can't demote or remove themselves, which leaves the shop with at least one.
fn permission_over(id: Str, caller: Staff<Text>, tx: Tx) -> members.Permission {
  if tx.role == Role.owner.rank and id != tx.user_id { return members.allowed_by_app() }
  members.as_staff(caller)
}

data RoleChange is Json { role: Role }

fn set_role(caller: Staff<Text>, request: Request, id: Str, change: RoleChange) -> Response {
  database.write(request, caller, (_, tx) => {
    members.set_role(edit tx, id, change.role.rank, permission_over(id, caller, tx), database)
    http.empty(204)
  })
}

// What they saved belongs to the shop, and stays.
fn remove(caller: Staff<Text>, request: Request, id: Str) -> Response {
  database.write(request, caller, (_, tx) => {
    members.remove_account(edit tx, id, permission_over(id, caller, tx), database)
    http.empty(204)
  })
}
