// The routes for logging in, and for the household's people. Nobody joins by themselves: the
// bookkeeper adds them.
import error
import json { Json }
import server/account
import server/http { Anyone, Created, NoLimit, Reply, Request, Response, SignedIn, Staff }
import server/members
import server/verbs { Verbs }
import ./access { Role }
import ./state { database }

pub fn add_routes(edit router: http.Router<Text>) {
  router.write("POST /logout", log_out)
  router.read("GET /people", list_people)
  router.write("DELETE /people/:id", remove_person)

  // These hash a password, so they get a longer time limit.
  router.with(members.slow, group => {
    group.write("POST /login", log_in)
    group.write("POST /password", change_password)
    group.write("POST /people", add_person)
  })
}

data Person is Json { id: Text, name: Text, role: Role }
data People is Json { items: List<Person> }

fn person(member: members.Member) -> Person {
  role = Role.of_level(member.role) else panic("only a Role's level is ever saved")
  Person { id: member.id, name: member.name, role }
}

// server/members limits the rate of logins itself.
fn log_in(_: Anyone<NoLimit>, request: Request) -> Response {
  login = members.login_in(request, "name")
  members.log_in(request, login, database, (_, member) => http.json_of(200, person(member)))
}

fn log_out(caller: SignedIn<Text>, request: Request) -> Response {
  members.log_out(request, caller, database)
}

data NewPassword is Json { password: account.Password, new_password: account.Password }

fn change_password(caller: SignedIn<Text>, request: Request, body: NewPassword) -> Response {
  members.new_password(request, caller, body.password, body.new_password, database, (_, member) => {
    http.json_of(200, person(member))
  })
}

fn list_people(caller: SignedIn<Text>) -> People {
  access.permit(caller.role, :read_books)
  People { items: database.members().list().items.map(member => person(member)) }
}

data NewPerson is Json { name: Text, password: Text, role: Role }

fn add_person(caller: Staff<Text>, request: Request, new: NewPerson) -> Response {
  // Only whoever starts the server adds and removes bookkeepers.
  error.check(new.role != :bookkeeper, "the role has to be family or accountant")
  password = members.hash_password(new.password, database)
  database.write(request, caller, (_, tx) => {
    member = members.add_account(edit tx, new.name, password, database)
    members.set_role(edit tx, member.id, new.role.level, members.as_staff(caller), database)
    Created(Person { id: member.id, name: member.name, role: new.role }).respond()
  })
}

// Their receipts stay, because they're the household's records.
fn remove_person(caller: Staff<Text>, request: Request, id: Str) -> Response {
  database.write(request, caller, (_, tx) => {
    members.remove_account(edit tx, id, members.as_staff(caller), database)
    http.empty(204)
  })
}
