// Logging in and out. Nobody joins by themselves: the head mechanic adds and removes volunteers.
import json { Json }
import server/account { Password }
import server/http { Anyone, Created, NoLimit, Reply, Request, Response, SignedIn, Staff }
import server/members { Member }
import server/verbs { Verbs }
import ./state { database }

pub fn add_routes(edit router: http.Router<Text>) {
  router.write("POST /logout", log_out)
  router.read("GET /members", list)
  router.write("DELETE /members/:id", remove)

  // These hash a password, so they get a longer time limit.
  router.with(members.slow, group => {
    group.write("POST /login", log_in)
    group.write("POST /password", change_password)
    group.write("POST /members", add_volunteer)
  })
}

// server/members limits the rate of logins itself.
fn log_in(_: Anyone<NoLimit>, request: Request) -> Response {
  members.log_in_by_name(request, database)
}

fn log_out(caller: SignedIn<Text>, request: Request) -> Response {
  members.log_out(request, caller, database)
}

data Passwords is Json { password: Password, new_password: Password }

fn change_password(caller: SignedIn<Text>, request: Request, sent: Passwords) -> Response {
  members.new_password(request, caller, sent.password, sent.new_password, database, (_, member) => {
    http.json_of(200, member)
  })
}

data MemberList is Json { members: List<Member> }

fn list(_: Staff<Text>) -> MemberList { MemberList { members: database.members().list().items } }

data NewVolunteer is Json { name: Text, password: Text }

fn add_volunteer(mechanic: Staff<Text>, request: Request, new: NewVolunteer) -> Response {
  hash = members.hash_password(new.password, database)
  database.write(request, mechanic, (_, tx) => {
    Created(members.add_account(edit tx, new.name, hash, database).to_member()).respond()
  })
}

fn remove(mechanic: Staff<Text>, request: Request, id: Str) -> Response {
  database.write(request, mechanic, (_, tx) => {
    members.remove_account(edit tx, id, members.as_staff(mechanic), database)
    http.empty(204)
  })
}
