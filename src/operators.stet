// The routes for the people who run the service.
import error
import json { Json }
import server/http { Request, Response, Staff }
import server/members
import server/verbs { Verbs }
import ./access { Role }
import ./state { database }

pub fn add_routes(edit router: http.Router<Text>) {
  router.write("PUT /members/:name/role", set_role)
}

data NewRole is Json { role: Role }

// The library refuses to change the role of another operator, or the caller's own.
fn set_role(caller: Staff<Text>, request: Request, name: Str, new: NewRole) -> Response {
  database.write(request, caller, (_, tx) => {
    member = error.found(tx.members.by_name(name))
    members.set_role(edit tx, member.id, new.role.rank, members.as_staff(caller), database)
    http.empty(204)
  })
}
