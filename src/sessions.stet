// Signing in and out, and passwords.
import json { Json }
import server/account { Password }
import server/http { Anyone, NoLimit, Request, Response }
import server/members
import server/verbs { Verbs }
import ./access { Role }
import ./database { accounts }

pub fn add_routes(edit router: http.Router<Text>) {
  router.with(members.slow, group => { group.write("POST /login", log_in) })
}

data Login is Json { email: Text, password: Password }
data Session is Json { id: Text, role: Role }

// The library slows a guesser down, and adds the session's token to the reply.
fn log_in(_: Anyone<NoLimit>, request: Request, login: Login) -> Response {
  members.log_in(request, members.Login(login.email, login.password), accounts, (_, member) => {
    http.json(200, json.encode(Session { id: member.id, role: access.role_with_rank(member.role) }))
  })
}
