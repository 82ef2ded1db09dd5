// Signing in and out, and passwords.
import json { Json }
import server/account { Password }
import server/http { Anyone, NoLimit, Request, Response }
import server/mail
import server/members
import server/password_reset
import server/verbs { Verbs }
import ./access { Role }
import ./database { accounts }
import ./mailer { Mailer }

pub fn add_routes(edit router: http.Router<Text>) {
  router.with(members.slow, group => {
    group.write("POST /login", log_in)
    group.write("POST /password/reset", choose_password)
  })
}

data Login is Json { email: Text, password: Password }
data Session is Json { id: Text, role: Role }

// The library slows a guesser down, and adds the session's token to the reply.
fn log_in(_: Anyone<NoLimit>, request: Request, login: Login) -> Response {
  members.log_in(request, members.Login(login.email, login.password), accounts, (_, member) => {
    http.json(200, json.encode(Session { id: member.id, role: access.role_with_rank(member.role) }))
  })
}

data Reset is Json { code: Text, password: Password }

// The code is from an invitation, or for a forgotten password.
fn choose_password(_: Anyone<NoLimit>, request: Request, reset: Reset) -> Response {
  password_reset.finish(request, reset.code, reset.password, accounts, (_, _) => http.empty(204))
}

// Runs until the server stops.
pub fn mail_codes(post: Mailer) {
  with mail.Transport = post.relay {
    password_reset.mail_codes(
      post.sender.as_str(),
      accounts,
      code => code_text(code, "an hour"),
      subject: "Reset your interpreter portal password",
      invitation_text: code => code_text(code, "a week"),
      invitation_subject: "You're invited to the interpreter portal",
    )
  }
}

fn code_text(code: Str, limit: Str) -> Text {
  "{code}\n\nUse that code within {limit} to choose your password for the interpreter portal.\n"
}
