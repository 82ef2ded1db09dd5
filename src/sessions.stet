// Signing in and out, and passwords.
import json { Json }
import server/account { Password }
import server/http { Anyone, NoLimit, Request, Response, SignedIn }
import server/mail
import server/members
import server/password_reset
import server/verbs { Verbs }
import ./access { Role }
import ./database { accounts }
import ./mailer { Mailer }

pub fn add_routes(edit router: http.Router<Text>) {
  router.with(members.slow, group => {
    group.write("POST /login", log_in)
    group.write("POST /password/reset", choose_password)
    group.write("POST /password", change_password)
  })

  router.write("POST /password/forgot", ask_for_code)
  router.write("POST /logout", log_out)
}

data Login is Json { email: Text, password: Password }
data Session is Json { id: Text, role: Role }

// The library slows a guesser down, and adds the session's token to the reply.
fn log_in(_: Anyone<NoLimit>, request: Request, login: Login) -> Response {
  members.log_in(
    request,
    members.Login(login.email, login.password),
    accounts,
    (_, member) => session_of(member),
  )
}

fn session_of(member: members.Member) -> Response {
  http.json(200, json.encode(Session { id: member.id, role: access.role_with_rank(member.role) }))
}

fn log_out(caller: SignedIn<Text>, request: Request) -> Response {
  members.log_out(request, caller, accounts)
}

data PasswordChange is Json { old_password: Password, password: Password }

// All of the caller's sessions end, and the reply has a new one.
fn change_password(caller: SignedIn<Text>, request: Request, change: PasswordChange) -> Response {
  members.new_password(
    request,
    caller,
    change.old_password,
    change.password,
    accounts,
    (_, member) => session_of(member),
  )
}

data Forgotten is Json { email: Text }

// The reply is the same whether or not the address has an account. The library limits the rate.
fn ask_for_code(_: Anyone<NoLimit>, request: Request, forgotten: Forgotten) -> Response {
  password_reset.request_code(request, forgotten.email, accounts)
  http.empty(202)
}

data Reset is Json { code: Text, password: Password }

// The code is from an invitation, or for a forgotten password.
fn choose_password(_: Anyone<NoLimit>, request: Request, reset: Reset) -> Response {
  password_reset.finish(request, reset.code, reset.password, accounts, (_, _) => http.empty(204))
}

// Runs until the server stops.
pub fn mail_codes(post: Mailer) {
  with mail.Transport = post.relay {
    password_reset.mail_codes(
      post.sender.as_str(),
      accounts,
      code => code_text(code, "an hour"),
      subject: "Reset your interpreter portal password",
      invitation_text: code => code_text(code, "a week"),
      invitation_subject: "You're invited to the interpreter portal",
    )
  }
}

fn code_text(code: Str, limit: Str) -> Text {
  "{code}\n\nUse that code within {limit} to choose your password for the interpreter portal.\n"
}
