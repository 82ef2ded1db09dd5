// The relay that mail goes through, the address that it comes from, and what counts as a refusal.
import error
import settings
import smtp
import server/config
import server/jobs
import server/mail
import server/members_sql

pub type Mailer { pub readonly relay: mail.Relay, pub readonly sender: smtp.Address }

// Fails with a message that names the setting, if one is missing or wrong.
pub fn from_settings() -> Mailer {
  sender = smtp.Address.parse(Env.get("MAIL_FROM") else "")
    else fail config.invalid("MAIL_FROM", "it has to be the address that mail comes from")

  Mailer { relay: relay_from_settings(), sender }
}

fn relay_from_settings() -> mail.Relay {
  if settings.has("SMTP_LOGIN") { return mail.relay("SMTP").with_login_from_env("SMTP_LOGIN") }

  // Only a relay on this machine may go without TLS, and relay_plain fails for any other.
  mail.relay_plain("SMTP") catch _ { mail.relay("SMTP") }
}

// It's for a job, which is given up if the account's address can't be mailed.
pub fn Mailer.mail_to(self, account_id: Str, subject: Str, text: Str) -> smtp.Mail {
  member = members_sql.get(account_id) else panic("an account is never deleted")
  address = smtp.Address.parse_international(member.name)
    else fail jobs.give_up(error.other("an account's address can't be mailed"))

  smtp.Mail {
    sender: smtp.Mailbox { name: "", address: @sender },
    to: [smtp.Mailbox { name: "", address }],
    subject,
    text,
  }
}

// How one try ended. A refusal may not be final, since some relays word a limit on sending that
// way. The last two hold the error that a job fails with, to be tried again soon.
pub type Outcome =
  | accepted
  | refused(error.Error)
  | not_taken(error.Error)   // The relay was down or busy, or the mail was called back.
  | unanswered(error.Error)  // The relay has all of the mail, and may yet accept it.

// Makes one try. `confirm` is asked just before the relay takes the mail, and may call it back.
pub fn Mailer.try_send(
  self,
  key: Str,
  take message: smtp.Mail,
  confirm: fn() -> Bool fails error.Error,
) -> Outcome {
  verdict = correct_refusal(mail.try_send_smtp_if(@relay, key, message, confirm: confirm))
  if verdict is :give_up(refusal, _) { return :refused(refusal) }
  jobs.require_sent(verdict) catch failure {
    return if verdict is :outcome_unknown(_) { :unanswered(failure) } else { :not_taken(failure) }
  }

  :accepted
}

// The library's verdict on a refusal is `:give_up`. It only gives that for a few 5xx, and its
// `every_5xx_is_permanent` would take in a refused login too.
fn correct_refusal(take verdict: error.Verdict<Text>) -> error.Verdict<Text> {
  match verdict {
    :retry(failure) | :give_up(failure, _) if code_for_mail(failure) is some(code) => {
      if is_refusal(code) { :give_up(failure, none) } else { :retry(failure) }
    }
    else => verdict
  }
}

// Any 5xx is, except those that are about a login.
fn is_refusal(code: Int) -> Bool { code >= 500 and code is not 530 | 534 | 535 | 538 }

const stages_of_mail: [Str] = ["recipients", "data", "body", "end_of_data"]

// Returns the relay's code, if it was its answer to the mail's address or content. The library's
// calls that give a receipt either can't call a mail back or make it multipart. So this reads the
// end of the reason, as in "… (550 5.7.1 at recipients)".
fn code_for_mail(failure: error.Error) -> Int? {
  reason = failure.reason.unquoted()
  reply = try reason.cut_last('(').1
  if not stages_of_mail.any(stage => reply.contains(" at {stage}")) { return none }
  reply.first_bytes(3).to_int()
}
