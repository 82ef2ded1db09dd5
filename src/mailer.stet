// The relay that mail goes through, and the address that it comes from.
import error
import settings
import smtp
import server/config
import server/jobs
import server/mail
import server/members_sql

pub type Mailer { pub readonly relay: mail.Relay, pub readonly sender: smtp.Address }

// Fails with a message that names the setting, if one is missing or wrong.
pub fn from_settings() -> Mailer {
  sender = smtp.Address.parse(Env.get("MAIL_FROM") else "")
    else fail config.invalid("MAIL_FROM", "it has to be the address that mail comes from")

  Mailer { relay: relay_from_settings(), sender }
}

fn relay_from_settings() -> mail.Relay {
  if settings.has("SMTP_LOGIN") { return mail.relay("SMTP").with_login_from_env("SMTP_LOGIN") }

  // Only a relay on this machine may go without TLS, and relay_plain fails for any other.
  mail.relay_plain("SMTP") catch _ { mail.relay("SMTP") }
}

// It's for a job, which is given up if the account's address can't be mailed.
pub fn Mailer.mail_to(self, account_id: Str, subject: Str, text: Str) -> smtp.Mail {
  member = members_sql.get(account_id) else panic("an account is never deleted")
  address = smtp.Address.parse_international(member.name)
    else fail jobs.give_up(error.other("an account's address can't be mailed"))

  smtp.Mail {
    sender: smtp.Mailbox { name: "", address: @sender },
    to: [smtp.Mailbox { name: "", address }],
    subject,
    text,
  }
}
