// The relay that mail goes through, and the address that it comes from.
import settings
import smtp
import server/config
import server/mail

pub type Mailer { pub readonly relay: mail.Relay, pub readonly sender: smtp.Address }

// Fails with a message that names the setting, if one is missing or wrong.
pub fn from_settings() -> Mailer {
  sender = smtp.Address.parse(Env.get("MAIL_FROM") else "")
    else fail config.invalid("MAIL_FROM", "it has to be the address that mail comes from")

  Mailer { relay: relay_from_settings(), sender }
}

fn relay_from_settings() -> mail.Relay {
  if settings.has("SMTP_LOGIN") { return mail.relay("SMTP").with_login_from_env("SMTP_LOGIN") }

  // Only a relay on this machine may go without TLS, and relay_plain fails for any other.
  mail.relay_plain("SMTP") catch _ { mail.relay("SMTP") }
}
