// Sends mail through the operator's relay.
import settings
import smtp
import server/mail

pub type Mailer { relay: mail.Relay, sender: smtp.Address, public_url: Text }

pub fn is_set_up() -> Bool { settings.has("SMTP") }

// Returns none if no relay is set.
pub fn from_env() -> Mailer? {
  // This also refuses the library's SMTP=log, which would log each link and begin its wait.
  peer = try settings.peer("SMTP")
  sender = settings.parsed("MAIL_FROM", smtp.Address.parse, "an email address")
    else fail settings.invalid("MAIL_FROM", "is needed with SMTP")
  url = settings.url("PUBLIC_URL") else fail settings.invalid("PUBLIC_URL", "is needed with SMTP")
  if url[..].has('?') { fail settings.invalid("PUBLIC_URL", "can't have a query") }
  Mailer { relay: relay_at(peer), sender, public_url: url[..].trim_suffix("/") }
}

fn relay_at(peer: settings.Peer) -> mail.Relay {
  // The library makes a relay without TLS only if it's on this machine.
  local = mail.relay_plain("SMTP") catch _ {
    remote = mail.relay("SMTP")
    return if settings.has("SMTP_LOGIN") {
      remote.with_login_from_env("SMTP_LOGIN")
    } else {
      remote
    }
  }

  login = settings.secret("SMTP_LOGIN") else return local

  // `with_login_from_env` insists on TLS, so this reads the same form of login for a local relay.
  (user, some(password)) = (login.expose().strip_suffix("@{peer.host}") else "").cut(':')
    else fail settings.invalid("SMTP_LOGIN", "has to be user:password@HOST, with SMTP's host")
  mail.any_relay(peer, (user, password), start_tls: :never)
}
