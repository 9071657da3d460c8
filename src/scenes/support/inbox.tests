// The addresses that scenes use as contacts, and the mail that they're sent.
import server/scenarios { Checkpoint, OutgoingCall }

pub const a = "a@home.example"
pub const b = "b@work.example"
pub const c = "c@home.example"

pub fn set_relay(response: scenarios.PeerResponse) {
  scenarios.set_peer("smtp", response, optional: true)
}

// The emails that the relay has been given for this address.
pub fn mail_to(address: Str, since: Checkpoint = Checkpoint {}) -> List<OutgoingCall> {
  since.outgoing_calls("MAIL {address}")
}

// The Message-ID is left out, since it's random hex at the sender's domain, and so may end in B.
pub fn mentions(email: OutgoingCall, address: Str) -> Bool {
  email.body.contains(address)
    or email.text.replace(email.header("message-id"), "").contains(address)
}

// The path of an email's link.
pub fn link_in(email: OutgoingCall) -> Text { link_among(email.body) }

pub fn link_among(text: Str) -> Text {
  link = text.words().first_where(word => word.starts_with("https://")) else panic("it has no link")
  link.strip_prefix("https://recovery.work.example") else panic("it's to another site")
}

pub fn secret_in(email: OutgoingCall) -> Text {
  link_in(email).strip_prefix("/object/") else panic("it's to another page")
}
