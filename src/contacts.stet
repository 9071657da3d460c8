// The email addresses at which an account's owner is told of its recoveries.
import error
import smtp
import unicode

// An address in its one spelling, by which contacts are told apart.
pub type Mailbox = Text

// Each mailbox's address as the administrator wrote it, which is what's shown and sent to.
pub type Contacts = Map<Mailbox, Text>

pub const max_contacts = 3

pub fn from_addresses(addresses: [Text]) -> Contacts {
  error.check(addresses.size <= max_contacts, "An account can have up to three contacts.")
  var contacts = Map<Mailbox, Text>()
  for address in addresses {
    parsed = smtp.Address.parse_international(address)
      else fail error.bad_request("A contact isn't an email address.")
    contacts[unicode.lower(parsed.with_ascii_domain().as_str())] = address
  }

  error.check(contacts.size == addresses.size, "A contact is listed twice.")
  contacts
}

expect from_addresses(["Zoë@Home.example"]).values() == ["Zoë@Home.example"]

expect from_addresses(["zoë@home.example", "ZOË@HOME.example"]) fails error.Error {
  status: 400,
  ..,
}

expect from_addresses(["j@müller.de", "j@xn--mller-kva.de"]) fails error.Error { status: 400, .. }
