// A mail relay for scenes. Unlike the library's, it can answer each step of each address's mail in
// its own words and time, and it keeps the texts that it turns down.
import net
import streams
import tasks

pub const address = "127.0.0.1:2525"

// How the relay treats the mail to one address.
pub data Manner {
  to_recipient: Text = "250 ok",
  to_text: Text? = "250 ok",  // With none, it hangs up. LINK stands for the text's own link.
  text_delay: Duration = 0s,
}

pub const rejects_as_spam = Manner { to_text: "554 5.7.1 Message rejected as spam" }
pub const hangs_up = Manner { to_text: none }

// A whole text that the relay was given. It accepts any that it doesn't turn down, even if it's
// slow to say so, or hangs up first.
pub data Email { to: Text, text: Text, is_accepted: Bool }

pub shared port Relay = Mailroom {
  set,
  greet_after,
  emails_to,
  tries_to,
  greeting_delay,
  begin_try,
  keep,
}

pub data Mailroom {
  delay: Duration = 0s,
  manners: Map<Text, Manner> = Map(),
  tries: Map<Text, Int> = Map(),
  emails: List<Email> = [],
}

fn Mailroom.set(edit self, to: Str, manner: Manner) { @manners[to] = manner }
fn Mailroom.greet_after(edit self, delay: Duration) { @delay = delay }
fn Mailroom.emails_to(self, to: Str) -> List<Email> { @emails.filter(email => email.to == to) }
fn Mailroom.tries_to(self, to: Str) -> Int { @tries.get(to) else 0 }
fn Mailroom.greeting_delay(self) -> Duration { @delay }

fn Mailroom.begin_try(edit self, to: Str) -> Manner {
  @tries.increment(to)
  @manners.get(to) else Manner {}
}

fn Mailroom.keep(edit self, email: Email) { @emails.push(email) }

pub fn serve() {
  listener = net.listen("127.0.0.1", 2525) catch e { panic("the relay can't listen: {e}") }
  tasks.workers(
    () => listener.next_client(),
    client => {
      converse(client) catch _ {}  // The server may hang up at any point.
    },
  )
}

fn converse(client: net.Conn) {
  var lines = streams.LineReader.new_fail_fast(1000), to = "", manner = Manner {}
  _ = tasks.sleep(Relay.greeting_delay())
  client.add("220 relay.example\r\n")
  while client.next_line(edit lines) {
    command = lines.line().utf8_lossy()
    if command.strip_prefix("RCPT TO:") is some(recipient) {
      to = recipient.trim_prefix("<").trim_suffix(">").lower_ascii()
      manner = Relay.begin_try(to)
      client.add("{manner.to_recipient}\r\n")
    } else if command == "DATA" {
      client.add("354 go on\r\n")
      text = read_text(client, edit lines) else return
      Relay.keep(Email { to, text, is_accepted: (manner.to_text else "250").starts_with("250") })
      _ = tasks.sleep(manner.text_delay)
      link = text.words().first_where(word => word.starts_with("https://")) else ""
      client.add("{(manner.to_text else return).replace("LINK", link)}\r\n")
    } else {
      client.add("250 ok\r\n")
    }
  }
}

// Returns none if the server hangs up before the line that completes it.
fn read_text(client: net.Conn, edit lines: streams.LineReader) -> Text? {
  var text = ""
  while client.next_line(edit lines) {
    line = lines.line().utf8_lossy()
    if line == "." { return text }
    text.add(line.strip_suffix("=") else "{line}\n")  // A long line is wrapped with "=".
  }

  none
}
