// A scene runs the real server on a simulated network, disk and clock. This file starts it, and
// tests its settings. The other scenes are in scenes/, by subject.
import server/scenarios { kill, start }
import ./scenes/support/relay

with scenarios

pub const admin_token = "an-admin-token-for-the-tests"

pub fn desk_token(clerk: Str) -> Text { "a-desk-token-for-{clerk}" }

pub fn desk_setting(clerks: [Str]) -> Text {
  "DESK_TOKENS={clerks.map(name => "{name}:{desk_token(name)}").join(",")}"
}

// The library's relay is steered by `set_relay` and read by `mail_to`. The scripted one is that of
// scenes/support/relay.tests, and is reached through `Relay`.
pub type RelayKind = library | scripted

pub fn mail_settings(relay_kind: RelayKind = :library) -> List<Text> {
  address = match relay_kind {
    :library => scenarios.mail_relay_address("smtp")
    :scripted => Text(relay.address)
  }

  ["SMTP={address}", "MAIL_FROM=recovery@work.example", "PUBLIC_URL=https://recovery.work.example/"]
}

pub const usual_clerks: List<Str> = ["dee", "eve"]

// The staff are the administrator `root`, and these clerks.
pub fn with_server(clerks: [Str] = usual_clerks, relay_kind: RelayKind = :library, scene: fn()) {
  var settings = mail_settings(relay_kind) + ["ADMIN_TOKENS=root:{admin_token}"]
  if not clerks.is_empty() { settings.push(desk_setting(clerks)) }
  scenarios.run(
    main,
    settings: settings.map(it => it[..]),
    beside: () => if relay_kind is :scripted { relay.serve() },
    scene,
  )
}

pub fn kill_and_restart() {
  kill()
  start([])
}

// The server refuses to start with these settings, and says which is at fault.
fn expect_refused(settings: [Text], at_fault: Str) {
  scenarios.run(main, autostart: false, settings: settings.map(it => it[..]), scene: () => {
    ended = scenarios.run_command("")
    expect ended.exit_code == 2 and ended.stderr.contains(at_fault)
  })
}

fn expect_refused_staff(setting: Str, name: Str) {
  other = if setting == "ADMIN_TOKENS" { "DESK_TOKENS" } else { "ADMIN_TOKENS" }
  expect_refused(["{setting}={name}:{desk_token("x")}", "{other}=root:{admin_token}"], setting)
}

test "a clerk can't be called Ann, and so confirm a recovery of ann's own account" {
  expect_refused_staff("DESK_TOKENS", "Ann")
}

test "no member of staff has a name that their account couldn't have" {
  name = each("ANN", "ann lee", "ann+desk", "-ann", "änn")
  expect_refused_staff(each("ADMIN_TOKENS", "DESK_TOKENS"), name)
}

test "the server doesn't start with mail settings that are missing or make no sense" {
  bad = each(
    "MAIL_FROM=",
    "MAIL_FROM=recovery",
    "PUBLIC_URL=",
    "PUBLIC_URL=work.example",
    "PUBLIC_URL=https://work.example/?a=b",
    "SMTP=log",
    "SMTP=mail.example",
    "SMTP_LOGIN=user:password@elsewhere.example",
  )
  (name, _) = bad.cut('=')
  good = ["ADMIN_TOKENS=root:{admin_token}"] + mail_settings()
  expect_refused(good.filter(it => not it.starts_with("{name}=")) + [Text(bad)], name)
}
