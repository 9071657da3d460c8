// Runs the built server, for what a simulation can't show: real sockets, files and CPU limits.
//
// This starts in an empty folder, with the program's path in PROGRAM, a free port in PORT, and its
// address in URL.
import exec
import json { Json }
import settings
import tasks
import web

const admin_token: Literal = "an-admin-token-for-the-tests"

data Issued is Json { token: Text }
data Proof is Json { name: Text, method: Text, strength: Int, devices: List<Text> }
data Progress is Json { id: Text, status: Text, next: Proof? }

// Starts the server, and waits until it says that it's ready.
fn start() -> exec.Child {
  program = settings.program("PROGRAM") else panic("PROGRAM isn't set")
  options = exec.Start {
    output: :pipe,
    error: :inherit,
    overrides: exec.any_environment(),
    settings: [
      exec.EnvVar { name: "ADMIN_TOKENS", value: "root:{admin_token}" },
      exec.EnvVar {
        name: "DESK_TOKENS",
        value: "dee:a-desk-token-for-dee,eve:a-desk-token-for-eve",
      },
    ],
  }

  :started(server) = exec.start(program, options) else panic("the server didn't start")
  if Exec.stream(server, :output)?.next() is none { panic("the server didn't start") }
  server
}

fn url() -> Url { settings.url("URL") else panic("URL isn't set") }

fn holding(token: Str) -> web.Client {
  web.Client { site: web.site(url()), auth: web.bearer_from_secret(copy token, url()) }
}

fn send(client: web.Client, method: Str, path: Url, body: json.Whole) {
  _ = client.request(path, web.Request { method, body: :json(body) })
}

// The longest name allowed. All begin alike, so that they're slow to compare.
fn long(name: Str) -> Text { name.pad_start(64, 'x') }

// The most proofs and devices allowed, arranged to make the search long: each proof shares a device
// with the one that's ten places away. The first `at_desk` are desk proofs.
fn largest_policy(at_desk: Int) -> Text {
  proofs = List.filled_by(20, i => Proof {
    name: long("p{i}"),
    method: if i < at_desk { "desk" } else { "colleague" },
    strength: 1,
    devices: List.filled_by(8, j => long(if j < 7 { "own-{i}-{j}" } else { "shared-{i % 10}" })),
  })

  json.object().put("proofs", proofs).put("strength_needed", 10).put("wait_seconds", 1).finish()
}

fn hire(name: Str) -> Text {
  holding(admin_token).post_json<Issued>(
    "/accounts",
    json.object().put("name", name).finish(),
  ).token
}

fn set_colleagues(names: [Text]) {
  send(
    holding(admin_token),
    "PUT",
    "/accounts/ann/colleagues",
    json.object().put("colleagues", copy names).finish(),
  )
}

fn skip(claimant: web.Client, proof: Str) -> Progress {
  claimant.post_json<Progress>("/recovery/skip", json.object().put("proof", long(proof)).finish())
}

data Losses is Json { lost: List<Text> }

// Two claimants report every device of the largest policy, and then take each back.
fn lose_and_take_back_everything() {
  devices = json.parse(largest_policy(at_desk: 0))
    .at("proofs").decode<List<Proof>>()
    .flat_map(proof => proof.devices)
  distinct = Set.of(devices).keys()
  stranger = web.Client { site: web.site(url()) }
  body = json.object().put("account", "ann").put("lost", devices).finish()
  tokens = List.filled_by(2, _ => stranger.post_json<Issued>("/recoveries", body).token)
  for (token, left) in [(tokens[0], distinct.size), (tokens[1], 0)] {
    claimant = holding(token)
    for device in distinct {
      _ = claimant.request("/recovery/lost/{device}", web.Request { method: "DELETE" })
    }

    if holding(admin_token).get_json<Losses>("/accounts/ann").lost.size != left {
      panic("a device is lost until its last report is taken back")
    }
  }
}

fn main() {
  var server = start()
  send(holding(admin_token), "PUT", "/policy", largest_policy(at_desk: 0))
  _ = hire("ann")
  names = List.filled_by(100, i => long("colleague-{i}"))
  tokens = names.map(name => hire(name))

  stranger = web.Client { site: web.site(url()) }
  claimant = holding(stranger.post_json<Issued>("/recoveries", `{"account":"ann"}`).token)

  // With a skip, and one colleague too few, both searches for the next proof run to their end.
  set_colleagues(names[..9])
  if skip(claimant, "p19").next is not none { panic("nine colleagues can't give ten proofs") }

  // So they do with eight colleagues and three staff, if two people are both.
  send(holding(admin_token), "PUT", "/policy", largest_policy(at_desk: 10))
  for clerk in ["dee", "eve"] { _ = hire(clerk) }
  set_colleagues(copy names[..6] + ["dee", "eve"])
  if skip(claimant, "p19").next is not none { panic("nine people can't give ten proofs") }
  send(holding(admin_token), "PUT", "/policy", largest_policy(at_desk: 0))

  // There's no way in without one of these two, so the choice below always takes both searches.
  set_colleagues(names)
  lose_and_take_back_everything()
  _ = skip(claimant, "p9")
  for token in tokens[90..] {
    progress = claimant.get_json<Progress>("/recovery")
    next = progress.next else panic("no proof was requested")
    verdict = json.object().put("account", "ann").put("proof", next.name).put("confirmed", true)
    send(holding(token), "POST", "/recoveries/{progress.id}/vouch", verdict.finish())
  }

  // The evidence and the wait are really on the disk.
  _ = exec.stop(server, :kill, 0s)
  server = start()
  _ = tasks.sleep(1s)
  if claimant.get_json<Progress>("/recovery").status != "ready" {
    panic("ten proofs weren't enough")
  }

  _ = holding(claimant.post_json<Issued>("/recovery/finish", `{}`).token).get("/me")

  if exec.stop(server, :term, 10s) is not :exited(0) { panic("the server didn't stop cleanly") }
}
