// These tests run the real server on a simulated network, disk and clock.
import server/scenarios { Reply, TestClient, anonymous, as_user, kill, start }

with scenarios

const admin_token = "an-admin-token-for-the-tests"

fn with_server(scene: fn()) {
  scenarios.run(main, settings: ["ADMIN_TOKENS=root:{admin_token}"], scene)
}

fn holding(name: Str, token: Str) -> TestClient {
  as_user(name).with_header("authorization", "Bearer {token}")
}

fn root() -> TestClient { holding("root", admin_token) }

// A refusal's status and code, as in "409 taken".
fn refusal(reply: Reply) -> Text { "{reply.status()} {reply.text_at("error")}" }

test "an administrator creates each account once, and its token isn't stored" {
  with_server(() => {
    expect anonymous().post("/accounts", `{"name":"ann"}`).status() == 401
    expect root().post("/accounts", `{"name":"Ann"}`).status() == 400
    created = root().post("/accounts", `{"name":"ann"}`)
    expect created.status() == 201
    expect scenarios.count_writes_containing(created.text_at("token")) == 0

    kill()
    start([])
    expect refusal(root().post("/accounts", `{"name":"ann"}`)) == "409 taken"
  })
}

const policy = """
  \{"strength_needed":100,"wait_seconds":86400,"max_failures":3,"lockout_seconds":3600,"proofs":[
    \{"name":"code","method":"backup_code","strength":60,"devices":["sheet"]},
    \{"name":"call","method":"desk","strength":50,"devices":["phone"]},
    \{"name":"video","method":"colleague","strength":50,"devices":["phone"]},
    \{"name":"vouch","method":"colleague","strength":40,"devices":[]},
    \{"name":"visit","method":"desk","strength":45,"devices":["badge"]}]}
  """

test "a policy is kept, and one that makes no sense is refused" {
  with_server(() => {
    expect root().get("/policy").int_at("proofs.size") == 0
    expect root().put("/policy", policy).status() == 200
    for (good, bad) in [
      (`"video"`, `"call"`),
      (`["sheet"]`, `[]`),
      (`["badge"]`, `["Phone"]`),
      (`"desk"`, `"backup_code"`),
      (`"strength":60`, `"strength":0`),
      (`"strength_needed":100`, `"strength_needed":0`),
      (`"strength_needed":100`, `"strength_needed":196`),  // The phone counts only once.
      (`"wait_seconds":86400`, `"wait_seconds":0`),
      (`,"devices":[]`, ""),
    ] {
      expect root().put("/policy", policy.replace(good, bad)).status() == 400
    }

    kill()
    start([])
    expect root().get("/policy").text_at("proofs.2.name") == "video"
  })
}
