// These tests run the real server on a simulated network, disk and clock.
import json
import server/scenarios { Reply, TestClient, anonymous, as_user, kill, start }

with scenarios

const admin_token = "an-admin-token-for-the-tests"

fn with_server(scene: fn()) {
  scenarios.run(main, settings: ["ADMIN_TOKENS=root:{admin_token}"], scene)
}

fn holding(name: Str, token: Str) -> TestClient {
  as_user(name).with_header("authorization", "Bearer {token}")
}

fn root() -> TestClient { holding("root", admin_token) }

// A refusal's status and code, as in "409 taken".
fn refusal(reply: Reply) -> Text { "{reply.status()} {reply.text_at("error")}" }

test "an administrator creates each account once, and its token isn't stored" {
  with_server(() => {
    expect anonymous().post("/accounts", `{"name":"ann"}`).status() == 401
    expect root().post("/accounts", `{"name":"Ann"}`).status() == 400
    created = root().post("/accounts", `{"name":"ann"}`)
    expect created.status() == 201
    expect scenarios.count_writes_containing(created.text_at("token")) == 0

    kill()
    start([])
    expect refusal(root().post("/accounts", `{"name":"ann"}`)) == "409 taken"
  })
}

const policy = """
  \{"strength_needed":100,"wait_seconds":86400,"max_failures":3,"lockout_seconds":3600,"proofs":[
    \{"name":"code","method":"backup_code","strength":60,"devices":["sheet"]},
    \{"name":"call","method":"desk","strength":50,"devices":["phone"]},
    \{"name":"video","method":"colleague","strength":50,"devices":["phone"]},
    \{"name":"vouch","method":"colleague","strength":40,"devices":[]},
    \{"name":"visit","method":"desk","strength":45,"devices":["badge"]}]}
  """

test "a policy is kept, and one that makes no sense is refused" {
  with_server(() => {
    expect root().get("/policy").int_at("proofs.size") == 0
    expect root().put("/policy", policy).status() == 200
    for (good, bad) in [
      (`"video"`, `"call"`),
      (`["sheet"]`, `[]`),
      (`["badge"]`, `["Phone"]`),
      (`"desk"`, `"backup_code"`),
      (`"strength":60`, `"strength":0`),
      (`"strength_needed":100`, `"strength_needed":0`),
      (`"strength_needed":100`, `"strength_needed":196`),  // The phone counts only once.
      (`"wait_seconds":86400`, `"wait_seconds":0`),
      (`,"devices":[]`, ""),
    ] {
      expect root().put("/policy", policy.replace(good, bad)).status() == 400
    }

    kill()
    start([])
    expect root().get("/policy").text_at("proofs.2.name") == "video"
  })
}

fn hire(name: Str) -> TestClient {
  holding(name, root().post("/accounts", json.object().put("name", name).finish()).text_at("token"))
}

fn set_colleagues(name: Str, colleagues: List<Text>) -> Reply {
  root().put("/accounts/{name}/colleagues", json.object().put("colleagues", colleagues).finish())
}

test "an account's token works until it's revoked, and isn't an administrator's" {
  with_server(() => {
    ann = hire("ann")
    expect ann.get("/me").text_at("name") == "ann"
    expect ann.get("/accounts/ann").status() == 403 and root().get("/me").status() == 403
    expect root().delete("/accounts/ann/token").status() == 204
    expect ann.get("/me").status() == 401
  })
}

test "colleagues are other people who have accounts" {
  with_server(() => {
    (ann, _) = (hire("ann"), hire("bo"))
    expect set_colleagues("ann", ["ann"]).status() == 400
    expect set_colleagues("ann", ["zed"]).status() == 400
    expect set_colleagues("zed", ["bo"]).status() == 404
    expect set_colleagues("ann", ["bo"]).status() == 200
    expect ann.get("/me").json_at("colleagues") == `["bo"]`
  })
}
