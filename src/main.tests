// These tests run the real server on a simulated network, disk and clock.
import server/scenarios { Reply, TestClient, anonymous, as_user, kill, start }

with scenarios

const admin_token = "an-admin-token-for-the-tests"

fn with_server(scene: fn()) {
  scenarios.run(main, settings: ["ADMIN_TOKENS=root:{admin_token}"], scene)
}

fn holding(name: Str, token: Str) -> TestClient {
  as_user(name).with_header("authorization", "Bearer {token}")
}

fn root() -> TestClient { holding("root", admin_token) }

// A refusal's status and code, as in "409 taken".
fn refusal(reply: Reply) -> Text { "{reply.status()} {reply.text_at("error")}" }

test "an administrator creates each account once, and its token isn't stored" {
  with_server(() => {
    expect anonymous().post("/accounts", `{"name":"ann"}`).status() == 401
    expect root().post("/accounts", `{"name":"Ann"}`).status() == 400
    created = root().post("/accounts", `{"name":"ann"}`)
    expect created.status() == 201
    expect scenarios.count_writes_containing(created.text_at("token")) == 0

    kill()
    start([])
    expect refusal(root().post("/accounts", `{"name":"ann"}`)) == "409 taken"
  })
}
