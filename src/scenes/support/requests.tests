// The callers in a scene, and one helper for each request that they make.
import json
import time
import server/scenarios { Reply, TestClient, anonymous, as_user }
import /src/main { admin_token, desk_token }
import ./policies { Policy, example_policy }

pub fn holding(name: Str, token: Str) -> TestClient {
  as_user(name).with_header("authorization", "Bearer {token}")
}

pub fn root() -> TestClient { holding("root", admin_token) }

pub fn clerk(name: Str) -> TestClient { holding("clerk {name}", desk_token(name)) }

// A refusal's status and code, as in "409 taken".
pub fn refusal(reply: Reply) -> Text { "{reply.status()} {reply.text_at("error")}" }

pub fn put_policy(policy: Policy) -> Reply { root().put("/policy", json.encode(policy)) }

pub fn set_policy(policy: Policy) { expect put_policy(policy).status() == 200 }

// Sets the example policy, with this wait.
pub fn set_wait(seconds: Int) { set_policy(example_policy.with_wait(seconds)) }

pub fn hire(name: Str) -> TestClient {
  holding(name, root().post("/accounts", json.object().put("name", name).finish()).text_at("token"))
}

pub fn revoke_token(name: Str) -> Reply { root().delete("/accounts/{name}/token") }

pub fn close_account(name: Str) -> Reply { root().delete("/accounts/{name}") }

pub fn set_colleagues(name: Str, colleagues: List<Text>) -> Reply {
  root().put("/accounts/{name}/colleagues", json.object().put("colleagues", colleagues).finish())
}

pub fn set_contacts(contacts: [Str], account: Str = "ann", by: TestClient = root()) -> Reply {
  by.put(
    "/accounts/{account}/contacts",
    json.object().put("contacts", contacts.map(it => Text(it))).finish(),
  )
}

pub fn print_codes(account: Str = "ann") -> List<Text> {
  sheet = root().post("/accounts/{account}/backup-codes", "")
  List.filled_by(sheet.int_at("codes.size"), i => sheet.text_at("codes.{i}"))
}

// Whoever holds a recovery's token.
pub data Claimant { id: Text, account: Text, client: TestClient }

pub fn ask_to_recover(account: Str = "ann", lost: List<Text> = []) -> Reply {
  var body = json.object().put("account", account)
  if not lost.is_empty() { body = body.put("lost", lost) }
  anonymous().post("/recoveries", body.finish())
}

pub fn start_recovery(account: Str = "ann", lost: List<Text> = []) -> Claimant {
  claimant_from(ask_to_recover(account, lost))
}

pub fn claimant_from(started: Reply) -> Claimant {
  Claimant {
    id: started.text_at("id"),
    account: started.text_at("account"),
    client: holding("claimant", started.text_at("token")),
  }
}

pub fn Claimant.view(self) -> Reply { @client.get("/recovery") }

pub fn Claimant.status(self) -> Text { @view().text_at("status") }

pub fn Claimant.ready_at(self) -> Moment {
  time.parse(@view().text_at("ready_at")) else panic("ready_at is a time")
}

// The names of the proofs that a claimant's view marks as skipped, as in "call video".
pub fn skipped_in(view: Reply) -> Text {
  List
    .filled_by(view.int_at("proofs.size"), i => "proofs.{i}")
    .filter(entry => view.json_at("{entry}.skipped") != "false")
    .map(entry => {
      expect view.json_at("{entry}.skipped") == "true"
      view.text_at("{entry}.name")
    })
    .join(" ")
}

pub fn Claimant.skip(self, proof: Str) -> Reply {
  @client.post("/recovery/skip", json.object().put("proof", proof).finish())
}

pub fn Claimant.give_code(self, code: Str, proof: Str = "code") -> Reply {
  @client.post("/recovery/code", json.object().put("proof", proof).put("code", code).finish())
}

pub fn verdict(account: Str, proof: Str, confirmed: Bool) -> Text {
  json.object().put("account", account).put("proof", proof).put("confirmed", confirmed).finish()
}

pub fn Claimant.vouch(self, colleague: TestClient, proof: Str, confirmed: Bool = true) -> Reply {
  colleague.post("/recoveries/{@id}/vouch", verdict(@account, proof, confirmed))
}

pub fn Claimant.desk_check(self, staff: TestClient, proof: Str, confirmed: Bool = true) -> Reply {
  staff.post("/recoveries/{@id}/desk-check", verdict(@account, proof, confirmed))
}

pub fn Claimant.cancel_as_owner(self, owner: TestClient) -> Reply {
  owner.post("/me/recoveries/{@id}/cancel", "")
}

pub fn Claimant.cancel_as_admin(self) -> Reply { root().post("/recoveries/{@id}/cancel", "") }

pub fn object(link: Str) -> Reply { anonymous().post(link, "", :form) }

pub fn Claimant.finish(self) -> Reply { @client.post("/recovery/finish", "") }

pub fn signs_in(reply: Reply) -> Bool {
  holding("new", reply.text_at("token")).get("/me").status() == 200
}

fn lost_devices(devices: List<Text>) -> Text { json.object().put("devices", devices).finish() }

pub fn Claimant.report_lost(self, devices: List<Text>) -> Reply {
  @client.post("/recovery/lost", lost_devices(devices))
}

pub fn report_as_owner(owner: TestClient, devices: List<Text>) -> Reply {
  owner.post("/me/lost", lost_devices(devices))
}

pub fn report_as_admin(devices: List<Text>, account: Str = "ann") -> Reply {
  root().post("/accounts/{account}/lost", lost_devices(devices))
}

pub type Reporter = owner | claimant | administrator

// Reports a device of Ann's. A claimant starts a recovery of their own to do it.
pub fn Reporter.reports(self, device: Text, ann: TestClient) -> Reply {
  match self {
    :owner => report_as_owner(ann, [device])
    :claimant => start_recovery().report_lost([device])
    :administrator => report_as_admin([device])
  }
}

pub fn mark_found(device: Str, account: Str = "ann") -> Reply {
  root().delete("/accounts/{account}/lost/{device}")
}

pub fn Claimant.take_back(self, device: Str) -> Reply { @client.delete("/recovery/lost/{device}") }

pub fn anns_lost() -> Text { root().get("/accounts/ann").json_at("lost") }
