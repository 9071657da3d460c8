// The office that most scenes begin in, and quick ways to give a recovery enough evidence.
import server/scenarios { TestClient, becomes_true, wait }
import /src/main { RelayKind, usual_clerks, with_server }
import ./inbox { a, b, mail_to }
import ./policies { Policy, example_policy }
import ./requests {
  Claimant, clerk, hire, print_codes, root, set_colleagues, set_contacts, set_policy,
  start_recovery,
}

// Three employees, of whom Bo and Cy may vouch for Ann. `sheet` has Ann's codes.
pub data Office { ann: TestClient, bo: TestClient, cy: TestClient, sheet: List<Text> }

pub fn open_office(policy: Policy, has_codes: Bool = true) -> Office {
  set_policy(policy)
  (ann, bo, cy) = (hire("ann"), hire("bo"), hire("cy"))
  expect set_colleagues("ann", ["bo", "cy"]).status() == 200
  Office { ann, bo, cy, sheet: if has_codes { print_codes() } else { [] } }
}

// Runs a scene on a new server. `has_codes` and `contacts` are Ann's.
pub fn in_office(
  policy: Policy = example_policy.with_wait(3600),
  clerks: [Str] = usual_clerks,
  has_codes: Bool = true,
  contacts: [Str] = [],
  relay_kind: RelayKind = :library,
  scene: fn(Office),
) {
  with_server(clerks, relay_kind, () => {
    office = open_office(policy, has_codes)
    if not contacts.is_empty() { expect set_contacts(contacts).status() == 200 }
    scene(office)
  })
}

// Starts a recovery, and gives exactly enough for `example_policy`: this code, and Dee's word.
pub fn proven(code: Str) -> Claimant {
  mine = start_recovery()
  expect mine.give_code(code).status() == 200
    and mine.desk_check(clerk("dee"), "visit").status() == 204
  mine
}

// Returns a recovery of Ann's account once A and B have been sent its notices.
pub fn Office.notified(self, code: Int = 0) -> Claimant {
  mine = proven(@sheet[code])
  expect becomes_true(1m, () => mail_to(a).size == code + 1 and mail_to(b).size == code + 1)
  wait(100ms)
  expect mine.status() == "waiting"
  mine
}

// Starts a recovery, and gives exactly enough for `five_proof_policy`: this code, and Bo's word.
pub fn waiting_with(office: Office, code: Str) -> Claimant {
  mine = start_recovery()
  expect mine.give_code(code).text_at("status") == "gathering"
  expect mine.vouch(office.bo, "vouch").status() == 204
  expect mine.status() == "waiting"
  mine
}

// This issues a new sheet, which voids the code of any earlier recovery.
pub fn waiting_recovery(office: Office) -> Claimant { waiting_with(office, print_codes()[0]) }

// The notices of the first recovery in Ann's list, as in "a@home.example sent, b@work.example
// pending". The administrator's list has to agree.
pub fn Office.notices(self) -> Text {
  list = @ann.get("/me/recoveries")
  at = "recoveries.0.notices"
  expect root().get("/recoveries").json_at(at) == list.json_at(at)
  List
    .filled_by(
      list.int_at("{at}.size"),
      i => "{list.text_at("{at}.{i}.address")} {list.text_at("{at}.{i}.state")}",
    )
    .join(", ")
}

pub fn Office.await_notices(self, notices: Str) {
  expect becomes_true(1m, () => @notices() == notices)
}
