// The administrator's routes.
import codec
import error
import json { Json }
import server/auth
import server/http { Request, Response }
import server/verbs { Verbs }
import ../access { Admin }
import ../account { Account, Colleagues, Token }
import ../codes
import ../contacts
import ../mailer
import ../name { Name }
import ../policy { Policy }
import ../state { database }
import ../views { AccountView, PageWanted, RecoveryPage }
import ../weighing

pub fn add_routes(edit router: http.Router<Text>) {
  router.read("GET /policy", show_policy)

  // allow(mass-assignment): every field of the policy is the administrator's to set.
  router.write("PUT /policy", set_policy)
  router.write("POST /accounts", create_account)
  router.read("GET /accounts/:name", show_account)
  router.write("DELETE /accounts/:name", close_account)
  router.write("PUT /accounts/:name/colleagues", set_colleagues)
  router.write("PUT /accounts/:name/contacts", set_contacts)
  router.write("POST /accounts/:name/backup-codes", issue_codes)
  router.write("DELETE /accounts/:name/token", revoke_token)
  router.read("GET /recoveries", list_recoveries)
  router.write("POST /recoveries/:id/cancel", cancel)
}

fn show_policy(_: Admin) -> Policy { database.state().policy }

fn set_policy(admin: Admin, request: Request, policy: Policy) -> Response {
  if weighing.strength(policy.proofs) < policy.strength_needed {
    fail error.bad_request("These proofs can't add up to strength_needed.", code: "unreachable")
  }

  database.write(request, admin.caller, (state, tx) => {
    state.set_policy(policy, tx.now)
    http.json_of(200, policy)
  })
}

data NewAccount is Json { name: Name }

fn create_account(admin: Admin, request: Request, new: NewAccount) -> Response {
  token = auth.new_token()
  database
    .write(request, admin.caller, (state, _) => {
      if state.accounts.has(new.name) { fail error.conflict("That name is taken.", code: "taken") }
      state.accounts.insert(new.name, Account { token: Token { hash: codec.hex(token.hash) } })
      http.json_of(201, new)
    })
    .with_token("token", token)
}

fn show_account(_: Admin, name: Name) -> AccountView {
  views.of_account(name, error.found(database.state().accounts.get(name)))
}

// For someone who has left. With only their token revoked, they could recover the account.
fn close_account(admin: Admin, request: Request, name: Name) -> Response {
  database.write(request, admin.caller, (state, tx) => {
    tx.allow_when_full()
    state.close_account(name, tx.now)
    http.empty(204)
  })
}

data NewColleagues is Json { colleagues: Colleagues }

fn set_colleagues(admin: Admin, request: Request, name: Name, new: NewColleagues) -> Response {
  database.write(request, admin.caller, (state, tx) => {
    state.set_colleagues(name, new.colleagues, tx.now)
    http.json_of(200, views.of_account(name, state.account(name)))
  })
}

data NewContacts is Json { contacts: List<Text> }

// The owner can't do this, or a thief with their token could have the notices sent elsewhere.
fn set_contacts(admin: Admin, request: Request, name: Name, new: NewContacts) -> Response {
  wanted = contacts.from_addresses(new.contacts)
  can_send = wanted.is_empty() or mailer.is_set_up()
  database.write(request, admin.caller, (state, tx) => {
    if not state.accounts.has(name) { fail error.not_found() }
    if not can_send {
      fail error.conflict("No mail relay is set up.", code: "no_mail")
    }

    state.set_contacts(name, wanted, tx.now)
    http.json_of(200, views.of_account(name, state.account(name)))
  })
}

data Sheet is Json { codes: List<Text> }

// The owner can't do this, or a thief with their token could print a proof and void the real ones.
fn issue_codes(admin: Admin, request: Request, name: Name) -> Response {
  sheet = Sheet { codes: codes.new_sheet() }
  database.write(request, admin.caller, (state, tx) => {
    state.issue_codes(name, sheet.codes.map(code => codes.hash(code)), tx.now)
    tx.mark_response_secret()
    http.json_of(201, sheet)
  })
}

// For a token that was on a stolen phone. Its holder could otherwise cancel every recovery.
fn revoke_token(admin: Admin, request: Request, name: Name) -> Response {
  database.write(request, admin.caller, (state, tx) => {
    tx.allow_when_full()
    state.revoke_token(name, tx.now)
    http.empty(204)
  })
}

fn list_recoveries(_: Admin, request: Request, wanted: PageWanted) -> RecoveryPage {
  now = Clock.now()
  database.read(request, state => {
    rows = state.recoveries.all_by(it => it.open)
    views.page_of(state, rows, wanted, now)
  })
}

// For an owner who objects, but has no token to do it with.
fn cancel(admin: Admin, request: Request, id: Str) -> Response {
  database.write(request, admin.caller, (state, tx) => {
    tx.allow_when_full()
    state.cancel(id, tx.now)
    http.empty(204)
  })
}
