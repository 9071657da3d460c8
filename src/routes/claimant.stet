// The routes for someone who wants to get back into an account.
import codec
import error
import json { Json }
import server/auth
import server/http { Anyone, Request, Response }
import server/rate
import server/rules
import server/saved_state
import server/verbs { Verbs }
import ../access { Claimant }
import ../codes
import ../name { Name }
import ../state { State, database }
import ../views { ClaimantView }

pub fn add_routes(edit router: http.Router<Text>) {
  router.write("POST /recoveries", start)
  router.read("GET /recovery", show)
  router.write("POST /recovery/skip", skip)
  router.write("POST /recovery/finish", finish)
  router.with(
    http.Options { sensitive: true },
    group => group.write("POST /recovery/code", give_code),
  )
}

// The limit is for each address. One for each account would let a stranger use it up.
type Starts {}
Starts is http.Limit { rate = rate.Rate { name: "recoveries", n: 60, per: 1h } }

data Start is Json { account: Name, lost: List<Name> = [] }

fn start(_: Anyone<Starts>, request: Request, sent: Start) -> Response {
  token = auth.new_token()
  database
    .write(request, rules.no_caller(), (state, tx) => {
      id = tx.new_id()
      state.start_recovery(id, sent.account, codec.hex(token.hash), tx.now, sent.lost)
      http.json_of(201, views.for_claimant(state, access.staff(), id, tx.now))
    })
    .with_token("token", token)
}

fn show(claimant: Claimant, request: Request) -> ClaimantView {
  now = Clock.now()
  database.read(request, state => views.for_claimant(state, access.staff(), claimant.recovery, now))
}

// For a step that does no harm if it's repeated. This uses `change`, since `write` would store a
// reply for each idempotency key, and anyone can become a claimant.
pub inline fn change_and_show(
  claimant: Claimant,
  request: Request,
  step: saved_state.Edit<State>,
) -> ClaimantView {
  // The search for the next proof can be slow, and other writers mustn't wait for it.
  claim before views.for_claimant(_, _, _, _) { saved_state.Database.change returned _ }

  database.change(claimant.caller, step)
  show(claimant, request)
}

data Skip is Json { proof: Name }

fn skip(claimant: Claimant, request: Request, sent: Skip) -> ClaimantView {
  change_and_show(claimant, request, (state, tx) => {
    state.skip(access.callers_recovery(tx), sent.proof, tx.now)
  })
}

data Code is Json { proof: Name, code: Text }

// This uses `change`, since `write` would discard the count of a wrong code along with its refusal.
fn give_code(claimant: Claimant, sent: Code) -> ClaimantView {
  code = codes.hash(sent.code)
  database.change(claimant.caller, (state, tx) => {
    // A change that failed would be rolled back, and the guess would be free.
    claim if State.try_code returned false { succeeds }

    id = access.callers_recovery(tx)
    if not state.try_code(access.staff(), id, sent.proof, code, tx.now) { return none }
    some(views.for_claimant(state, access.staff(), id, tx.now))
  }) else fail error.new(422, "That code is wrong, or has been used.", code: "wrong_code")
}

data Recovered is Json { account: Text }

// This uses `change`, since `write` would refuse a retry that has the first try's idempotency key,
// and leave a claimant whose reply was lost with no token.
fn finish(claimant: Claimant) -> Response {
  token = auth.new_token()
  account = database.change(claimant.caller, (state, tx) => {
    id = access.callers_recovery(tx)
    state.finish(id, codec.hex(token.hash), tx.now)
    state.recovery(id, tx.now).account
  })

  http.json_of(200, Recovered { account }).with_token("token", token)
}
