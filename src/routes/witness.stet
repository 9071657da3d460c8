// The routes for those who can say who a claimant is. They get the recovery's id from the claimant
// in person, and not from a list, where they might pick a stranger's recovery of the same account.
import server/http { Request, Response }
import server/rate
import server/verbs { Verbs }
import ../access { Desk, Employee }
import ../recovery { Verdict }
import ../state { database }

pub fn add_routes(edit router: http.Router<Text>) {
  router.write("POST /recoveries/:id/vouch", vouch)
  router.write("POST /recoveries/:id/desk-check", desk_check)
}

// A loss, a revocation or a new policy goes through all the recoveries that it may void, in one
// change. These limits keep a witness from confirming so many that it runs out of time.
const vouches = rate.Rate { name: "vouches", n: 30, per: 24h }
const desk_checks = rate.Rate { name: "desk_checks", n: 300, per: 24h }

fn vouch(colleague: Employee, request: Request, id: Str, verdict: Verdict) -> Response {
  // A colleague can use up nobody's allowance but their own, and can always deny.
  claim before rate.enforce(_, key, _) { key == colleague.name }
  claim if not verdict.confirmed { rate.enforce never called }

  if verdict.confirmed { rate.enforce(vouches, colleague.name) }
  database.write(request, colleague.caller, (state, tx) => {
    state.testify(access.staff(), id, access.colleague_calling(state, tx), verdict, tx.now)
    http.empty(204)
  })
}

fn desk_check(desk: Desk, request: Request, id: Str, verdict: Verdict) -> Response {
  // A clerk can use up nobody's allowance but their own, and can always deny.
  claim before rate.enforce(_, key, _) { key == desk.caller.id }
  claim if not verdict.confirmed { rate.enforce never called }

  if verdict.confirmed { rate.enforce(desk_checks, desk.caller.id) }
  database.write(request, desk.caller, (state, tx) => {
    state.testify(access.staff(), id, access.clerk_calling(tx), verdict, tx.now)
    http.empty(204)
  })
}
