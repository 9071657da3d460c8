// The routes for those who can say who a claimant is. They get the recovery's id from the claimant
// in person, and not from a list, where they might pick a stranger's recovery of the same account.
import server/http { Request, Response }
import server/verbs { Verbs }
import ./access { Desk, Employee }
import ./recovery { Verdict }
import ./state { database }

pub fn add_routes(edit router: http.Router<Text>) {
  router.write("POST /recoveries/:id/vouch", vouch)
  router.write("POST /recoveries/:id/desk-check", desk_check)
}

fn vouch(colleague: Employee, request: Request, id: Str, verdict: Verdict) -> Response {
  database.write(request, colleague.caller, (state, tx) => {
    state.testify(id, access.colleague_calling(state, tx), verdict, tx.now)
    http.empty(204)
  })
}

fn desk_check(desk: Desk, request: Request, id: Str, verdict: Verdict) -> Response {
  database.write(request, desk.caller, (state, tx) => {
    state.testify(id, access.clerk_calling(tx), verdict, tx.now)
    http.empty(204)
  })
}
