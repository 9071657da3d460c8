// The routes for an employee who holds their account's token.
import error
import server/http { Request, Response }
import server/verbs { Verbs }
import ../access { Employee }
import ../state { database }
import ../views { AccountView, PageWanted, RecoveryPage }

pub fn add_routes(edit router: http.Router<Text>) {
  router.read("GET /me", show_account)
  router.read("GET /me/recoveries", list_recoveries)
  router.write("POST /me/recoveries/:id/cancel", cancel)
}

fn show_account(owner: Employee) -> AccountView {
  views.of_account(owner.name, database.state().account(owner.name))
}

fn list_recoveries(owner: Employee, request: Request, wanted: PageWanted) -> RecoveryPage {
  now = Clock.now()
  database.read(request, state => {
    rows = state.recoveries.all_by(it => it.open_by_account).under(owner.name)
    views.page_of(state, rows, wanted, now)
  })
}

fn cancel(owner: Employee, request: Request, id: Str) -> Response {
  database.write(request, owner.caller, (state, tx) => {
    tx.allow_when_full()
    if state.recovery(id, tx.now).account != owner.name { fail error.not_found() }
    state.cancel(id, tx.now)
    http.empty(204)
  })
}
