// The routes for an employee who holds their account's token.
import server/http
import server/verbs { Verbs }
import ./access { Employee }
import ./state { database }
import ./views { AccountView }

pub fn add_routes(edit router: http.Router<Text>) { router.read("GET /me", show_account) }

fn show_account(owner: Employee) -> AccountView {
  views.of_account(owner.name, database.state().account(owner.name))
}
