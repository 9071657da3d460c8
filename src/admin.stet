// The administrator's routes.
import codec
import error
import json { Json }
import server/auth
import server/http { Request, Response }
import server/verbs { Verbs }
import ./access { Admin }
import ./account { Account, Token }
import ./name { Name }
import ./state { database }

pub fn add_routes(edit router: http.Router<Text>) { router.write("POST /accounts", create_account) }

data NewAccount is Json { name: Name }

fn create_account(admin: Admin, request: Request, new: NewAccount) -> Response {
  token = auth.new_token()
  database
    .write(request, admin.caller, (state, _) => {
      if state.accounts.has(new.name) { fail error.conflict("That name is taken.", code: "taken") }
      state.accounts.insert(new.name, Account { token: Token { hash: codec.hex(token.hash) } })
      http.json_of(201, new)
    })
    .with_token("token", token)
}
