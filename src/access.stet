// Who is calling.
import server/auth
import server/config
import server/http
import server/verbs
import ./roles

pub type Admin = verbs.HasRole<Text, roles.admin>

pub data StaffTokens { admins: config.Tokens }

pub fn staff_tokens_from_env() -> StaffTokens {
  StaffTokens { admins: config.tokens_from_env("ADMIN_TOKENS") }
}

pub fn sign_in(staff: StaffTokens, request: http.SignInRequest) -> auth.SignIn<Text> {
  auth.by_proof(auth.verify_token(request.bearer(), staff.admins), roles.admin)
}
