// Who is calling. Each route's first parameter is one of the types here.
import codec
import error
import settings
import server/auth
import server/config
import server/http { SignedIn }
import server/saved_state { Tx }
import server/verbs { NoDatabase }
import ./name { Name }
import ./recovery { Witness }
import ./roles { Staff }
import ./state { State, database }

pub data StaffTokens { admins: config.Tokens, desk: config.Tokens }

pub fn staff_tokens_from_env() -> StaffTokens {
  StaffTokens {
    admins: staff_in("ADMIN_TOKENS"),
    desk: if settings.has("DESK_TOKENS") { staff_in("DESK_TOKENS") } else { config.empty_tokens() },
  }
}

pub fn StaffTokens.staff(self) -> Staff { Staff { names: Set.of(@admins.names() + @desk.names()) } }

pub fn staff() -> Frozen<Staff> { settings.Given<Staff>.get() }

// People are told apart by name, so a clerk called "Ann" would pass for someone other than "ann".
fn staff_in(setting: Literal) -> config.Tokens {
  tokens = config.tokens_from_env(setting)
  if tokens.names().any(person => Name.of(person) is none) {
    fail settings.invalid(setting, "spell each name as an account's, with a-z, 0-9 and -_.@")
  }

  tokens
}

pub fn sign_in(tokens: StaffTokens, request: http.SignInRequest) -> auth.SignIn<Text> {
  // Only a token from the settings makes anyone staff. The rest are whoever `holder_of` says.
  claim if result is :known(caller) {
    if caller.role == roles.not_staff {
      any holder_of(_, _, _) returned holder { holder == some(caller.caller_id) }
    } else {
      any auth.verify_token(_, _) returned proof { proof is not none }
    }
  }

  if auth.verify_token(request.bearer(), tokens.admins) is some(proof) {
    return auth.by_proof(proof, roles.admin)
  }

  if auth.verify_token(request.bearer(), tokens.desk) is some(proof) {
    return auth.by_proof(proof, roles.desk)
  }

  auth.by_hash(request.bearer(), hash => {
    id = holder_of(database.state(), codec.hex(hash), Clock.now()) else return :unknown
    :found(id, roles.not_staff)
  })
}

// All callers share one set of ids, so those who aren't staff have a prefix.
const employee_prefix = "employee:"
const claimant_prefix = "claimant:"

// Returns the id of the caller who holds this token, if it still works.
pub fn holder_of(state: State, token_hash: Str, now: Moment) -> Text? {
  if state.accounts.find(it => it.token, token_hash) is some((name, _)) {
    return "{employee_prefix}{name}"
  }

  (id, recovery) = try state.recoveries.find(it => it.token, token_hash)
  if state.is_live(recovery, now) { "{claimant_prefix}{id}" } else { none }
}

// A token passes for an employee's only if it's that account's, and for a claimant's only if it's
// that recovery's, and never for both. Nothing calls this, since it's only here to be proved.
pub fn token_is_limited(state: State, hash: Str, now: Moment) -> ProofOnly<Bool> fails nothing {
  claim result

  caller = holder_of(state, hash, now) else return proof_only(true)
  employee: Text? = some(id_after(employee_prefix, caller, roles.not_staff)) catch _ { none }
  claimant: Text? = some(id_after(claimant_prefix, caller, roles.not_staff)) catch _ { none }
  proof_only(
    match (employee, claimant) {
      (some(name), none) => state.accounts.row(name)?.token?.hash == hash
      (none, some(id)) => state.live_recovery(id, now)?.token_hash == hash
      _ => false
    }
  )
}

fn id_after(prefix: Str, id: Str, role: Int) -> Text {
  if role != roles.not_staff { fail error.forbidden() }
  id.strip_prefix(prefix) else fail error.forbidden()
}

// A change takes its caller from `tx`, as the rules do. A proof doesn't know that it's the route's.
pub fn colleague_calling(state: State, tx: Tx) -> Witness {
  name = id_after(employee_prefix, tx.user_id, tx.role)
  token = state.account(name).token else panic("check_caller has seen their token")
  :colleague(name, token.hash)
}

pub fn callers_recovery(tx: Tx) -> Text { id_after(claimant_prefix, tx.user_id, tx.role) }

pub fn clerk_calling(tx: Tx) -> Witness {
  if tx.role < roles.desk { fail error.forbidden() }
  :desk(tx.user_id)
}

pub type Admin = verbs.HasRole<Text, roles.admin>
pub type Desk = verbs.HasRole<Text, roles.desk>

// Someone who holds an account's own token.
pub check Employee { pub name: Text, pub caller: SignedIn<Text> }

pub Employee is verbs.Caller<Text> {
  checks = ["employee"]
  fn admit(take by: SignedIn<Text>, _given: (), edit _tx: NoDatabase) -> Employee {
    claim if succeeds {
      by.role == roles.not_staff and by.id == "employee:{result.name}"
    }

    Employee { name: id_after(employee_prefix, by.id, by.role), caller: by }
  }
}

// Someone who holds the limited token of one recovery.
pub check Claimant { pub recovery: Text, pub caller: SignedIn<Text> }

pub Claimant is verbs.Caller<Text> {
  checks = ["claimant"]
  fn admit(take by: SignedIn<Text>, _given: (), edit _tx: NoDatabase) -> Claimant {
    claim if succeeds {
      by.role == roles.not_staff and by.id == "claimant:{result.recovery}"
    }

    Claimant { recovery: id_after(claimant_prefix, by.id, by.role), caller: by }
  }
}
