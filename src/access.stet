// Who may do what. A handler's first parameter is one of the callers that are declared here.
import codec
import error
import server/auth
import server/config
import server/http { Request, Response, SignedIn }
import server/saved_state { Tx }
import server/verbs { NoDatabase }
import ./state { database, Holder, State }

pub const manager_role = 1
const key_role = 0

// A key signs in as its id after this prefix, which keeps it apart from the managers' names.
const key_prefix = "holder:"

// A yard manager, whose token is in MANAGER_TOKENS.
pub type Manager = http.Staff<Text>

pub fn sign_in(managers: config.Tokens, request: http.SignInRequest) -> auth.SignIn<Text> {
  if auth.verify_token(request.bearer(), managers) is some(proof) {
    return auth.by_proof(proof, manager_role)
  }

  auth.by_hash(request.bearer(), hash => {
    (id, _) = database.state().keys.find(it => it.hash, codec.hex(hash)) else return :unknown
    :found("{key_prefix}{id}", key_role)
  })
}

// Returns none for a manager, and for a key that has just been revoked.
fn holder_in(state: State, user_id: Str, role: Int) -> Holder? {
  if role != key_role { return none }
  state.keys.get(try user_id.strip_prefix(key_prefix))?.holder
}

fn holder_of(caller: SignedIn<Text>) -> Holder? {
  holder_in(database.state(), caller.id, caller.role)
}

// Whether a change is made with one of the laboratory's keys.
pub fn is_by_lab(state: State, tx: Tx) -> Bool {
  holder_in(state, tx.user_id, tx.role) is some(:lab)
}

pub fn is_by_manager(tx: Tx) -> Bool { tx.role == manager_role }

pub check Scale { pub readonly caller: SignedIn<Text> }

pub Scale is verbs.Caller<Text> {
  checks = ["scale"]
  fn admit(take caller: SignedIn<Text>, _given: (), edit _tx: NoDatabase) -> Scale {
    if holder_of(caller) is not some(:scale) { fail error.forbidden() }
    Scale { caller }
  }
}

pub check Lab { pub readonly caller: SignedIn<Text> }

pub Lab is verbs.Caller<Text> {
  checks = ["lab"]
  fn admit(take caller: SignedIn<Text>, _given: (), edit _tx: NoDatabase) -> Lab {
    if holder_of(caller) is not some(:lab) { fail error.forbidden() }
    Lab { caller }
  }
}

// These two are `database.write`, for a change that `State.rules` allows only one role. `Manager`
// and `Lab` have already tested the caller, but a rule's proof only knows what the change itself
// tests.
pub inline fn write_as_manager(
  request: Request,
  manager: Manager,
  change: saved_state.Edit<State, Response>,
) -> Response {
  database.write(request, manager, (state, tx) => {
    if not is_by_manager(tx) { fail error.forbidden() }
    change(edit state, edit tx)
  })
}

pub inline fn write_as_lab(
  request: Request,
  lab: Lab,
  change: saved_state.Edit<State, Response>,
) -> Response {
  database.write(request, lab.caller, (state, tx) => {
    if not is_by_lab(state, tx) { fail error.forbidden() }
    change(edit state, edit tx)
  })
}

// The right to see the account of the supplier that the path names.
pub check Account { pub readonly supplier: Text }

data InPath { supplier: Text }

pub Account is verbs.Caller<Text> {
  checks = ["manager or that supplier"]
  fn admit(take caller: SignedIn<Text>, given: InPath, edit _tx: NoDatabase) -> Account {
    account_for(caller.role, holder_of(caller), given.supplier) else fail error.forbidden()
  }
}

fn account_for(role: Int, holder: Holder?, supplier: Str) -> Account? {
  // Only a manager ever gets an account that isn't their own.
  claim if result is some(account) and role != manager_role {
    holder is some(:supplier(name)) and name == account.supplier
  }

  // No supplier is shut out of their own, and no manager out of any.
  claim if holder is some(:supplier(name)) and name == supplier { result is not none }
  claim if role == manager_role { result is not none }

  // Nobody is shown one supplier's figures when they asked for another's.
  claim if result is some(account) { account.supplier == supplier }

  is_theirs = holder is some(:supplier(name)) and name == supplier
  if role == manager_role or is_theirs { Account { supplier } } else { none }
}
