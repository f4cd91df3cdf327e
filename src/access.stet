// Who may do what. A handler's first parameter is one of the callers that are declared here.
import server/auth
import server/config
import server/http

pub const manager_role = 1

// A yard manager, whose token is in MANAGER_TOKENS.
pub type Manager = http.Staff<Text>

pub fn sign_in(managers: config.Tokens, request: http.SignInRequest) -> auth.SignIn<Text> {
  auth.by_proof(auth.verify_token(request.bearer(), managers), manager_role)
}
