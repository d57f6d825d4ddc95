// Who is calling. Each role has its own list of tokens, in a setting.
import server/auth
import server/config
import server/http
import server/verbs

// Roles are ranks, so each may also do what those below it may.
const trader_role = 0
const operator_role = 1
const feed_role = 2

pub type Trader = http.SignedIn<Text>
pub type Operator = verbs.HasRole<Text, operator_role>
pub type Feed = verbs.HasRole<Text, feed_role>

pub type Tokens { traders: config.Tokens, operators: config.Tokens, feeds: config.Tokens }

pub fn tokens_from_settings() -> Tokens {
  Tokens {
    traders: config.tokens_from_env("TRADER_TOKENS"),
    operators: config.tokens_from_env("OPERATOR_TOKENS"),
    feeds: config.tokens_from_env("FEED_TOKENS"),
  }
}

// A token that's in several lists gets the lowest of their roles.
pub fn sign_in(request: http.SignInRequest, tokens: Tokens) -> auth.SignIn<Text> {
  if auth.verify_token(request.bearer(), tokens.traders) is some(proof) {
    return auth.by_proof(proof, trader_role)
  }

  if auth.verify_token(request.bearer(), tokens.operators) is some(proof) {
    return auth.by_proof(proof, operator_role)
  }

  auth.by_proof(auth.verify_token(request.bearer(), tokens.feeds), feed_role)
}
