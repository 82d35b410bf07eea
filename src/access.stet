// Who may call. A route that takes a `SignedIn` is open to sensors and growers, and one that takes
// a `Staff` is only for growers.
import settings
import server/auth
import server/config
import server/http

const sensor_role = 0
pub const grower_role = 1

pub type Tokens { growers: config.Tokens, sensors: config.Tokens }

pub fn read_tokens() -> Tokens {
  growers = config.tokens_from_env("GROWER_TOKENS")
  sensors = config.tokens_from_env("SENSOR_TOKENS")

  // The library takes two callers with one name to be the same caller.
  if sensors.overlaps(growers) or sensors.names().any(name => growers.has(name)) {
    fail settings.invalid("SENSOR_TOKENS", "can't share a name or a token with GROWER_TOKENS")
  }

  Tokens { growers, sensors }
}

pub fn Tokens.sign_in(self, request: http.SignInRequest) -> auth.SignIn<Text> {
  if auth.verify_token(request.bearer(), @growers) is some(grower) {
    return auth.by_proof(grower, grower_role)
  }

  auth.by_proof(auth.verify_token(request.bearer(), @sensors), sensor_role)
}
