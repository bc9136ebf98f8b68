// Who may do what. Apps run on visitors' devices and can't keep a secret, so they need no token.
import net
import server/auth_throttle
import server/config { Tokens }
import ./protocol { Request }
import ./rejection { Rejection }

// Every connection starts as an app.
pub type Role = app | reader | team

pub table may_send(role: Role, request: Request) -> Bool {
  _       | :events(_) or :sign_in(_) => true
  :team   | _                         => true
  :reader | :list_funnels             => true
  :reader | :report(_, _)             => true
  :reader | :follow(_, _, _)          => true
  :reader | :late(_, _)               => true
  _       | _                         => false
}

// Reads the setting TOKENS, in which each token is named after its role.
pub fn read_tokens() -> Tokens {
  tokens = config.tokens_from_env("TOKENS")
  if not tokens.names().all(name => Role.from_name(name) is some(:reader | :team)) {
    fail config.exit_error(2, "each token in TOKENS has to be named team or reader")
  }

  tokens
}

pub fn sign_in(socket: net.Conn, token: Str, tokens: Tokens) -> Role {
  // The role is the one that this token is named after.
  claim if succeeds {
    any auth_throttle.verify_token_text(_, given, known) returned verdict {
      given == token
        and identical(known, tokens)
        and verdict is :valid(name)
        and name == result.name
    }
  }

  match auth_throttle.verify_token_text(socket, token, tokens) {
    :valid(name) => Role.from_name(name) else panic("read_tokens has checked the names")
    :invalid => fail Rejection.token
    :try_later => fail Rejection.busy
  }
}
