// Signs administrators in.
import net
import server/auth_throttle
import server/config
import ./protocol { Failure }

// Only `sign_in` creates one, so a function that takes one can't be called for anyone else.
pub type Admin { pub readonly name: Text }

pub fn sign_in(socket: net.Conn, token: Str, tokens: config.Tokens) -> Admin fails Failure {
  match auth_throttle.verify_token_text(socket, token, tokens) {
    :valid(name) => Admin { name }
    :invalid => fail Failure.bad_token
    :try_later => fail Failure.try_later
  }
}
