// Signs administrators in.
import net
import server/auth_throttle
import server/config

// Only `sign_in` creates one, so a function that takes one can't be called for anyone else.
pub type Admin { pub readonly name: Text }

// The client gets "ERR" and the case's name.
pub type SignInFailure = bad_token | try_later

pub fn sign_in(socket: net.Conn, token: Str, tokens: config.Tokens) -> Admin fails SignInFailure {
  match auth_throttle.verify_token_text(socket, token, tokens) {
    :valid(name) => Admin { name }
    :invalid => fail SignInFailure.bad_token
    :try_later => fail SignInFailure.try_later
  }
}
