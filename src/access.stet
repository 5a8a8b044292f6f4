// Who a client is. A false reading could get a weak girder lifted, so only the plant may write.
import server/auth_throttle
import server/config { Tokens }
import server/listener
import ./protocol { Request }
import ./rejection { Rejection }

pub type Role = plant | supervisor

// A token that's listed under any name but "plant" is a supervisor's.
pub fn role_of(token: Str, tokens: Tokens, connection: listener.Connection) -> Role {
  claim if succeeds {
    any auth_throttle.verify_token_text(_, sent, _) returned :valid(name) {
      sent == token and (result is :plant) == (name == "plant")
    }
  }

  match auth_throttle.verify_token_text(connection.socket, token, tokens) {
    :valid(name) => if name == "plant" { :plant } else { :supervisor }
    :invalid => fail Rejection.bad_login
    :try_later => fail Rejection.too_many_logins
  }
}

pub fn Role.may_send(self, request: Request) -> Bool {
  match request {
    :define_mix(_, _)
      | :define_girder(_, _)
      | :record(_, _, _)
      | :change_spans(_, _, _)
      | :correct_cast(_, _) => self is :plant
    :status(_) | :wait(_, _) | :cancel(_) => true
  }
}
