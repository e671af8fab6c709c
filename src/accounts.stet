// Signing up and logging in. The library calls an account a member, but everywhere else in this
// program a member is part of a bridge.
import error
import settings { Given, Secret }
import sha256
import server/http { Anyone, NoLimit, Request, Response, SignedIn }
import server/members
import server/verbs { Verbs }
import ./stored/state { database }

// What a new account needs. With none, anyone may join.
pub data JoinCode { code: Secret? }

pub fn add_routes(edit router: http.Router<Text>) {
  router.write("POST /logout", log_out)

  // These hash a password, so they get a longer time limit.
  router.with(members.slow, group => {
    group.write("POST /join", join)
    group.write("POST /login", log_in)
  })
}

fn check_code(request: Request) {
  code = Given<JoinCode>.get().code else return

  // A header that's sent twice can't be read, so it isn't the code.
  sent = request.header_bytes("join-code") catch _ { none }
  is_right = sent is some(bytes) and sha256.constant_time_eq(code.expose(), bytes)
  if not is_right {
    fail error.forbidden("send the right join-code header to sign up", code: "wrong_join_code")
  }
}

// server/members limits these two itself.
fn join(_: Anyone<NoLimit>, request: Request) -> Response {
  // While a code is set, no account is made unless the request has exactly that code.
  claim before members.sign_up_by_name(_, _) {
    any Given<JoinCode>.get() returned given {
      if given.code is some(code) {
        any Request.header_bytes(_, name) returned sent {
          name == http.HeaderToRead.of("join-code")
            and sent is some(bytes)
            and bytes == code.expose().bytes
        }
      }
    }
  }

  // This comes first, so that a stranger doesn't learn which names are taken.
  check_code(request)
  members.sign_up_by_name(request, database)
}

fn log_in(_: Anyone<NoLimit>, request: Request) -> Response {
  members.log_in_by_name(request, database)
}

fn log_out(caller: SignedIn<Text>, request: Request) -> Response {
  members.log_out(request, caller, database)
}
