// The route by which an admin or a member of staff accepts an invitation, and chooses a password.
import error
import json { Json }
import server/account { Password }
import server/http { Anyone, NoLimit, Request, Response }
import server/members
import server/password_reset
import server/verbs { Verbs }
import ./access
import ./admins
import ./database { accounts }
import ./owners

pub fn add_routes(edit router: http.Router<Text>) {
  router.with(members.slow, group => group.write("POST /join", join))
}

data Joining is Json { code: Text, password: Password }

// The library slows down wrong guesses itself, so this needs no limit.
fn join(_: Anyone<NoLimit>, request: Request, form: Joining) -> Response {
  password_reset.finish(request, form.code, form.password, accounts, (tx, member) => {
    if access.row_of_admin(edit tx, member.id) is some(admin) {
      if admins.has_inviter_left(edit tx, admin) { fail inviter_left() }
      admins.record_joining(edit tx, admin)
    } else if owners.has_inviter_left(edit tx, member.id) {
      fail inviter_left()
    }

    http.empty(204)
  })
}

// Otherwise someone who has left the staff could use a code that they'd kept.
fn inviter_left() -> error.Error {
  error.forbidden("whoever invited you has left, so ask for a new code", code: "bad_code")
}
