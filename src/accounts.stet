// Accounts and sessions. Nobody signs up: each person is invited, and joins in src/joining.stet.
import error
import json { Json }
import server/account { Password }
import server/auth
import server/db { Tx }
import server/http { Anyone, NoLimit, Request, Response, SignedIn, Staff }
import server/members { Member }
import server/members_sql
import server/owned
import server/password_reset
import server/verbs { Verbs }
import ./access
import ./database { accounts }
import ./owners
import ./staff_patience

const logout_route = "POST /logout"
pub const password_route = "POST /password"  // src/main.stet adds this one.
const removal_route = "DELETE /accounts/:id"

// These end the sessions of the account in `:id`, or else the caller's, so src/order.stet lines
// them up.
pub const sign_out_routes: [Str] = [logout_route, password_route, removal_route]

pub fn add_routes(edit router: http.Router<Text>) {
  router.with(members.slow, group => group.write("POST /login", log_in))
  router.write(logout_route, log_out)
  router.read("GET /accounts", list_accounts)
  router.change(removal_route, remove_account)

  // A code is never stored, so a retry can't be sent the same one. It gets a new one.
  router.change("POST /staff", invite_staff, key: :ignored)
}

// ## A person's own account

// The library slows down wrong guesses itself, so this needs no limit.
fn log_in(_: Anyone<NoLimit>, request: Request) -> Response {
  members.log_in_by_name(request, accounts)
}

pub data PasswordChange is Json { old_password: Password, new_password: Password }

pub fn change_password(caller: SignedIn<Text>, request: Request, form: PasswordChange) -> Response {
  members.new_password(request, caller, form.old_password, form.new_password, accounts, (_, me) => {
    me.to_response()
  })
}

fn log_out(caller: SignedIn<Text>, request: Request) -> Response {
  staff_patience.limit_logout(caller.id, () => members.log_out(request, caller, accounts))
}

// ## Other people's accounts

pub data Invitation is Json { name: Text }

pub fn name_taken() -> error.Error { error.conflict("that name is taken", code: "taken") }

fn invite_staff(owner: access.Owner, edit tx: Tx, invitation: Invitation) -> Response {
  (code, permission) = (auth.new_token(), members.as_staff(owner.staff))
  member = password_reset.invite_by_hand(edit tx, invitation.name, code, permission, accounts)

  // A name that's invited again keeps its account, so that mustn't have been meant for a tenant.
  if access.team_of_in(edit tx, owner.staff, member.id) is :admins_of(_) { fail name_taken() }
  members.set_role(edit tx, member.id, access.staff_role, permission, accounts)
  owners.record_invitation(edit tx, owner, member.id)
  Member { ..member, role: access.staff_role }.to_response(201).with_token("code", code)
}

data Account is Json { id: Text, name: Text, role: Int, invited: Bool }
data AccountPage is Json { items: List<Account>, next: Text? }

fn list_accounts(_: Staff<Text>, paging: owned.Wanted<100>) -> AccountPage {
  wanted = paging.page()
  page = members_sql.list(wanted.after else "", wanted.limit)
  items = page.items.map(member => Account {
    id: member.id,
    name: member.name,
    role: member.role,
    invited: member.invited,
  })

  AccountPage { items, next: page.next }
}

// Staff can remove an account whose role is below their own, and an owner an earlier owner too.
fn remove_account(staff: Staff<Text>, edit tx: Tx, id: Str) {
  claim before members.remove_account(_, removed, _, _) { removed == id }
  claim before members.allowed_by_app() {
    any owners.place_of(_, remover) returned some(later) {
      any owners.place_of(_, removed) returned some(earlier) {
        remover == staff.id and removed == id and earlier < later
      }
    }
  }

  staff_patience.limit_removal(edit tx, staff, id)
  is_predecessor = owners.place_of(edit tx, id) is some(theirs)
    and owners.place_of(edit tx, staff.id) is some(own)
    and theirs < own

  permission = if is_predecessor { members.allowed_by_app() } else { members.as_staff(staff) }
  members.remove_account(edit tx, id, permission, accounts)
}
