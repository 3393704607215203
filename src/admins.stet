// Staff decide who each tenant's admins are, and its admins can see them all. To dismiss one, staff
// remove the account.
import json { Json }
import sql { Row }
import server/auth
import server/db { Page, Tx }
import server/http { MaybeStaff, Response, Staff }
import server/members
import server/members_sql
import server/owned
import server/password_reset
import server/row
import server/verbs { Verbs }
import ./access { Admins }
import ./accounts { Invitation }
import ./database

pub fn add_routes(edit router: http.Router<Text>) {
  router.change("POST /tenants/:tenant/admins", invite_admin, key: :ignored)
  router.query("GET /tenants/:tenant/admins", list_admins)
}

fn invite_admin(staff: Staff<Text>, edit tx: Tx, tenant: Int, invitation: Invitation) -> Response {
  admins = access.admins_for_staff(edit tx, staff, tenant)
  (code, permission) = (auth.new_token(), members.as_staff(staff))
  member =
    password_reset.invite_by_hand(edit tx, invitation.name, code, permission, database.accounts)

  // A name that's invited again keeps its account, so that mustn't have been meant for another job.
  team = access.team_of_in(edit tx, staff, member.id)
  if member.role >= access.staff_role or (team is :admins_of(other) and other != tenant) {
    fail accounts.name_taken()
  }

  if team is not :admins_of(_) {
    tx.execute("insert into {admins} (account_id) values ({member.id})")
  }

  tx.must_change("""
    update {admins} set invited_by = {staff.id},
      inviter_name = (select person.name from {members_sql.member_names()} person where person.id = {staff.id})
    where account_id = {member.id}
    """)

  member.to_response(201).with_token("code", code)
}

data ListedAdmin is Json, Row {
  id: Text,
  name: Text,
  invited: Bool,
  invited_by: Text?,
  inviter_left: Bool,
}

// An account's id is never used again. An earlier build cleared `invited_by` at a removal.
fn as_listed(admins: sql.Rows<Admins>) -> sql.Rows<ListedAdmin> {
  """
    select person.id, person.name, not has_joined as invited, inviter_name as invited_by,
      not exists (
        select 1 from {members_sql.member_names()} inviter where inviter.id = tenant_admin.invited_by
      ) as inviter_left
    from {admins}
    join {members_sql.member_names()} person on person.id = tenant_admin.account_id
    """
}

fn list_admins(
  user: MaybeStaff<Text>,
  edit tx: Tx,
  tenant: Int,
  paging: owned.Wanted<100>,
) -> Page<ListedAdmin> {
  admins = access.visible_admins(edit tx, user, tenant)
  tx.page<ListedAdmin>(as_listed(admins), "name, id", paging.page())
}

// ## Joining

// Whether whoever last invited this admin has since been removed.
pub fn has_inviter_left(edit tx: Tx, admin: sql.Writable<Admins>) -> Bool {
  row.required(tx.one<Bool>("select inviter_left from {as_listed(admin.read_only())}"))
}

// The library doesn't let a statement read whether an account has joined, so an admin's row says.
pub fn record_joining(edit tx: Tx, admin: sql.Writable<Admins>) {
  tx.must_change("update {admin} set has_joined = true")
}
