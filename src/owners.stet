// The owners, in the order that they were added, and the staff whom they have invited.
import server/db { Tx }
import server/members
import ./access { Owner }

pub fn add(edit tx: Tx, owner: members.NewMember) {
  tx.execute("insert into {access.succession()} (owner_id) values ({owner.id})")
}

// A later owner has a higher place, and any other account has none.
pub fn place_of(edit tx: Tx, account: Str) -> Int? {
  tx.one<Int>("select place from {access.succession()} where owner_id = {account}")
}

pub fn record_invitation(edit tx: Tx, owner: Owner, account: Str) {
  tx.execute("""
    insert into {access.staff_invitations()} (account_id, invited_by) values ({account}, {owner.staff.id})
    on conflict (account_id) do update set invited_by = excluded.invited_by
    """)
}

// Whether the owner who last invited this member of staff has since been removed.
pub fn has_inviter_left(edit tx: Tx, account: Str) -> Bool {
  recorded = tx.one<Bool>(
    "select invited_by is null from {access.staff_invitations()} where account_id = {account}"
  )

  // An earlier build didn't record who invited staff, so it may have been any owner.
  recorded else has_any_left(edit tx)
}

fn has_any_left(edit tx: Tx) -> Bool {
  tx.one<Int>("select place from {access.succession()} where owner_id is null limit 1") is not none
}
