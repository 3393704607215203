stet 55 sha384:26ddffcae810c9e652173bd82c143449b901fbec22662ef3d37be99e9c436ea6b13803723d2f2c6d0cbd96cded67af8a

// All that this program may access. If its code needs more, stet check says what to add.
limits src/main.stet
  may listen on ($HOST or 127.0.0.1):($PORT or 8080)
  may connect to $DATABASE_URL

  // One file says which rows a statement can reach.
  only src/access may use server/tables
  only src/access may use owned.Whole.any_owner_lookup
  only src/access may use owned.Whole.any_owner_read
  only src/access may use owned.owner_by_row_in, tables.any_owner_references
  only src/access may use api_keys_sql.by_api_key
  only src/owners may use src/access.succession, src/access.staff_invitations
  only src/joining may use src/access.row_of_admin
  only src/allocation may use db_group.update, db_group.update_several, db_group.update_each

  only src/accounts, src/admins may use password_reset.invite_by_hand
  only src/accounts may use members.allowed_by_app
  only src/admins may use members_sql.member_names
  only src/fetch may use cached.any_answer
  only src/main may use db.all_read_committed
  only src/router_keys may use api_keys_sql.device_key_rights, api_keys_sql.list_device_keys
  only src/router_keys may use api_keys_sql.revoke_device_keys
  nobody may use other opt-outs
