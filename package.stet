stet 55 sha384:26ddffcae810c9e652173bd82c143449b901fbec22662ef3d37be99e9c436ea6b13803723d2f2c6d0cbd96cded67af8a

// All that this program may access. If its code needs more, stet check says what to add.
limits src/main.stet
  may listen on ($HOST or 127.0.0.1):($PORT or 8080)
  may read $BACKUP_SENT
  // `including` lets an operator link a subfolder to another disk, which they name in MORE_DATA.
  may edit ($DATA or data) including $MORE_DATA
  // These would add a ship without the join code.
  nobody may use members.add_account, members.sign_up_as_guest, members.sign_up_with_identity
  // No route changes a role.
  only src/retirement may use members.set_role, members.allowed_by_app
  // Only the moderators' lists may name a barred ship.
  only src/views, src/barring, src/moderation may use src/views.ship_name
  // A change that skipped its proof could break the rules that are only proved.
  nobody may use saved_state.Tx.skip_proof
