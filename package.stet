stet 55 sha384:26ddffcae810c9e652173bd82c143449b901fbec22662ef3d37be99e9c436ea6b13803723d2f2c6d0cbd96cded67af8a

// All that this program may access. If its code needs more, stet check says what to add.
limits src/main.stet
  may listen on ($HOST or 127.0.0.1):($PORT or 8080)
  may read $BACKUP_SENT
  // `including` lets an operator link a subfolder to another disk, which they name in MORE_DATA.
  may edit ($DATA or data) including $MORE_DATA
  // Some of State.rules are only proved, so nothing would check a change that skipped its proof.
  nobody may use saved_state.Tx.skip_proof
  // So a route can't go around the tests of version and layout in src/edits.
  only src/edits may use src/state.State.insert_heading, src/state.State.remove_heading
  only src/edits, src/layouts may use src/state.State.put_heading
  only src/edits, src/deletions may use src/state.State.insert_deletion, src/state.State.remove_deletion
