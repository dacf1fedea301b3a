stet 55 sha384:26ddffcae810c9e652173bd82c143449b901fbec22662ef3d37be99e9c436ea6b13803723d2f2c6d0cbd96cded67af8a

// All that this program may access. If its code needs more, stet check says what to add.
limits src/main.stet
  may listen on $--listen
  may read $BACKUP_SENT, $--languages
  may edit $--data, data
  // Every change to the messages goes through editing mode.
  only src/editing may use server/saved_state.Database.change
  only src/editing may use src/state.State.publish, src/state.State.mark_outdated, src/state.State.remove
  only src/editing may use src/state.State.stage, src/state.State.release, src/state.State.discard
  only src/editing may use src/state.State.carry
