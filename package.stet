stet 55 sha384:26ddffcae810c9e652173bd82c143449b901fbec22662ef3d37be99e9c436ea6b13803723d2f2c6d0cbd96cded67af8a

// All that this program may access. If its code needs more, stet check says what to add.
limits src/main.stet
  may listen on $--listen
  may read $BACKUP_SENT
  may edit $--data, data
  nobody may use saved_state.Tx.skip_proof

  // The saved game holds the secret rule, so everything else sees it through src/state.
  only src/state may use server/saved_state except saved_state.Database.open_in, saved_state.Database.upkeep
  only src/main may use files

// This script saves a game of its own for the built server to open.
limits test/long_night.stet
  only test/long_night may use server/saved_state
  only test/long_night may use files
