stet 55 sha384:26ddffcae810c9e652173bd82c143449b901fbec22662ef3d37be99e9c436ea6b13803723d2f2c6d0cbd96cded67af8a

// All that this program may access. If its code needs more, stet check says what to add.
limits src/main.stet
  may listen on $--listen, $--founder
  may read $BACKUP_SENT
  may edit $--data, data

  // Only the founder's commands give an answer, and only her port runs them. A retry can pass on
  // one that she gave.
  only src/commands may use src/desk.Desk.begin_save
  only src/retries may use src/desk.Desk.begin_retry
  only src/commands, src/retries may use src/desk.Reservation.new, src/desk.Desk.deliver
  only src/desk may use src/desk.Desk.end_save
  only src/founder may use src/commands.stet, src/desk.Desk.sign_in, src/desk.Desk.sign_out
  only src/changes may use saved_state.Database.change
  nobody may use saved_state.Tx.skip_proof, saved_state.Tx.rollback, saved_state.Tx.dry_run
