// How much an owner may save in a day.
import calls
import server/backend { Tx }
import ./owner_limits { max_daily_changes, next_tally }
import ./state { State }

// Counts one change by the caller, or refuses it.
pub fn spend(edit db: State, tx: Tx) {
  tally = next_tally(db, tx.user_id, tx.now)
  if tally.changes > max_daily_changes {
    fail calls.invalid("You've made {max_daily_changes} changes today. Please go on tomorrow.")
  }

  db.tallies.put(tx.user_id, tally)
}
