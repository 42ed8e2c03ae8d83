// The record of each household.
import server/backend { Tx }
import server/private_rows { Private }
import ./access { Caller }
import ./account
import ./household { HouseholdEvent, Milestone, the_office }
import ./state { State }

// An event as it's shown.
pub data HouseholdEntry { at: Moment, author: Text, what: Milestone }

pub fn record(edit db: State, tx: Tx, number: Int, what: Milestone) {
  event = HouseholdEvent { at: tx.now, author_id: tx.user_id, what }
  position = db.household_history.count_under(number)
  db.household_history.insert((number, position), Private(the_office, event))
}

// Gives the oldest first.
pub fn entries(db: State, caller: Caller, number: Int) -> List<HouseholdEntry> {
  caller.household_events(db, number).map(event => HouseholdEntry {
    at: event.at,
    author: account.name_of(db, event.author_id),
    what: event.what,
  })
}
