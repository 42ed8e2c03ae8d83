// The record of each household.
import calls { Seen }
import server/backend { Tx }
import server/private_rows { Private }
import ../share/events { StayChange }
import ./access { Caller }
import ./account
import ./household { Household, HouseholdEvent, Milestone, Move, the_office }
import ./state { State }

// An event as it's shown.
pub data HouseholdEntry { at: Moment, author: Text, what: Milestone, moves: List<ListedMove> }
pub data ListedMove { property: Text, what: StayChange }

// Which household an officer was looking at. Each change to it or its stays adds an entry, so the
// number of those tells whether their screen is out of date.
pub data HouseholdVersion { number: Int, entries: Int }

// Returns the household, unless it has changed since the officer saw it.
pub fn as_seen(db: State, tx: Tx, seen: Seen<HouseholdVersion>) -> Household {
  number = seen.value.number
  household = access.writer(tx).as_office().household(db, number)
  seen.check_unchanged(
    HouseholdVersion { number, entries: db.household_history.count_under(number) },
    message: "This household or its stays have changed since you saw them. Look again before you go ahead.",
  )
  household
}

pub fn record(edit db: State, tx: Tx, number: Int, what: Milestone, moves: List<Move> = []) {
  event = HouseholdEvent { at: tx.now, author_id: tx.user_id, what, moves }
  position = db.household_history.count_under(number)
  db.household_history.insert((number, position), Private(the_office, event))
}

// Gives the oldest first.
pub fn entries(db: State, caller: Caller, number: Int) -> List<HouseholdEntry> {
  caller.household_events(db, number).map(event => HouseholdEntry {
    at: event.at,
    author: account.name_of(db, event.author_id),
    what: event.what,
    moves: event.moves.map(move => ListedMove {
      property: caller.offer(db, move.offer).terms.property,
      what: move.what,
    }),
  })
}
