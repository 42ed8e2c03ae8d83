// Closing a household that has gone home, and reopening it.
import calls { Seen }
import time
import server/backend { Staff, Tx }
import ../share/events { StayNews, going_home }
import ../share/nights { Nights }
import ./history
import ./household { Household, Move }
import ./household_history { HouseholdVersion }
import ./lodging { Stay }
import ./state { State }
import ./stays

// If any stay after that night is final, or at the officer's own property, nothing is saved.
export mutation close(
  _: Staff,
  edit db: State,
  edit tx: Tx,
  seen: Seen<HouseholdVersion>,
  last_night: time.Date,
) {
  (number, household) = (seen.value.number, household_history.as_seen(db, tx, seen))
  if household.last_night is not none { fail calls.invalid("{household.name} is closed already.") }
  late = db.stays_of(number)
    .filter(row => row.1.nights.last > last_night)
    .sorted_by(row => row.1.nights.first)
  for (stay_key, stay) in late {
    if stay.nights.first > last_night {
      db.stays.remove(stay_key)
    } else {
      db.stays.put(stay_key, Stay { ..stay, nights: Nights { ..stay.nights, last: last_night } })
    }
  }

  moves =
    late.map((((offer, _), stay)) => Move { offer, what: going_home(stay.nights, last_night) })
  tell_owners(edit db, edit tx, household, moves)
  db.households.put(number, Household { ..household, last_night })
  household_history.record(edit db, tx, number, :closed(last_night), moves: moves)
}

// Each offer gets one entry, and its owner one mail, however many of its stays have changed.
fn tell_owners(edit db: State, edit tx: Tx, household: Household, moves: [Move]) {
  for number in Set.of(moves.map(move => move.offer)) {
    offer = stays.offer_to_change(db, tx, number)
    changes = moves.filter(move => move.offer == number).map(move => move.what)
    news = StayNews { name: household.name, people: household.size, changes }
    history.record(edit db, edit tx, number, offer, :stays(news))
  }
}

export mutation reopen(_: Staff, edit db: State, edit tx: Tx, seen: Seen<HouseholdVersion>) {
  (number, household) = (seen.value.number, household_history.as_seen(db, tx, seen))
  if household.last_night is none { fail calls.invalid("{household.name} is open already.") }
  db.households.put(number, Household { ..household, last_night: none })
  household_history.record(edit db, tx, number, :reopened)
}
