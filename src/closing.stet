// Closing a household that has gone home, and reopening it.
import calls { Seen }
import time
import server/backend { Staff, Tx }
import ../share/events { SizedChange, going_home }
import ./household { Household }
import ./household_history { HouseholdVersion }
import ./lodging { Stay }
import ./state { State }
import ./stay_history
import ./stays

// If any stay after that night is final, or at the officer's own property, nothing is saved.
export mutation close(
  _: Staff,
  edit db: State,
  edit tx: Tx,
  seen: Seen<HouseholdVersion>,
  last_night: time.Date,
) {
  (household_number, household) = (seen.value.number, household_history.as_seen(db, tx, seen))
  if household.last_night is not none { fail calls.invalid("{household.name} is closed already.") }
  changes = free_nights(edit db, tx, household_number, last_night)
  db.households.put(household_number, Household { ..household, last_night })
  stay_history.record(edit db, edit tx, household_number, :closed(last_night), changes)
}

// Returns what became of each stay that ran past that night, earliest first.
fn free_nights(
  edit db: State,
  tx: Tx,
  household_number: Int,
  last_night: time.Date,
) -> List<(Int, SizedChange)> {
  claim identical(db, State { ..old db, stays: db.stays })
  claim if succeeds {
    every (offer_number, _) in result { stays.may_change_stays(db, tx, offer_number) }
  }

  claim if succeeds {
    every stay_key: (Int, Text) {
      if old db.stays.row(stay_key) is some(stay)
          and stay.household == household_number
          and stay.nights.last > last_night {
        db.stays.row(stay_key) == cut(stay, last_night)
          and result.has((stay_key.0, as_change(stay, last_night)))
      } else {
        db.stays.row(stay_key) == old db.stays.row(stay_key)
      }
    }
  }

  late = db.stays_of(household_number)
    .filter(row => row.1.nights.last > last_night)
    .sorted_by(row => row.1.nights.first)
  check_may_cut(db, tx, late)
  spec before = db
  for done, (stay_key, stay) in late {
    invariant every other: (Int, Text) {
      if before.stays.row(other) is some(was) and late[..done].has((other, was)) {
        db.stays.row(other) == cut(was, last_night)
      } else {
        db.stays.row(other) == before.stays.row(other)
      }
    }

    if cut(stay, last_night) is some(shorter) {
      db.stays.put(stay_key, shorter)
    } else {
      db.stays.remove(stay_key)
    }
  }

  late.map((((offer_number, _), stay)) => (offer_number, as_change(stay, last_night)))
}

// No stay is cut at a final agreement, or at the officer's own property. They're in order, so a
// refusal names the earliest that's in the way.
fn check_may_cut(db: State, tx: Tx, late: [((Int, Text), Stay)]) {
  claim if succeeds {
    every ((offer_number, _), _) in late { stays.may_change_stays(db, tx, offer_number) }
  }

  for ((offer_number, _), _) in late { _ = stays.offer_for_stays(db, tx, offer_number) }
}

fn as_change(stay: Stay, last_night: time.Date) -> SizedChange {
  SizedChange { people: stay.people, what: going_home(stay.nights, last_night) }
}

fn cut(stay: Stay, last_night: time.Date) -> Stay? {
  :changed(_, nights) = going_home(stay.nights, last_night) else return none
  Stay { ..stay, nights }
}

export mutation reopen(_: Staff, edit db: State, edit tx: Tx, seen: Seen<HouseholdVersion>) {
  (household_number, household) = (seen.value.number, household_history.as_seen(db, tx, seen))
  if household.last_night is none { fail calls.invalid("{household.name} is open already.") }
  db.households.put(household_number, Household { ..household, last_night: none })
  household_history.record(edit db, tx, household_number, :reopened)
}
