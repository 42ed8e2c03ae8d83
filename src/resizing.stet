// Changing the size of a household, and of its stays from a given night on.
import calls { Seen }
import time
import server/backend { Staff, Tx }
import ../share/events { SizedChange }
import ../share/nights { Nights, has_begun }
import ../share/profile { People }
import ./household { Household }
import ./household_history { HouseholdVersion }
import ./lodging { Stay }
import ./size_rules { sleeps_at }
import ./state { State }
import ./stay_history
import ./stay_rules
import ./stays

// If any stay that would change is short of beds, final, or at the officer's own property, nothing
// is saved.
export mutation resize(
  _: Staff,
  edit db: State,
  edit tx: Tx,
  seen: Seen<HouseholdVersion>,
  size: People,
  first: time.Date,
) {
  (household_number, was) = (seen.value.number, household_history.as_seen(db, tx, seen))
  if was.last_night is not none {
    fail calls.invalid("{was.name} is closed, and keeps its size unless it's reopened.")
  }

  if not has_begun(first, tx.now) {
    fail calls.invalid("Give tonight or an earlier night.", field: "first")
  }

  spec before = db
  household = Household { ..was, size }
  changes = resize_stays(edit db, edit tx, household_number, household, first)
  if size == was.size and changes.is_empty() { return }

  db.households.put(household_number, household)
  stay_history.record(edit db, edit tx, household_number, :resized(was.size, size, first), changes)

  // The household sleeps on each night of those stays, both before and after.
  prove every stay_key: (Int, Text), night: time.Date {
    (earlier, later) = (before.stays.row(stay_key), db.stays.row(stay_key))
    if earlier != later
        and size_rules.people_in(earlier, night) + size_rules.people_in(later, night) > 0 {
      sleeps_at(before, household_number, stay_key.0, night)
        and sleeps_at(db, household_number, stay_key.0, night)
    }
  }
}

// Gives the stays the household's size from that night on. Returns what became of each one that
// changed, earliest first.
fn resize_stays(
  edit db: State,
  edit tx: Tx,
  household_number: Int,
  household: Household,
  first: time.Date,
) -> List<(Int, SizedChange)> {
  claim identical(db, State { ..old db, stays: db.stays })
  claim tx.now == old tx.now and tx.user_id == old tx.user_id and tx.role == old tx.role
  claim if succeeds {
    every stay_key: (Int, Text) {
      if db.stays.row(stay_key) is some(stay) and stay.household == household_number {
        stay.nights.last < first or stay.people == household.size
      }
    }
  }

  // Only this household's stays change, where the officer may change them, and each is reported.
  claim if succeeds {
    every stay_key: (Int, Text) {
      (was, next) = (old db.stays.row(stay_key), db.stays.row(stay_key))
      was == next
        or (next?.household == household_number
          and not result.is_empty()
          and stays.may_change_stays(db, tx, stay_key.0)
          and if was is some(stay) {
            change = size_rules.as_resized(stay, household.size, first)
            stay.household == household_number and result.has((stay_key.0, change))
          })
    }
  }

  claim if succeeds {
    every (offer_number, _) in result { stays.may_change_stays(db, tx, offer_number) }
  }

  // Each stay that takes the new size fits its agreement.
  claim if succeeds {
    every stay_key: (Int, Text) {
      if stay_rules.grown(old db.stays.row(stay_key), db.stays.row(stay_key)) is some(stay) {
        stay.people == household.size
          and db.offers.row(stay_key.0) is some(offer)
          and stays.fits(db, stay_key.0, stay_key.1, stay, offer)
      }
    }
  }

  // The household sleeps where it did, and is counted as it was on each earlier night.
  claim if succeeds {
    every offer_number: Int, night: time.Date {
      sleeps_at(db, household_number, offer_number, night)
        == sleeps_at(old db, household_number, offer_number, night)
    }
  }

  claim if succeeds {
    every stay_key: (Int, Text), night: time.Date {
      (was, next) = (old db.stays.row(stay_key), db.stays.row(stay_key))
      night >= first or size_rules.people_in(next, night) == size_rules.people_in(was, night)
    }
  }

  size = household.size
  affected = db.stays_of(household_number)
    .filter(row => row.1.nights.last >= first and row.1.people != size)
    .sorted_by(row => row.1.nights.first)
  spec before = db
  resized = divide(edit db, edit tx, affected, size, first)
  check_all_fit(db, tx, resized, household)

  // Each stay that has changed is in one of those two lists.
  prove every (_, stay) in affected { stay.household == household_number }
  prove every (_, stay) in resized { stay.household == household_number and stay.people == size }
  prove every stay_key: (Int, Text) {
    (was, next) = (before.stays.row(stay_key), db.stays.row(stay_key))
    was == next
      or (next is some(stay)
        and if was is some(whole) {
          affected.has((stay_key, whole)) and stay.household == whole.household
        } else {
          resized.has((stay_key, stay))
        })
  }

  prove every ((offer_number, _), _) in affected { stays.may_change_stays(db, tx, offer_number) }

  // No night is gained. None is lost either, since it stays under its key or is in a later part.
  prove every offer_number: Int, night: time.Date {
    if sleeps_at(db, household_number, offer_number, night) {
      sleeps_at(before, household_number, offer_number, night)
    }
  }

  prove every ((offer_number, _), stay) in resized {
    every night: time.Date {
      if stay.nights.has(night) { sleeps_at(db, household_number, offer_number, night) }
    }
  }

  prove every ((offer_number, _), stay) in affected {
    every night: time.Date {
      if stay.nights.has(night) and first <= night {
        sleeps_at(db, household_number, offer_number, night)
      }
    }
  }

  prove every stay_key: (Int, Text), night: time.Date {
    if before.stays.row(stay_key) is some(was) and was.nights.has(night) {
      (affected.has((stay_key, was)) and first <= night)
        or (db.stays.row(stay_key) is some(next)
          and next.household == was.household
          and next.nights.has(night))
    }
  }

  affected.map((((offer_number, _), stay)) => (offer_number, as_change(stay, size, first)))
}

// Returns the stays that it gave the new size, with their keys. One that began earlier keeps its
// key and its size for the earlier nights.
fn divide(
  edit db: State,
  edit tx: Tx,
  affected: [((Int, Text), Stay)],
  size: People,
  first: time.Date,
) -> List<((Int, Text), Stay)> {
  proved require every (stay_key, stay) in affected {
    db.stays.row(stay_key) == stay and first <= stay.nights.last
  }

  claim identical(db, State { ..old db, stays: db.stays })
  claim tx.now == old tx.now and tx.user_id == old tx.user_id and tx.role == old tx.role
  claim has_resized(old db, db, affected, result, size, first)

  spec before = db
  spec first_tx = tx
  var resized = List<((Int, Text), Stay)>()
  for done, (stay_key, stay) in affected {
    invariant tx.now == first_tx.now and tx.user_id == first_tx.user_id and tx.role == first_tx.role
    invariant has_resized(before, db, affected[..done], resized, size, first)

    later = later_part(stay, size, first)
    if stay.nights.first < first {
      later_key = (stay_key.0, tx.new_id())
      db.stays.put(stay_key, earlier_part(stay, first))
      db.stays.insert(later_key, later)
      resized.push((later_key, later))
    } else {
      db.stays.put(stay_key, later)
      resized.push((stay_key, later))
    }
  }

  resized
}

// Whether just the `affected` stays have changed, and `resized` is their later parts.
spec fn has_resized(
  before: State,
  after: State,
  affected: [((Int, Text), Stay)],
  resized: [((Int, Text), Stay)],
  size: People,
  first: time.Date,
) -> Bool {
  (every stay_key: (Int, Text) {
    match (before.stays.row(stay_key), after.stays.row(stay_key)) {
      (none, none) => true
      (none, some(next)) => resized.has((stay_key, next))
      (some(_), none) => false
      (some(was), some(next)) if not affected.has((stay_key, was)) => next == was
      (some(was), some(next)) if was.nights.first < first => next == earlier_part(was, first)
      (some(was), some(next)) =>
        next == later_part(was, size, first) and resized.has((stay_key, next))
    }
  })
    and (every (stay_key, was) in affected {
      any (later_key, later) in resized {
        later_key.0 == stay_key.0 and later == later_part(was, size, first)
      }
    })
    and every (later_key, later) in resized {
      after.stays.row(later_key) == later and any (stay_key, was) in affected {
        later_key.0 == stay_key.0
          and later == later_part(was, size, first)
          and (later_key == stay_key or before.stays.row(later_key) is none)
      }
    }
}

// They're in order, so a refusal names the earliest night that's short of beds.
fn check_all_fit(db: State, tx: Tx, resized: [((Int, Text), Stay)], household: Household) {
  claim if succeeds {
    every ((offer_number, id), stay) in resized {
      db.offers.row(offer_number) is some(offer)
        and stays.may_change_stays(db, tx, offer_number)
        and stays.fits(db, offer_number, id, stay, offer)
    }
  }

  for ((offer_number, id), stay) in resized {
    stays.check_fits(
      db,
      offer_number,
      id,
      stay,
      stays.offer_for_stays(db, tx, offer_number),
      household,
    )
  }
}

fn earlier_part(stay: Stay, first: time.Date) -> Stay {
  require stay.nights.first < first
  claim every night: time.Date {
    result.nights.has(night) == (stay.nights.first <= night < first)
  }

  last = first.plus_days(-1) else panic("the stay began earlier")
  Stay { ..stay, nights: Nights { ..stay.nights, last } }
}

fn later_part(stay: Stay, size: People, first: time.Date) -> Stay {
  Stay {
    ..stay,
    people: size,
    nights: Nights { ..stay.nights, first: max(stay.nights.first, first) },
  }
}

fn as_change(stay: Stay, size: People, first: time.Date) -> SizedChange {
  nights = later_part(stay, size, first).nights
  SizedChange { people: size, what: :resized(nights, stay.people, size) }
}
