// The saved rules for what a change of size has to do, and what it has to leave alone. These judge
// the code in resizing.stet, so they're written apart from it and don't call it.
import time
import server/saved_state
import ../share/events { SizedChange }
import ../share/nights { Nights }
import ../share/profile { People }
import ./common_rules { added_entry, inside }
import ./lodging { Stay }
import ./state { State }

pub fn guard(before: State, after: State, edit tx: saved_state.Tx) {
  State { households, stays, .. } = after

  kept_resizing = tx.keeps_rule(
    "a stay's size, or a placed household's, changes only by a recorded change of size",
    stays.all_changes(before.stays, (_, was, next) => {
      (some(earlier), some(later)) = (was, next) else return true
      later.people == earlier.people or is_resized(before, after, later.household)
    })
      and households.all_changes(before.households, (household_number, was, next) => {
        (some(earlier), some(later)) = (was, next) else return true
        later.size == earlier.size
          or after.stays_of(household_number).is_empty()
          or is_resized(before, after, household_number)
      }),
  )
  proved require kept_resizing

  kept_new_size = tx.keeps_rule(
    "a change of size is recorded with both sizes, and holds for every stay from its first night",
    all_resizings(before, after, (household_number, old_size, size, first) => {
      before.households.get(household_number)?.size == old_size
        and households.get(household_number)?.size == size
        and after.stays_of(household_number)
          .all(row => row.1.nights.last < first or row.1.people == size)
    }),
  )
  proved require kept_new_size

  kept_places = tx.keeps_rule(
    "a change of size never changes where a household sleeps, or on which nights",
    all_resizings(before, after, (household_number, _, _, _) => {
      stays.all_changes(before.stays, ((offer_number, _), was, next) => {
        (next else was)?.household == household_number
          and has_nights_of(was, after, household_number, offer_number)
          and has_nights_of(next, before, household_number, offer_number)
      })
    }),
  )
  proved require kept_places

  kept_earlier_counts = tx.keeps_rule(
    "a change of size never changes how many people are counted on an earlier night",
    all_resizings(before, after, (_, _, _, first) => {
      stays.all_changes(before.stays, (_, was, next) => {
        counts_the_same_before(first, was, next) and counts_the_same_before(first, next, was)
      })
    }),
  )
  proved require kept_earlier_counts
}

pub fn is_resized(before: State, after: State, household_number: Int) -> Bool {
  added_entry(before.household_history, after.household_history, household_number)?.what
    is some(:resized(_, _, _))
}

// Whether `rule` allows each change of size that this change recorded. It's given the household,
// its old and new sizes and the first night.
pub fn all_resizings(
  before: State,
  after: State,
  rule: fn(Int, People, People, time.Date) -> Bool,
) -> Bool {
  after.household_history.all_changes(
    before.household_history,
    ((household_number, _), _, next) => {
      stored = next else return true
      :resized(old_size, size, first) = inside(stored).what else return true
      rule(household_number, old_size, size, first)
    },
  )
}

// Whether the household sleeps at that offer on each of the stay's nights.
fn has_nights_of(stay: Stay?, db: State, household_number: Int, offer_number: Int) -> Bool {
  claim result == every night: time.Date {
    if people_in(stay, night) > 0 { sleeps_at(db, household_number, offer_number, night) }
  }

  nights = stay?.nights else return true
  theirs = db.stays_at(offer_number).filter(other => other.household == household_number)
  nights.first.through(nights.last)
    .all(night => theirs.any(other => other.nights.first <= night <= other.nights.last))
}

pub spec fn sleeps_at(
  db: State,
  household_number: Int,
  offer_number: Int,
  night: time.Date,
) -> Bool {
  opaque

  any stay_key: (Int, Text) {
    stay_key.0 == offer_number
      and db.stays.row(stay_key) is some(stay)
      and stay.household == household_number
      and stay.nights.first <= night <= stay.nights.last
  }
}

// Whether `other` has as many people as `stay`, on each of its nights before `first`.
fn counts_the_same_before(first: time.Date, stay: Stay?, other: Stay?) -> Bool {
  claim result == every night: time.Date {
    if night < first and people_in(stay, night) > 0 {
      people_in(other, night) == people_in(stay, night)
    }
  }

  Stay { people, nights, .. } = stay else return true
  nights.first.through(nights.last).all(night => {
    night >= first
      or (other is some(it) and it.people == people and it.nights.first <= night <= it.nights.last)
  })
}

pub spec fn people_in(stay: Stay?, night: time.Date) -> Int {
  if stay is some(it) and it.nights.first <= night <= it.nights.last { it.people } else { 0 }
}

// What the record has to say of a stay that takes a new size from the night of `first`.
pub fn as_resized(was: Stay, size: People, first: time.Date) -> SizedChange {
  claim never panics

  nights = if was.nights.first < first {
    Nights { first, last: was.nights.last }
  } else {
    was.nights
  }

  SizedChange { people: size, what: :resized(nights, was.people, size) }
}
