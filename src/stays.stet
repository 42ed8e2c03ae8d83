// Placing a household at an agreement, and changing or removing its stay. No stay raises its
// offer's revision, since that would refuse an owner's yes to a request.
//
// In each call `number` is the offer's, and the household's number is in `seen`.
import calls { Seen }
import time
import server/backend { Staff, Tx }
import ../share/events { SizedChange }
import ../share/nights { Nights, has_left_by, in_words }
import ./access
import ./bed_rules
import ./household { Household }
import ./household_history { HouseholdVersion }
import ./lodging { Lodging, Stay }
import ./offer { Offer }
import ./roles { Role }
import ./state { State }
import ./stay_history
import ./stay_refusals
import ./stay_rules

export mutation place(
  _: Staff,
  edit db: State,
  edit tx: Tx,
  seen: Seen<HouseholdVersion>,
  number: Int,
  first: time.Date,
  last: time.Date,
) {
  household = household_history.as_seen(db, tx, seen)
  offer = offer_for_stays(db, tx, number)
  stay = Stay {
    household: seen.value.number,
    people: household.size,
    nights: in_order(first, last),
  }

  check_ends_in_time(stay, household)
  id = tx.new_id()
  db.stays.insert((number, id), stay)
  check_fits(db, number, id, stay, offer, household)
  change = SizedChange { people: stay.people, what: :added(stay.nights) }
  stay_history.record(edit db, edit tx, stay.household, :moved, [(number, change)])
}

export mutation change(
  _: Staff,
  edit db: State,
  edit tx: Tx,
  seen: Seen<HouseholdVersion>,
  number: Int,
  id: Text,
  first: time.Date,
  last: time.Date,
) {
  household = household_history.as_seen(db, tx, seen)
  offer = offer_for_stays(db, tx, number)
  was = saved_stay(db, seen.value.number, number, id)
  stay = Stay { ..was, nights: in_order(first, last) }
  if stay == was { return }
  check_ends_in_time(stay, household)
  if was.people != household.size and not was.nights.covers(stay.nights) {
    fail calls.invalid(
      "This stay is for {was.people.with_noun("person", "people")}, and {household.name} now has {household.size}, so it can't take more nights. Add a new stay for those."
    )
  }

  db.stays.put((number, id), stay)
  check_fits(db, number, id, stay, offer, household)
  change = SizedChange { people: stay.people, what: :changed(was.nights, stay.nights) }
  stay_history.record(edit db, edit tx, stay.household, :moved, [(number, change)])
}

export mutation remove(
  _: Staff,
  edit db: State,
  edit tx: Tx,
  seen: Seen<HouseholdVersion>,
  number: Int,
  id: Text,
) {
  _ = household_history.as_seen(db, tx, seen)
  _ = offer_for_stays(db, tx, number)
  was = saved_stay(db, seen.value.number, number, id)
  db.stays.remove((number, id))
  change = SizedChange { people: was.people, what: :removed(was.nights) }
  stay_history.record(edit db, edit tx, was.household, :moved, [(number, change)])
}

// Returns the offer if its stays may be changed, and refuses if it's final or the officer's own.
pub fn offer_for_stays(db: State, tx: Tx, offer_number: Int) -> Offer {
  claim if succeeds {
    db.offers.row(offer_number) == result and may_change_stays(db, tx, offer_number)
  }

  offer = access.writer(tx).offer_to_place_at(db, offer_number)
  if offer.is_final(tx.now) {
    fail calls.invalid(
      "The agreed months at {offer.terms.property} are over, so its stays are final."
    )
  }

  offer
}

pub spec fn may_change_stays(db: State, tx: Tx, offer_number: Int) -> Bool {
  db.offers.row(offer_number) is some(offer)
    and tx.role >= Role.officer.rank()
    and tx.user_id != offer.owner_id
    and not stay_rules.is_final(offer, tx.now)
}

fn saved_stay(db: State, household_number: Int, offer_number: Int, id: Str) -> Stay {
  if db.stays.get((offer_number, id)) is some(stay) and stay.household == household_number {
    return stay
  }

  fail calls.not_found("We can't find that stay.")
}

fn in_order(first: time.Date, last: time.Date) -> Nights {
  if last < first {
    fail calls.invalid("The last night can't be before the first.", field: "last")
  }

  Nights { first, last }
}

fn check_ends_in_time(stay: Stay, household: Household) {
  if household.last_night is some(night) and has_left_by(night, stay.nights.last) {
    fail calls.invalid(
      "{household.name} is closed, and has no nights after {in_words(night)} unless it's reopened.",
      field: "last",
    )
  }
}

// The stay is already in the table, and a refusal takes it out again. The store runs one change at
// a time, so the beds that this finds free are still free when it saves.
pub fn check_fits(
  db: State,
  offer_number: Int,
  id: Str,
  stay: Stay,
  offer: Offer,
  household: Household,
) {
  claim if succeeds { fits(db, offer_number, id, stay, offer) }

  lodging = Lodging.of(offer)
    else fail calls.invalid("{offer.terms.property} isn't an agreement with an opening day.")
  guests = db.stays_at(offer_number)
  others = db.stays_of(stay.household).filter(row => row.0 != (offer_number, id)).map(row => row.1)
  if lodging.first_obstacle(stay.nights, guests, others) is some(obstacle) {
    fail calls.invalid(stay_refusals.explain(obstacle, lodging, guests, offer, household))
  }

  prove bed_rules.has_beds(stay, guests, offer)
}

// What the saved rules ask of it.
pub spec fn fits(db: State, offer_number: Int, id: Str, stay: Stay, offer: Offer) -> Bool {
  opaque

  bed_rules.is_in_agreed_nights(stay, offer)
    and bed_rules.has_beds(stay, db.stays_at(offer_number), offer)
    and every other_key: (Int, Text) {
      if db.stays.row(other_key) is some(other) and other.household == stay.household {
        other_key == (offer_number, id) or bed_rules.are_apart(other, stay)
      }
    }
}
