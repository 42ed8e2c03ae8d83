// What `State.rules` asks of each change to a stay. These judge the code in lodging.stet,
// stays.stet, closing.stet and resizing.stet, so they're written apart from it and don't call it.
import time
import ../share/events { SizedChange, StayChange }
import ../share/nights { Nights }
import ../share/profile { People }
import ../share/terms { Months }
import ./household { Household }
import ./lodging { Stay }
import ./offer { Offer }
import ./state { State }

// The stay that a change leaves, unless it only gave up nights, which can crowd nobody.
pub fn grown(was: Stay?, now: Stay?) -> Stay? {
  later = try now
  earlier = was else return later
  is_within =
    earlier.nights.first <= later.nights.first and later.nights.last <= earlier.nights.last
  if is_within and earlier.people == later.people and earlier.household == later.household {
    none
  } else {
    later
  }
}

// Whether the last agreed night is over in every time zone.
pub fn is_final(offer: Offer, at: Moment) -> Bool {
  :accepted(deal) = offer.stage else return false
  free_from = deal.opens?.plus_months(offer.terms.months) else return false
  free_from <= time.date(at - 12h)
}

// Whether the stay is within the agreed nights, whatever the owner answers to a waiting request.
pub fn is_in_agreed_nights(stay: Stay, offer: Offer) -> Bool {
  offer.stage is :accepted(deal)
    and is_in_months(stay, deal.opens, offer.terms.months)
    and (deal.request is none or is_in_months(stay, deal.request?.opens, offer.terms.months))
}

pub fn is_in_months(stay: Stay, opens: time.Date?, months: Months) -> Bool {
  opens is some(day)
    and day <= stay.nights.first
    and day.plus_months(months) is some(free_from)
    and stay.nights.last < free_from
}

// Counts everyone at the offer, on each of the stay's nights.
pub fn has_beds(stay: Stay, everyone: [Stay], offer: Offer) -> Bool {
  stay.nights.first.through(stay.nights.last)
    .all(night => people_on(night, everyone) <= offer.terms.beds)
}

fn people_on(night: time.Date, stays: [Stay]) -> Int {
  stays.sum(stay => if stay.nights.first <= night <= stay.nights.last { stay.people } else { 0 })
}

pub fn are_apart(a: Stay, b: Stay) -> Bool {
  a.nights.last < b.nights.first or b.nights.last < a.nights.first
}

pub fn ends_in_time(stay: Stay, household: Household) -> Bool {
  last_night = household.last_night else return true
  stay.nights.last <= last_night
}

// Whether the household sleeps at that offer on each of the stay's nights.
pub fn has_nights_of(stay: Stay?, db: State, household: Int, offer: Int) -> Bool {
  claim result == every night: time.Date {
    if people_in(stay, night) > 0 { sleeps_at(db, household, offer, night) }
  }

  nights = stay?.nights else return true
  theirs = db.stays_at(offer).filter(other => other.household == household)
  nights.first.through(nights.last)
    .all(night => theirs.any(other => other.nights.first <= night <= other.nights.last))
}

pub spec fn sleeps_at(db: State, household: Int, offer: Int, night: time.Date) -> Bool {
  opaque

  any stay_key: (Int, Text) {
    stay_key.0 == offer
      and db.stays.row(stay_key) is some(stay)
      and stay.household == household
      and stay.nights.first <= night <= stay.nights.last
  }
}

// Whether `other` has as many people as `stay`, on each of its nights before `first`.
pub fn counts_the_same_before(first: time.Date, stay: Stay?, other: Stay?) -> Bool {
  claim result == every night: time.Date {
    if night < first and people_in(stay, night) > 0 {
      people_in(other, night) == people_in(stay, night)
    }
  }

  Stay { people, nights, .. } = stay else return true
  nights.first.through(nights.last).all(night => {
    night >= first
      or (other is some(it) and it.people == people and it.nights.first <= night <= it.nights.last)
  })
}

pub spec fn people_in(stay: Stay?, night: time.Date) -> Int {
  if stay is some(it) and it.nights.first <= night <= it.nights.last { it.people } else { 0 }
}

// What the record has to say of the change.
pub fn as_recorded(was: Stay?, now: Stay?) -> StayChange? {
  match (was, now) {
    (none, some(later)) => :added(later.nights)
    (some(earlier), some(later)) => :changed(earlier.nights, later.nights)
    (some(earlier), none) => :removed(earlier.nights)
    (none, none) => none
  }
}

// The same, for a stay that takes a new size from the night of `first`.
pub fn as_resized(was: Stay, size: People, first: time.Date) -> SizedChange {
  claim never panics

  nights = if was.nights.first < first {
    Nights { first, last: was.nights.last }
  } else {
    was.nights
  }

  SizedChange { people: size, what: :resized(nights, was.people, size) }
}
