// The saved rules for who may change a stay, whose it is, and what that has to add to the record.
// These judge the code in stays.stet, closing.stet, resizing.stet and stay_history.stet, so they're
// written apart from it and don't call it.
import time
import server/saved_state
import ../share/events { SizedChange, StayChange }
import ./common_rules { Author, added_entry }
import ./household { Household, Move }
import ./lodging { Stay }
import ./offer { Offer }
import ./size_rules { all_resizings, is_resized }
import ./state { State }

pub fn guard(before: State, after: State, edit tx: saved_state.Tx, author: Author) {
  State { offers, households, stays, .. } = after

  kept_placers = tx.keeps_rule(
    "only an officer who isn't its owner changes an offer's stays, and not once it's final",
    stays.all_changes(before.stays, ((offer_number, _), _, _) => {
      offers.get(offer_number) is some(offer)
        and author.may_judge(offer)
        and not is_final(offer, tx.now)
    }),
  )
  proved require kept_placers

  kept_sizes = tx.keeps_rule(
    "a stay is for one household, and has its present size if it's added, resized or given nights",
    stays.all_changes(before.stays, (_, was, next) => {
      stay = grown(was, next) else return true
      (was is none or was?.household == stay.household)
        and households.get(stay.household)?.size == stay.people
    }),
  )
  proved require kept_sizes

  kept_closed = tx.keeps_rule(
    "a closed household has no stay after its last night",
    stays.all_changes(before.stays, (_, was, next) => {
      stay = grown(was, next) else return true
      households.get(stay.household) is some(household) and ends_in_time(stay, household)
    })
      and households.all_changes(before.households, (household_number, was, next) => {
        household = next else return true
        household.last_night == was?.last_night
          or after.stays_of(household_number).all(row => ends_in_time(row.1, household))
      }),
  )
  proved require kept_closed

  kept_news = tx.keeps_rule(
    "every change to a stay is in its offer's record",
    all_listed(before, after, (offer_number, household_number, change) => {
      added_entry(before.history, after.history, offer_number)?.what is some(:stays(news))
        and news.changes.has(change)
        and households.get(household_number)?.name == news.name
    }),
  )
  proved require kept_news

  kept_moves = tx.keeps_rule(
    "every change to a stay is in its household's record",
    all_listed(before, after, (offer_number, household_number, change) => {
      added_entry(before.household_history, after.household_history, household_number)
          is some(event)
        and event.moves.has(Move { offer: offer_number, what: change.what })
    }),
  )
  proved require kept_moves
}

// Whether `is_listed` is true of each change to a stay, with its offer and its household. The later
// part of a stay that's divided is listed as that stay's change.
fn all_listed(before: State, after: State, is_listed: fn(Int, Int, SizedChange) -> Bool) -> Bool {
  after.stays.all_changes(before.stays, ((offer_number, _), was, next) => {
    stay = (next else was) else return false
    is_resized(before, after, stay.household)
      or (as_recorded(was, next) is some(what)
        and is_listed(offer_number, stay.household, SizedChange { people: stay.people, what }))
  })
    and all_resizings(before, after, (household_number, _, size, first) => {
      after.stays.all_changes(before.stays, ((offer_number, _), was, _) => {
        stay = was else return true
        is_listed(offer_number, household_number, size_rules.as_resized(stay, size, first))
      })
    })
}

// The stay that a change leaves, unless it only gave up nights, which can crowd nobody.
pub fn grown(was: Stay?, next: Stay?) -> Stay? {
  later = try next
  earlier = was else return later
  is_within =
    earlier.nights.first <= later.nights.first and later.nights.last <= earlier.nights.last
  if is_within and earlier.people == later.people and earlier.household == later.household {
    none
  } else {
    later
  }
}

// Whether the last agreed night is over in every time zone.
pub fn is_final(offer: Offer, at: Moment) -> Bool {
  :accepted(deal) = offer.stage else return false
  free_from = deal.opens?.plus_months(offer.terms.months) else return false
  free_from <= time.date(at - 12h)
}

fn ends_in_time(stay: Stay, household: Household) -> Bool {
  last_night = household.last_night else return true
  stay.nights.last <= last_night
}

// What the record has to say of the change.
pub fn as_recorded(was: Stay?, next: Stay?) -> StayChange? {
  match (was, next) {
    (none, some(later)) => :added(later.nights)
    (some(earlier), some(later)) => :changed(earlier.nights, later.nights)
    (some(earlier), none) => :removed(earlier.nights)
    (none, none) => none
  }
}
