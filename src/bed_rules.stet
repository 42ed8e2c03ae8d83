// The saved rules that each stay has to fit, when it's added, resized or given more nights. An
// agreement's beds never change, as offer_rules.stet says, but its nights may. These judge the code
// in lodging.stet and opening_day.stet, so they're written apart from it and don't call it.
import time
import server/saved_state
import ../share/terms { Months }
import ./lodging { Stay }
import ./offer { Offer }
import ./state { State }
import ./stay_rules { grown }

pub fn guard(before: State, after: State, edit tx: saved_state.Tx) {
  State { offers, stays, .. } = after

  kept_nights = tx.keeps_rule(
    "no stay is outside the agreed nights, or those that its owner is asked for",
    stays.all_changes(before.stays, ((offer_number, _), was, next) => {
      stay = grown(was, next) else return true
      offers.get(offer_number) is some(offer) and is_in_agreed_nights(stay, offer)
    })
      and offers.all_changes(before.offers, (offer_number, was, next) => {
        (some(earlier), some(later)) = (was, next) else return true
        after.stays_at(offer_number).all(stay => {
          is_in_agreed_nights(stay, later) or not is_in_agreed_nights(stay, earlier)
        })
      }),
  )
  proved require kept_nights

  kept_beds = tx.keeps_rule(
    "on no night does an agreement hold more people than its beds",
    stays.all_changes(before.stays, ((offer_number, _), was, next) => {
      stay = grown(was, next) else return true
      offers.get(offer_number) is some(offer)
        and has_beds(stay, after.stays_at(offer_number), offer)
    }),
  )
  proved require kept_beds

  kept_apart = tx.keeps_rule(
    "no household has two stays on one night",
    stays.all_changes(before.stays, (stay_key, was, next) => {
      stay = grown(was, next) else return true
      after.stays_of(stay.household).all(row => row.0 == stay_key or are_apart(row.1, stay))
    }),
  )
  proved require kept_apart
}

// Whether the stay is within the agreed nights, whatever the owner answers to a waiting request.
pub fn is_in_agreed_nights(stay: Stay, offer: Offer) -> Bool {
  offer.stage is :accepted(deal)
    and is_in_months(stay, deal.opens, offer.terms.months)
    and (deal.request is none or is_in_months(stay, deal.request?.opens, offer.terms.months))
}

pub fn is_in_months(stay: Stay, opens: time.Date?, months: Months) -> Bool {
  opens is some(day)
    and day <= stay.nights.first
    and day.plus_months(months) is some(free_from)
    and stay.nights.last < free_from
}

// Counts everyone at the offer, on each of the stay's nights.
pub fn has_beds(stay: Stay, everyone: [Stay], offer: Offer) -> Bool {
  stay.nights.first.through(stay.nights.last)
    .all(night => people_on(night, everyone) <= offer.terms.beds)
}

fn people_on(night: time.Date, stays: [Stay]) -> Int {
  stays.sum(stay => if stay.nights.first <= night <= stay.nights.last { stay.people } else { 0 })
}

pub fn are_apart(a: Stay, b: Stay) -> Bool {
  a.nights.last < b.nights.first or b.nights.last < a.nights.first
}
