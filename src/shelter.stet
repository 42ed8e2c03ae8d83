// The lodging that the office has secured.
import fields
import server/backend { User }
import ../share/nights { Nights }
import ../share/ranking { nearest_rate }
import ../share/terms { Contact, Cost, Money }
import ./access
import ./listing { Listed, listed }
import ./state { State }

// `nights` is none until the beds have an opening day.
pub data Agreement { offer: Listed, contact: Contact, cost: Cost, rate: Money, nights: Nights? }

pub Agreement is fields.Fields

export query agreements(user: User, db: State) -> List<Agreement> {
  caller = access.reader(user)
  caller.as_office().all_offers(db).filter_map(((number, offer)) => {
    :accepted(deal) = offer.stage else return none
    Agreement {
      offer: listed(db, caller, number, offer),
      contact: caller.contact(db, number),
      cost: deal.cost,
      rate: nearest_rate(deal.cost, offer.terms.beds, offer.terms.months),
      nights: deal.opens.map(day => Nights(day, offer.terms.months)),
    }
  })
}
