// The lodging that the office has secured.
import fields
import time
import server/backend { User }
import ../share/nights { Nights }
import ../share/ranking { nearest_rate }
import ../share/terms { Contact, Cost, Money }
import ./access
import ./listing { Listed, listed }
import ./state { State }

// `nights` is none until the beds have an opening day.
pub data Agreement { offer: Listed, contact: Contact, cost: Cost, rate: Money, nights: Nights? }

pub Agreement is fields.Fields

export query agreements(user: User, db: State) -> List<Agreement> {
  caller = access.reader(user)
  caller.as_office().all_offers(db).filter_map(((number, offer)) => {
    :accepted(deal) = offer.stage else return none
    Agreement {
      offer: listed(db, caller, number, offer),
      contact: caller.contact(db, number),
      cost: deal.cost,
      rate: nearest_rate(deal.cost, offer.terms.beds, offer.terms.months),
      nights: deal.opens.map(day => Nights(day, offer.terms.months)),
    }
  })
}

// How many people each agreement holds that night, by its offer's number. Empty ones are left out.
export query taken(user: User, db: State, night: time.Date) -> Map<Int, Int> {
  var people = Map<Int, Int>()
  for ((number, _), stay) in access.reader(user).as_office().all_stays(db) {
    if stay.nights.has(night) { people.get_or_insert(number, 0) += stay.people }
  }

  people
}

// A line of the spreadsheet. `phone` is the household's.
pub data StayLine {
  household: Text,
  people: Int,
  phone: Text?,
  property: Text,
  address: Text,
  nights: Nights,
}

// Gives the earliest first.
export query stays(user: User, db: State) -> List<StayLine> {
  caller = access.reader(user)
  lines = caller.as_office().all_stays(db).map((((number, _), stay)) => {
    profile = caller.profile(db, stay.household)
    StayLine {
      household: profile.name,
      people: stay.people,
      phone: profile.phone,
      property: caller.offer(db, number).terms.property,
      address: caller.contact(db, number).address,
      nights: stay.nights,
    }
  })

  lines.sorted_by(line => line.nights.first)
}
