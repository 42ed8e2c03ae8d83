// Everything about one offer, for its owner or an officer.
import server/backend { Now, User }
import ../share/stage { Action, Party }
import ../share/terms { Details }
import ./access { Lodger, Standing, is_lodger_at }
import ./history { Entry }
import ./listing { Listed, listed }
import ./roles { Role }
import ./state { State }

// `party` is the side that the reader is on, and `actions` is what they can do now.
pub data OfferPage {
  listed: Listed,
  details: Details,
  party: Party,
  actions: List<Action>,
  has_lapsed_request: Bool,
  stays: List<Lodger>,
  history: List<Entry>,
  photo_ids: List<Text>,
  other_offers: List<Listed>,
}

export query get(user: User, db: State, now: Now, number: Int) -> OfferPage {
  claim if succeeds and user.role < Role.officer.rank() {
    db.offers.row(number)?.owner_id == user.id
      and every lodger in result.stays { is_lodger_at(db, number, lodger) }
  }

  caller = access.reader(user)
  offer = caller.offer(db, number)
  OfferPage {
    listed: listed(db, caller, number, offer),
    details: Details { terms: offer.terms, contact: caller.contact(db, number) },
    party: caller.party(offer) else panic("only a party gets the offer"),
    actions: caller.actions(offer, now),
    has_lapsed_request: offer.stage is :accepted(deal)
      and deal.request is not none
      and deal.has_ended(offer.terms.months, now),
    stays: caller.lodgers(db, number),
    history: history.entries(db, caller, number),
    photo_ids: caller.photo_ids(db, number),
    other_offers: caller.same_owners_offers(db, number)
      .map(row => listed(db, caller, row.0, row.1)),
  }
}

// This is a query of its own because it's the only part of the page that depends on other offers.
export query standing(user: User, db: State, number: Int) -> Standing? {
  access.reader(user).standing(db, number)
}
