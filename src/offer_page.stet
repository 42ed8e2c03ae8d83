// Everything about one offer, for its owner or an officer.
import server/backend { User }
import ../share/stage { Action, Party, Stage }
import ../share/terms { Details }
import ./access
import ./account
import ./history { Entry }
import ./state { State }
import ./steps { Version }

// `party` is the side that the reader is on, and `actions` is what they can do now.
pub data OfferPage {
  version: Version,
  details: Details,
  stage: Stage,
  owner_name: Text,
  made_at: Moment,
  party: Party,
  actions: List<Action>,
  history: List<Entry>,
}

export query get(user: User, db: State, number: Int) -> OfferPage {
  caller = access.reader(user)
  offer = caller.offer(db, number)
  OfferPage {
    version: Version { number, revision: offer.revision },
    details: Details { terms: offer.terms, contact: caller.contact(db, number) },
    stage: offer.stage,
    owner_name: account.name_of(db, offer.owner_id),
    made_at: offer.made_at,
    party: caller.party(offer) else panic("only a party gets the offer"),
    actions: caller.actions(offer),
    history: history.entries(db, caller, number),
  }
}
