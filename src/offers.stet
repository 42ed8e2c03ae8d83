// An owner's offers.
import server/backend { Tx, User }
import server/private_rows { Private }
import ../share/stage { Stage }
import ../share/terms { Details, Terms }
import ./access
import ./history
import ./offer { Offer }
import ./state { State }

pub data Summary { key number: Int, revision: Int, terms: Terms, stage: Stage }

// Gives the newest first.
export query mine(user: User, db: State) -> List<Summary> {
  access.reader(user).own_offers(db).reversed().map(((number, offer)) => Summary {
    number,
    revision: offer.revision,
    terms: offer.terms,
    stage: offer.stage,
  })
}

// Returns the new offer's number.
// allow(mass-assignment): the owner chooses every field of a Contact.
export mutation make(edit db: State, edit tx: Tx, details: Details) -> Int {
  access.writer(tx).check_may_offer()
  number = db.offers.size() + 1
  offer = Offer { owner_id: tx.user_id, terms: details.terms, made_at: tx.now }
  history.record(edit db, tx, number, offer, :made)
  db.offers.insert(number, offer)
  db.contacts.insert(number, Private(tx.user_id, details.contact))
  number
}
