// Making offers, and reading them.
import server/backend { Tx, User }
import ../share/terms { Terms }
import ./access
import ./offer { Offer }
import ./state { State }

pub data Summary { key number: Int, terms: Terms }

// Gives the newest first.
export query mine(user: User, db: State) -> List<Summary> {
  access.own_offers(db, user)
    .reversed()
    .map(((number, offer)) => Summary { number, terms: offer.terms })
}

// Returns the new offer's number.
export mutation make(user: User, edit db: State, edit tx: Tx, terms: Terms) -> Int {
  access.check_may_offer(user)
  number = db.offers.size() + 1
  db.offers.insert(number, Offer { owner_id: tx.user_id, terms, made_at: tx.now })
  number
}
