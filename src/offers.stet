// An owner's offers.
import calls { Edit }
import server/backend { Tx, User }
import server/private_rows { Private }
import ../share/terms { Details }
import ./access
import ./allowance
import ./history
import ./listing { Listed, listed }
import ./offer { Offer }
import ./owner_limits { max_unchecked }
import ./state { State }
import ./steps

// Gives the newest first.
export query mine(user: User, db: State) -> List<Listed> {
  caller = access.reader(user)
  caller.own_offers(db).reversed().map(((number, offer)) => listed(db, caller, number, offer))
}

// Returns the new offer's number.
// allow(mass-assignment): the owner chooses every field of a Contact.
export mutation make(edit db: State, edit tx: Tx, details: Details) -> Int {
  caller = access.writer(tx)
  caller.check_may_offer()
  if caller.own_offers(db).count(row => row.1.stage is :submitted) >= max_unchecked {
    fail calls.invalid(
      "You have {max_unchecked} offers waiting for a check. Wait for the office, or withdraw one."
    )
  }

  number = db.offers.size() + 1
  offer = Offer { owner_id: tx.user_id, terms: details.terms, made_at: tx.now }
  history.record(edit db, edit tx, number, offer, :made)
  db.offers.insert(number, offer)
  db.contacts.insert(number, Private(tx.user_id, details.contact))
  number
}

// A new phone number changes nothing that was checked or agreed, so it can be given at any stage.
// allow(mass-assignment): the owner chooses every field of a Contact.
export mutation revise(edit db: State, edit tx: Tx, number: Int, change: Edit<Details>) -> Details {
  caller = access.writer(tx)
  offer = caller.own_offer(db, number)
  saved = Details { terms: offer.terms, contact: caller.contact(db, number) }
  details = change.over(saved)
  if details == saved {
    // This adds nothing to the record, but the store keeps its long reply for a day.
    allowance.spend(edit db, tx)
    return details
  }

  if details.terms == saved.terms and details.contact.address == saved.contact.address {
    history.record(edit db, edit tx, number, offer, :new_phone)
  } else {
    steps.revise(edit db, edit tx, number, details.terms)
  }

  db.contacts.put(number, Private(tx.user_id, details.contact))
  details
}
