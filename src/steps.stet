// The ways in which a saved offer changes.
import calls { Seen }
import server/backend { Tx }
import ../share/events { Note }
import ../share/terms { Terms }
import ./access
import ./history
import ./offer { Offer, Step }
import ./opening_day
import ./same_address
import ./spending
import ./state { State }

// Which offer a person was looking at when they decided.
pub data Version { number: Int, revision: Int }

// Takes a step unless the offer has changed since the person saw it. `named` is the other offers at
// its address that an officer was told of.
pub fn decide(
  edit db: State,
  edit tx: Tx,
  seen: Seen<Version>,
  step: Step,
  note: Note = "",
  named: [Int] = [],
) {
  spec was = old db.offers.row(seen.value.number)
  claim if succeeds { was?.revision == seen.value.revision }

  // It's that step which is saved, and on that offer alone.
  claim if succeeds {
    was is some(earlier) and db.offers.row(seen.value.number) == earlier.after(step, old tx.now)
  }

  claim db.offers.differs_only_at(old db.offers, seen.value.number)

  number = seen.value.number
  offer = access.writer(tx).offer_to_act_on(db, number, step.action())
  seen.check_unchanged(
    Version { number, revision: offer.revision },
    message: "This offer has changed since you saw it. Look at it again before you decide.",
  )
  apply(edit db, edit tx, number, step, note)
  if step is :accept | :counter(_) {
    same_address.check_named(db, access.writer(tx), number, named)
  }

  if step is :set_opening(opens) | :request_opening(opens) {
    opening_day.check_keeps_stays(db, access.writer(tx), number, opens, offer.terms.months)
  }
}

// An edit isn't a decision, so it's the one step that needs no Version. Its form sends what it saw.
pub fn revise(edit db: State, edit tx: Tx, number: Int, terms: Terms) {
  apply(edit db, edit tx, number, :revise(terms), "")
}

// Stops any decision that's being made, when something that it may rest on has gone.
pub fn raise_revision(edit db: State, number: Int, offer: Offer) {
  db.offers.put(number, Offer { ..offer, revision: offer.revision + 1 })
}

// The store runs one change at a time, so the money that this finds is still there when it saves.
fn apply(edit db: State, edit tx: Tx, number: Int, step: Step, note: Note) {
  was = access.writer(tx).offer_to_act_on(db, number, step.action())
  next = was.after(step, tx.now)
  db.fund = spending.after_move(db.fund, was, next)
  history.record(edit db, edit tx, number, next, :step(step.action()), note: note)
  db.offers.put(number, next)
}
