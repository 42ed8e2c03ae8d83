// The record of each offer, and the messages that its owner and the office add to it.
import calls
import server/backend { Staff, Tx }
import server/private_rows { Private }
import ../share/events { Happening, Message, Note }
import ../share/stage { Party, Stage }
import ../share/terms { Paid, Terms }
import ./access { Caller }
import ./account
import ./allowance
import ./notices
import ./offer { Offer }
import ./owner_limits { max_unread_per_offer, max_unread_per_owner, unread_from }
import ./state { Event, State }

// An event as it's shown. Anyone can choose any name, so only `side` says whose it is. `terms`,
// `stage` and `paid` are as the event left them.
pub data Entry {
  at: Moment,
  author: Text,
  side: Party,
  what: Happening,
  note: Text,
  terms: Terms,
  stage: Stage,
  paid: Paid,
}

pub fn record(
  edit db: State,
  edit tx: Tx,
  number: Int,
  offer: Offer,
  what: Happening,
  note: Note = "",
) {
  position = db.history.count_under(number)
  db.history.insert((number, position), new_entry(tx, offer, what, note))
  if tx.user_id != offer.owner_id {
    notices.tell_owner(edit tx, number, offer, what)
    return
  }

  if what is not :step(:agree | :decline | :agree_opening | :decline_opening | :withdraw) {
    allowance.spend(edit db, tx)
  }

  if not note.is_blank() {
    check_room_on_board(db, offer.owner_id, what)
    db.unread.insert((number, position), tx.now)
  }
}

pub fn new_entry(tx: Tx, offer: Offer, what: Happening, note: Note) -> Private<Event> {
  Private(offer.owner_id, Event {
    at: tx.now,
    author_id: tx.user_id,
    what,
    note,
    terms: offer.terms,
    stage: offer.stage,
    paid: offer.paid,
  })
}

fn check_room_on_board(db: State, owner_id: Str, what: Happening) {
  if unread_from(db, owner_id) < max_unread_per_owner { return }
  advice = if what is :message { "Wait for its answer." } else { "Leave out the note to go ahead." }
  fail calls.invalid(
    "The office has {max_unread_per_owner} of your messages still to read. {advice}"
  )
}

// Gives the oldest first.
pub fn entries(db: State, caller: Caller, number: Int) -> List<Entry> {
  owner_id = caller.offer(db, number).owner_id
  caller.events(db, number).map(event => Entry {
    at: event.at,
    author: account.name_of(db, event.author_id),
    side: if event.author_id == owner_id { :owner } else { :office },
    what: event.what,
    note: event.note,
    terms: event.terms,
    stage: event.stage,
    paid: event.paid,
  })
}

// A message doesn't change the offer, so it doesn't stop a decision that's being made. An officer's
// answers the owner's notes among the first `entries_seen` of the history, and no later ones.
export mutation write(
  edit db: State,
  edit tx: Tx,
  number: Int,
  message: Message,
  entries_seen: Int = 0,
) {
  caller = access.writer(tx)
  offer = caller.offer(db, number)
  if caller.party(offer) == :owner and db.unread.count_under(number) >= max_unread_per_offer {
    fail calls.invalid(
      "The office has {max_unread_per_offer} of your messages still to read. Wait for its answer."
    )
  }

  record(edit db, edit tx, number, offer, :message, note: message)
  if caller.party(offer) == :office {
    for key in db.unread.all().under(number).keys() {
      if key.1 < entries_seen { db.unread.remove(key) }
    }
  }
}

export mutation mark_read(_: Staff, edit db: State, number: Int, position: Int) {
  db.unread.remove((number, position))
}
