// What an officer does to an offer.
import calls { Seen }
import time
import server/backend { Staff, Tx }
import ../share/events { Note }
import ../share/terms { Cost, Months, Paid }
import ./access
import ./state { State }
import ./steps { Version, decide }

export mutation check_estimate(
  _: Staff,
  edit db: State,
  edit tx: Tx,
  seen: Seen<Version>,
  cost: Cost,
  note: Note = "",
) {
  decide(edit db, edit tx, seen, :check_estimate(cost), note: note)
}

// Here and in a counter, `named` is the other offers at this address that the officer was told of.
export mutation accept(
  _: Staff,
  edit db: State,
  edit tx: Tx,
  seen: Seen<Version>,
  named: List<Int> = [],
) {
  decide(edit db, edit tx, seen, :accept, named: named)
}

// `months` is the whole length that's asked for, and not just what's added.
export mutation counter(
  _: Staff,
  edit db: State,
  edit tx: Tx,
  seen: Seen<Version>,
  months: Months,
  note: Note = "",
  named: List<Int> = [],
) {
  decide(edit db, edit tx, seen, :counter(months), note: note, named: named)
}

export mutation take_back(
  _: Staff,
  edit db: State,
  edit tx: Tx,
  seen: Seen<Version>,
  note: Note = "",
) {
  decide(edit db, edit tx, seen, :take_back, note: note)
}

export mutation turn_down(_: Staff, edit db: State, edit tx: Tx, seen: Seen<Version>, note: Note) {
  check_has_reason(note)
  decide(edit db, edit tx, seen, :turn_down, note: note)
}

// None clears the day. Once the old day is over, this only asks the owner.
export mutation set_opening(
  _: Staff,
  edit db: State,
  edit tx: Tx,
  seen: Seen<Version>,
  day: time.Date?,
) {
  offer = access.writer(tx).offer(db, seen.value.number)
  has_begun = offer.stage is :accepted(deal) and deal.has_begun(tx.now)
  decide(edit db, edit tx, seen, if has_begun { :request_opening(day) } else { :set_opening(day) })
}

export mutation take_back_opening(
  _: Staff,
  edit db: State,
  edit tx: Tx,
  seen: Seen<Version>,
  note: Note = "",
) {
  decide(edit db, edit tx, seen, :take_back_opening, note: note)
}

// `paid` is what has already been paid out for the repair.
export mutation cancel(
  _: Staff,
  edit db: State,
  edit tx: Tx,
  seen: Seen<Version>,
  paid: Paid,
  note: Note,
) {
  check_has_reason(note)
  decide(edit db, edit tx, seen, :cancel(paid), note: note)
}

fn check_has_reason(note: Str) {
  if note.is_blank() {
    fail calls.invalid("Give the owner a reason.", field: "note")
  }
}
