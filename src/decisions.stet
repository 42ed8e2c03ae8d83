// What an officer does to an offer.
import calls { Seen }
import server/backend { Staff, Tx }
import ../share/events { Note }
import ../share/terms { Cost, Months }
import ./state { State }
import ./steps { Version, decide }

export mutation check_estimate(
  _: Staff,
  edit db: State,
  edit tx: Tx,
  seen: Seen<Version>,
  cost: Cost,
  note: Note = "",
) {
  decide(edit db, edit tx, seen, :check_estimate(cost), note: note)
}

export mutation accept(_: Staff, edit db: State, edit tx: Tx, seen: Seen<Version>) {
  decide(edit db, edit tx, seen, :accept)
}

// `months` is the whole length that's asked for, and not just what's added.
export mutation counter(
  _: Staff,
  edit db: State,
  edit tx: Tx,
  seen: Seen<Version>,
  months: Months,
  note: Note = "",
) {
  decide(edit db, edit tx, seen, :counter(months), note: note)
}
