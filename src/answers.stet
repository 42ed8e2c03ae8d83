// What an owner decides about their offer.
import calls { Seen }
import server/backend { Tx }
import ../share/events { Note }
import ./state { State }
import ./steps { Version, decide }

export mutation agree(edit db: State, edit tx: Tx, seen: Seen<Version>) {
  decide(edit db, edit tx, seen, :agree)
}

export mutation decline(edit db: State, edit tx: Tx, seen: Seen<Version>, note: Note = "") {
  decide(edit db, edit tx, seen, :decline, note: note)
}

export mutation agree_opening(edit db: State, edit tx: Tx, seen: Seen<Version>) {
  decide(edit db, edit tx, seen, :agree_opening)
}

export mutation decline_opening(edit db: State, edit tx: Tx, seen: Seen<Version>, note: Note = "") {
  decide(edit db, edit tx, seen, :decline_opening, note: note)
}

export mutation withdraw(edit db: State, edit tx: Tx, seen: Seen<Version>, note: Note = "") {
  decide(edit db, edit tx, seen, :withdraw, note: note)
}
