// Closing a household that has gone home, and reopening it.
import calls { Seen }
import time
import server/backend { Staff, Tx }
import ../share/events { SizedChange, going_home }
import ./history
import ./household { Household, Move }
import ./household_history { HouseholdVersion }
import ./lodging { Stay }
import ./state { State }
import ./stay_news { Alteration }
import ./stay_rules

// If any stay after that night is final, or at the officer's own property, nothing is saved.
export mutation close(
  _: Staff,
  edit db: State,
  edit tx: Tx,
  seen: Seen<HouseholdVersion>,
  last_night: time.Date,
) {
  (number, household) = (seen.value.number, household_history.as_seen(db, tx, seen))
  if household.last_night is not none { fail calls.invalid("{household.name} is closed already.") }
  spec before = db
  altered = free_nights(edit db, number, last_night)
  all_news = stay_news.by_offer(household.name, altered)
  stay_news.tell_owners(edit db, edit tx, all_news)
  moves = altered.map(it => it.as_move())

  // Each stay that has changed is in its offer's new entry, and among the household's moves.
  prove every stay_key: (Int, Text) {
    (was, now) = (before.stays.row(stay_key), db.stays.row(stay_key))
    end = before.history.count_in(:under(stay_key.0))
    was == now
      or ((now else was) is some(stay)
        and stay.household == number
        and stay_rules.as_recorded(was, now) is some(what)
        and moves.has(Move { offer: stay_key.0, what })
        and all_news.get(stay_key.0) is some(news)
        and news.changes.has(SizedChange { people: stay.people, what })
        and news.name == household.name
        and end <= 1 << 50
        and before.history.row((stay_key.0, end)) is none
        and db.offers.row(stay_key.0) is some(offer)
        and db.history.row((stay_key.0, end)) == history.new_entry(tx, offer, :stays(news), ""))
  }

  db.households.put(number, Household { ..household, last_night })
  household_history.record(edit db, tx, number, :closed(last_night), moves: moves)
}

// Returns what became of each stay that ran past that night, earliest first.
fn free_nights(edit db: State, household: Int, last_night: time.Date) -> List<Alteration> {
  claim identical(db, State { ..old db, stays: db.stays })
  claim every stay_key: (Int, Text) {
    if old db.stays.row(stay_key) is some(stay)
        and stay.household == household
        and stay.nights.last > last_night {
      db.stays.row(stay_key) == cut(stay, last_night)
        and result.has(alteration(stay_key.0, stay, last_night))
    } else {
      db.stays.row(stay_key) == old db.stays.row(stay_key)
    }
  }

  late = db.stays_of(household)
    .filter(row => row.1.nights.last > last_night)
    .sorted_by(row => row.1.nights.first)
  spec before = db
  for done, (stay_key, stay) in late {
    invariant every other: (Int, Text) {
      if before.stays.row(other) is some(was) and late[..done].has((other, was)) {
        db.stays.row(other) == cut(was, last_night)
      } else {
        db.stays.row(other) == before.stays.row(other)
      }
    }

    if cut(stay, last_night) is some(shorter) {
      db.stays.put(stay_key, shorter)
    } else {
      db.stays.remove(stay_key)
    }
  }

  late.map((((offer, _), stay)) => alteration(offer, stay, last_night))
}

fn alteration(offer: Int, stay: Stay, last_night: time.Date) -> Alteration {
  change = SizedChange { people: stay.people, what: going_home(stay.nights, last_night) }
  Alteration { offer, change }
}

fn cut(stay: Stay, last_night: time.Date) -> Stay? {
  :changed(_, nights) = going_home(stay.nights, last_night) else return none
  Stay { ..stay, nights }
}

export mutation reopen(_: Staff, edit db: State, edit tx: Tx, seen: Seen<HouseholdVersion>) {
  (number, household) = (seen.value.number, household_history.as_seen(db, tx, seen))
  if household.last_night is none { fail calls.invalid("{household.name} is open already.") }
  db.households.put(number, Household { ..household, last_night: none })
  household_history.record(edit db, tx, number, :reopened)
}
