// Closing a household that has gone home, and reopening it.
import calls { Seen }
import time
import server/backend { Staff, Tx }
import ../share/events { StayNews, going_home }
import ./history
import ./household { Household, Move }
import ./household_history { HouseholdVersion }
import ./lodging { Stay }
import ./state { State }
import ./stay_rules
import ./stays

// If any stay after that night is final, or at the officer's own property, nothing is saved.
export mutation close(
  _: Staff,
  edit db: State,
  edit tx: Tx,
  seen: Seen<HouseholdVersion>,
  last_night: time.Date,
) {
  (number, household) = (seen.value.number, household_history.as_seen(db, tx, seen))
  if household.last_night is not none { fail calls.invalid("{household.name} is closed already.") }
  spec before = db
  moves = free_nights(edit db, number, last_night)
  all_news = news_by_offer(household, moves)
  tell_owners(edit db, edit tx, all_news)

  // Each stay that has changed is in its offer's new entry.
  prove every stay_key: (Int, Text) {
    (was, now) = (before.stays.row(stay_key), db.stays.row(stay_key))
    end = before.history.count_in(:under(stay_key.0))
    was == now
      or ((now else was)?.household == number
        and stay_rules.as_recorded(was, now) is some(what)
        and all_news.get(stay_key.0) is some(news)
        and news.changes.has(what)
        and news.name == household.name
        and news.people == household.size
        and end <= 1 << 50
        and before.history.row((stay_key.0, end)) is none
        and db.offers.row(stay_key.0) is some(offer)
        and db.history.row((stay_key.0, end)) == history.new_entry(tx, offer, :stays(news), ""))
  }

  db.households.put(number, Household { ..household, last_night })
  household_history.record(edit db, tx, number, :closed(last_night), moves: moves)
}

// Returns what became of each stay that ran past that night, earliest first.
fn free_nights(edit db: State, household: Int, last_night: time.Date) -> List<Move> {
  claim identical(db, State { ..old db, stays: db.stays })
  claim every stay_key: (Int, Text) {
    if old db.stays.row(stay_key) is some(stay)
        and stay.household == household
        and stay.nights.last > last_night {
      db.stays.row(stay_key) == cut(stay, last_night)
        and result.has(Move { offer: stay_key.0, what: going_home(stay.nights, last_night) })
    } else {
      db.stays.row(stay_key) == old db.stays.row(stay_key)
    }
  }

  late = db.stays_of(household)
    .filter(row => row.1.nights.last > last_night)
    .sorted_by(row => row.1.nights.first)
  spec before = db
  for done, (stay_key, stay) in late {
    invariant every other: (Int, Text) {
      if before.stays.row(other) is some(was) and late[..done].has((other, was)) {
        db.stays.row(other) == cut(was, last_night)
      } else {
        db.stays.row(other) == before.stays.row(other)
      }
    }

    if cut(stay, last_night) is some(shorter) {
      db.stays.put(stay_key, shorter)
    } else {
      db.stays.remove(stay_key)
    }
  }

  late.map((((offer, _), stay)) => Move { offer, what: going_home(stay.nights, last_night) })
}

fn cut(stay: Stay, last_night: time.Date) -> Stay? {
  :changed(_, nights) = going_home(stay.nights, last_night) else return none
  Stay { ..stay, nights }
}

// Each offer gets one entry, and its owner one mail, however many of its stays have changed.
fn news_by_offer(household: Household, moves: [Move]) -> Map<Int, StayNews> {
  claim every move in moves {
    result.get(move.offer) is some(news)
      and news.name == household.name
      and news.people == household.size
      and news.changes.has(move.what)
  }

  Map.of(
    moves,
    move => (
      move.offer,
      StayNews {
        name: household.name,
        people: household.size,
        changes: moves.filter(other => other.offer == move.offer).map(other => other.what),
      },
    ),
  )
}

fn tell_owners(edit db: State, edit tx: Tx, all_news: Map<Int, StayNews>) {
  claim identical(db, State { ..old db, history: db.history })
  claim if succeeds {
    has_told(old db, db, old tx, all_news, SpecMap<Int, StayNews>())
  }

  spec before = db
  spec first_tx = tx
  for number, news in all_news {
    invariant tx.now == first_tx.now and tx.user_id == first_tx.user_id and tx.role == first_tx.role
    invariant identical(db, State { ..before, history: db.history })
    invariant has_told(before, db, first_tx, all_news, _rest)
    invariant every waiting, _ in _rest {
      db.history.count_in(:under(waiting)) == before.history.count_in(:under(waiting))
    }

    offer = stays.offer_to_change(db, tx, number)
    history.record(edit db, edit tx, number, offer, :stays(news))
  }
}

// Whether each offer with news has just that added to its history, unless it's still `waiting`.
spec fn has_told(
  before: State,
  after: State,
  tx: Tx,
  all_news: Map<Int, StayNews>,
  waiting: SpecMap<Int, StayNews>,
) -> Bool {
  (every number, news in all_news {
    end = before.history.count_in(:under(number))
    waiting.has(number)
      or (end <= 1 << 50
        and before.offers.row(number) is some(offer)
        and stays.may_change_stays(offer, tx)
        and before.history.row((number, end)) is none
        and after.history.row((number, end)) == history.new_entry(tx, offer, :stays(news), ""))
  })
    and every number: Int, position: Int {
      after.history.row((number, position)) == before.history.row((number, position))
        or (all_news.has(number)
          and not waiting.has(number)
          and position == before.history.count_in(:under(number)))
    }
}

export mutation reopen(_: Staff, edit db: State, edit tx: Tx, seen: Seen<HouseholdVersion>) {
  (number, household) = (seen.value.number, household_history.as_seen(db, tx, seen))
  if household.last_night is none { fail calls.invalid("{household.name} is open already.") }
  db.households.put(number, Household { ..household, last_night: none })
  household_history.record(edit db, tx, number, :reopened)
}
