// Changing the size of a household, and of its stays from a given night on.
import calls { Seen }
import time
import server/backend { Staff, Tx }
import ../share/events { SizedChange }
import ../share/nights { Nights, has_begun }
import ../share/profile { People }
import ./household { Household }
import ./household_history { HouseholdVersion }
import ./lodging { Stay }
import ./state { State }
import ./stay_news { Alteration }
import ./stays

// If any stay that would change is short of beds, final, or at the officer's own property, nothing
// is saved.
export mutation resize(
  _: Staff,
  edit db: State,
  edit tx: Tx,
  seen: Seen<HouseholdVersion>,
  size: People,
  first: time.Date,
) {
  (number, was) = (seen.value.number, household_history.as_seen(db, tx, seen))
  if was.last_night is not none {
    fail calls.invalid("{was.name} is closed, and keeps its size unless it's reopened.")
  }

  if not has_begun(first, tx.now) {
    fail calls.invalid("Give tonight or an earlier night.", field: "first")
  }

  affected = db.stays_of(number)
    .filter(row => row.1.nights.last >= first and row.1.people != size)
    .sorted_by(row => row.1.nights.first)
  if size == was.size and affected.is_empty() { return }

  household = Household { ..was, size }
  db.households.put(number, household)
  for ((offer, id), stay) in resize_stays(edit db, edit tx, affected, size, first) {
    stays.check_fits(db, offer, id, stay, stays.offer_to_change(db, tx, offer), household)
  }

  altered = affected.map((((offer, _), stay)) => alteration(offer, stay, size, first))
  stay_news.tell_owners(edit db, edit tx, stay_news.by_offer(was.name, altered))
  moves = altered.map(it => it.as_move())
  household_history.record(edit db, tx, number, :resized(was.size, size, first), moves: moves)
}

// Returns the stays that it gave the new size, with their keys. One that began earlier keeps its
// key and its size for the earlier nights.
fn resize_stays(
  edit db: State,
  edit tx: Tx,
  affected: [((Int, Text), Stay)],
  size: People,
  first: time.Date,
) -> List<((Int, Text), Stay)> {
  var resized = List<((Int, Text), Stay)>()
  for (stay_key, stay) in affected {
    later = later_part(stay, size, first)
    if stay.nights.first < first {
      later_key = (stay_key.0, tx.new_id())
      db.stays.put(stay_key, earlier_part(stay, first))
      db.stays.insert(later_key, later)
      resized.push((later_key, later))
    } else {
      db.stays.put(stay_key, later)
      resized.push((stay_key, later))
    }
  }

  resized
}

fn earlier_part(stay: Stay, first: time.Date) -> Stay {
  last = first.plus_days(-1) else panic("the stay began earlier")
  Stay { ..stay, nights: Nights { ..stay.nights, last } }
}

fn later_part(stay: Stay, size: People, first: time.Date) -> Stay {
  Stay {
    ..stay,
    people: size,
    nights: Nights { ..stay.nights, first: max(stay.nights.first, first) },
  }
}

fn alteration(offer: Int, stay: Stay, size: People, first: time.Date) -> Alteration {
  nights = later_part(stay, size, first).nights
  Alteration {
    offer,
    change: SizedChange { people: size, what: :resized(nights, stay.people, size) },
  }
}
