// The households, a page at a time.
import calls
import fields
import text_search
import time
import extra/data_table { Query, ServerPage }
import server/backend { User }
import ../share/nights { has_left_by }
import ../share/profile { People }
import ./access { Office }
import ./household { Household }
import ./state { State }

const nights_ahead = 30

// `needs_beds` is the first of the nights ahead on which it has none, up to any last night.
pub data ListedHousehold {
  key number: Int,
  name: Text,
  size: People,
  is_closed: Bool,
  needs_beds: time.Date?,
}

pub ListedHousehold is fields.Fields

pub type Who = needing_beds | everyone

export query count(user: User, db: State) -> Int {
  _ = access.reader(user).as_office()
  db.households.size()
}

// Gives those whose names have all the words that are searched for. Those who need beds come
// soonest first, and everyone comes by name. The sorts keep ties in the order that they were
// recorded. The server doesn't know the office's time zone, so it's told what night it is.
export query find(
  user: User,
  db: State,
  who: Who,
  tonight: time.Date,
  query: Query,
) -> ServerPage<ListedHousehold> {
  office = access.reader(user).as_office()
  last = tonight.plus_days(nights_ahead - 1) else fail calls.invalid("Check this device's date.")
  (ahead, words) = (tonight.through(last), query.search_words())
  found = office.all_households(db)
    .filter(((_, household)) => words.all(word => text_search.contains(household.name, word)))
    .map(((number, household)) => listed(db, office, ahead, number, household))
  query.page_of(match who {
    :needing_beds => found
      .filter(it => it.needs_beds is not none)
      .sorted_by(it => it.needs_beds else panic("the rest are left out"))
    :everyone => found.sorted_by(it => text_search.fold(it.name))
  })
}

fn listed(
  db: State,
  office: Office,
  ahead: [time.Date],
  number: Int,
  household: Household,
) -> ListedHousehold {
  claim (result.needs_beds is not none)
    == any night in ahead { lacks_bed(db, number, household, night) }
  claim if result.needs_beds is some(night) { lacks_bed(db, number, household, night) }

  stays = office.stays_of(db, number)
  ListedHousehold {
    number,
    name: household.name,
    size: household.size,
    is_closed: household.last_night is not none,
    needs_beds: ahead.first_where(night => {
      not has_left_by(household.last_night, night) and not stays.any(row => row.1.nights.has(night))
    }),
  }
}

// Whether the household hasn't gone home by that night, and no saved stay gives it a bed.
spec fn lacks_bed(db: State, number: Int, household: Household, night: time.Date) -> Bool {
  (if household.last_night is some(last) { night <= last }) and every stay_key: (Int, Text) {
    if db.stays.row(stay_key) is some(stay) and stay.household == number {
      night < stay.nights.first or stay.nights.last < night
    }
  }
}
