// Everything about one household, for an officer.
import time
import server/backend { User }
import ../share/nights { Nights }
import ../share/profile { Profile }
import ./access { Caller }
import ./household_history { HouseholdEntry }
import ./lodging { Stay }
import ./state { State }

// `number` is the offer's.
pub data ListedStay { key id: Text, number: Int, property: Text, area: Text, nights: Nights }

// It has a `last_night` while it's closed. The earliest stay comes first.
pub data HouseholdPage {
  number: Int,
  profile: Profile,
  last_night: time.Date?,
  stays: List<ListedStay>,
  history: List<HouseholdEntry>,
}

export query get(user: User, db: State, number: Int) -> HouseholdPage {
  caller = access.reader(user)
  HouseholdPage {
    number,
    profile: caller.profile(db, number),
    last_night: caller.as_office().household(db, number).last_night,
    stays: caller.as_office()
      .stays_of(db, number)
      .map(row => listed_stay(db, caller, row.0, row.1))
      .sorted_by(it => it.nights.first),
    history: household_history.entries(db, caller, number),
  }
}

fn listed_stay(db: State, caller: Caller, stay_key: (Int, Text), stay: Stay) -> ListedStay {
  (number, id) = stay_key
  offer = caller.offer(db, number)
  ListedStay {
    id,
    number,
    property: offer.terms.property,
    area: offer.terms.area,
    nights: stay.nights,
  }
}
