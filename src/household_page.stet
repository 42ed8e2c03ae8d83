// Everything about one household, for an officer.
import fields
import time
import server/backend { Now, User }
import ../share/nights { Nights }
import ../share/profile { People, Profile }
import ./access { Caller }
import ./household_history { HouseholdEntry }
import ./lodging { Stay }
import ./state { State }

// `number` is the offer's. The reader can't change a stay that's final, or at their own property.
pub data ListedStay {
  key id: Text,
  number: Int,
  property: Text,
  area: Text,
  people: People,
  nights: Nights,
  is_final: Bool,
  is_own: Bool,
}

pub ListedStay is fields.Fields

// It has a `last_night` while it's closed. The earliest stay comes first.
pub data HouseholdPage {
  number: Int,
  profile: Profile,
  last_night: time.Date?,
  stays: List<ListedStay>,
  history: List<HouseholdEntry>,
}

export query get(user: User, db: State, now: Now, number: Int) -> HouseholdPage {
  caller = access.reader(user)
  HouseholdPage {
    number,
    profile: caller.profile(db, number),
    last_night: caller.as_office().household(db, number).last_night,
    stays: caller.as_office()
      .stays_of(db, number)
      .map(row => listed_stay(db, caller, now, row.0, row.1))
      .sorted_by(it => it.nights.first),
    history: household_history.entries(db, caller, number),
  }
}

fn listed_stay(
  db: State,
  caller: Caller,
  now: Moment,
  stay_key: (Int, Text),
  stay: Stay,
) -> ListedStay {
  (number, id) = stay_key
  offer = caller.offer(db, number)
  ListedStay {
    id,
    number,
    property: offer.terms.property,
    area: offer.terms.area,
    people: stay.people,
    nights: stay.nights,
    is_final: offer.is_final(now),
    is_own: caller.party(offer) == :owner,
  }
}
