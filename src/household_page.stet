// Everything about one household, for an officer.
import server/backend { User }
import ../share/profile { Profile }
import ./access
import ./household_history { HouseholdEntry }
import ./state { State }

pub data HouseholdPage { number: Int, profile: Profile, history: List<HouseholdEntry> }

export query get(user: User, db: State, number: Int) -> HouseholdPage {
  caller = access.reader(user)
  HouseholdPage {
    number,
    profile: caller.profile(db, number),
    history: household_history.entries(db, caller, number),
  }
}
