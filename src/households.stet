// What an officer does to a household.
import calls { Edit }
import server/backend { Staff, Tx }
import server/private_rows { Private }
import ../share/profile { Profile }
import ./access
import ./household { Household, Particulars, the_office }
import ./household_history
import ./state { State }

// Returns the new household's number.
export mutation record(_: Staff, edit db: State, edit tx: Tx, profile: Profile) -> Int {
  _ = access.writer(tx).as_office()
  number = db.households.size() + 1
  db.households.insert(number, Household { name: profile.name, size: profile.size })
  save_particulars(edit db, number, profile)
  household_history.record(edit db, tx, number, :recorded(profile))
  number
}

export mutation correct(
  _: Staff,
  edit db: State,
  edit tx: Tx,
  number: Int,
  change: Edit<Profile>,
) -> Profile {
  caller = access.writer(tx)
  was = caller.as_office().household(db, number)
  saved = caller.profile(db, number)
  profile = change.over(saved)
  if profile == saved { return profile }
  if profile.size != was.size and not db.stays_of(number).is_empty() {
    fail calls.invalid(
      "{was.name} has stays, so its size can't change here. Use \"Change the size\" instead."
    )
  }

  db.households.put(number, Household { ..was, name: profile.name, size: profile.size })
  save_particulars(edit db, number, profile)
  household_history.record(edit db, tx, number, :corrected(profile))
  profile
}

fn save_particulars(edit db: State, number: Int, profile: Profile) {
  particulars = Particulars { phone: profile.phone, note: profile.note }
  db.particulars.put(number, Private(the_office, particulars))
}
