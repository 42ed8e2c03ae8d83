// Whether an agreement's opening day can change without leaving a household with no bed.
import calls
import time
import ../share/nights { Nights }
import ../share/terms { Months }
import ./access { Caller }
import ./bed_rules
import ./state { State }

// This is for when the office sets the day or asks to. Stays then have to fit the nights that it
// asked for, so an owner's yes needs no check.
pub fn check_keeps_stays(
  db: State,
  caller: Caller,
  number: Int,
  opens: time.Date?,
  months: Months,
) {
  claim if succeeds {
    every stay in db.stays_at(number) { bed_rules.is_in_months(stay, opens, months) }
  }

  nights = opens.map(day => Nights(day, months))
  stranded = db.stays_at(number).filter(stay => nights?.covers(stay.nights) != true)
  if stranded.is_empty() { return }

  office = caller.as_office()
  households = Set.of(stranded.map(stay => stay.household).sorted()).keys()
  names = households.map(household => office.household(db, household).name).join(", ")
  fail calls.invalid(
    "That would leave stays outside the agreed nights. First change or remove those of {names}.",
    field: "day",
  )
}
