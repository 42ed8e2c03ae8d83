// Where a household could sleep from a given night.
import fields
import time
import server/backend { Now, User }
import ../share/nights { Nights, has_left_by }
import ./access
import ./lodging { Lodging, Stay }
import ./state { State }

// `last` is the last night to which a stay could run unbroken. An officer can't use their own.
pub data Room { key number: Int, property: Text, area: Text, last: time.Date, is_own: Bool }

pub Room is fields.Fields

// The longest comes first, and a tie goes to the earlier offer.
export query find(user: User, db: State, now: Now, household: Int, first: time.Date) -> List<Room> {
  caller = access.reader(user)
  office = caller.as_office()
  guest = office.household(db, household)
  if has_left_by(guest.last_night, first) { return [] }

  others = office.stays_of(db, household).map(row => row.1)
  rooms = office.promised(db).filter_map(number => {
    offer = caller.offer(db, number)
    lodging = try Lodging.of(offer)
    if offer.is_final(now) or not lodging.agreed.has(first) { return none }
    last = min(lodging.agreed.last, guest.last_night else lodging.agreed.last)
    longest = Stay { household, people: guest.size, nights: Nights { first, last } }
    Room {
      number,
      property: offer.terms.property,
      area: offer.terms.area,
      last: try lodging.last_unbroken(longest, db.stays_at(number), others),
      is_own: caller.party(offer) == :owner,
    }
  })

  rooms.sorted_by(room => (-Int(room.last.day_number()), room.number))
}
