// A household as it's saved.
import time
import ../share/events { Note, StayChange }
import ../share/profile { People, Profile }
import ../share/terms { Name, Phone }

// It has a `last_night` while it's closed.
pub data Household { name: Name, size: People, last_night: time.Date? = none }

// The part that no owner may see, which is saved apart.
pub data Particulars { phone: Phone?, note: Note }

// Owns the private rows that are only for officers. No user's id has a space in it.
pub const the_office = "the office"

pub type Milestone =
  | recorded(Profile)
  | corrected(Profile)
  | moved
  | closed(time.Date)
  | reopened
  | resized(was: People, now: People, first: time.Date)

// A change to a stay, as its household's history saves it. `offer` is the offer's number.
pub data Move { offer: Int, what: StayChange }

// Something that happened to a household, and what that did to its stays.
pub data HouseholdEvent { at: Moment, author_id: Text, what: Milestone, moves: List<Move> = [] }
