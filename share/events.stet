// What an offer's history is made of.
import time
import server/store
import ./nights { Nights }
import ./profile { People }
import ./stage { Action }
import ./terms { Name }

pub type Happening =
  | made
  | step(Action)
  | message
  | new_phone
  | photo_added
  | photo_removed
  | stays(StayNews)

// What became of one stay. An offer's history saves it with the stay's size, as a `SizedChange`,
// and a household's with the offer's number, as a `Move`. The nights of `resized` are just those
// that took the new size.
pub type StayChange =
  | added(Nights)
  | changed(was: Nights, now: Nights)
  | removed(Nights)
  | resized(nights: Nights, was: People, now: People)

// What becomes of a stay that runs past its household's last night.
pub fn going_home(stay: Nights, last_night: time.Date) -> StayChange {
  if stay.first > last_night {
    :removed(stay)
  } else {
    :changed(stay, Nights { ..stay, last: last_night })
  }
}

// `people` is the stay's own size, which may not be its household's.
pub data SizedChange { people: People, what: StayChange }

// What became of one household's stays at the offer. Its owner sees this, so it says nothing else
// of the household, not even its number.
pub data StayNews { name: Name, changes: List<SizedChange> }

pub StayNews is store.Row {
  version = 2

  fn upgrade(take old: StayNewsV1) -> StayNews {
    changes = old.changes.map(what => SizedChange { people: old.people, what })
    StayNews { name: old.name, changes }
  }
}

// As it was saved while all of a household's stays had one size.
data StayNewsV1 { name: Name, people: People, changes: List<StayChange> }
pub StayNewsV1 is store.Row

pub type Note = Text where it.char_count() <= 2_000, "Keep it to 2,000 characters."

pub type Message = Text
  where not it.is_blank() and it.char_count() <= 2_000,
    "Write something, in up to 2,000 characters."
