// How much one owner may add. Anyone can join, so one person mustn't be able to crowd out the rest.
import time
import ./state { State, Tally }

// So that nobody can bury the officers in estimates.
pub const max_unchecked = 20

// The record is kept for good, so this limits how fast one person can add to it. It leaves room to
// make twenty offers in a day, each with all its photos.
pub const max_daily_changes = 300

// What the owner's tally would be after one more change.
pub fn next_tally(db: State, owner_id: Str, now: Moment) -> Tally {
  claim result.day == time.date(now)
  claim if db.tallies.row(owner_id) is some(last) and last.day == time.date(now) {
    result.changes == last.changes + 1
  } else {
    result.changes == 1
  }

  day = time.date(now)
  earlier = if db.tallies.get(owner_id) is some(last) and last.day == day {
    last.changes
  } else {
    0
  }

  Tally { day, changes: earlier + 1 }
}

// An owner's further messages about an offer wait until the office has read these.
pub const max_unread_per_offer = 10

// The board sends every unread note, so this limits what one person can add to it.
pub const max_unread_per_owner = 50

// Counts the notes on all of the owner's offers, including those that are closed.
pub fn unread_from(db: State, owner_id: Str) -> Int {
  db.offers
    .all_with_key(it => it.owner, owner_id)
    .keys()
    .sum(number => db.unread.count_under(number))
}
