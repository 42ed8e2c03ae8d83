import time
import ./rule_samples {
  ann, anns_offer, bo, editing_offer, make_offer, put_offer, record, saved, true_event,
}
import ./state { State, Tally }

// Puts this many of Ann's notes on the board, spread over her first offer and a new one.
fn leave_notes(edit db: State, count: Int) {
  make_offer(edit db, anns_offer())
  for position in 0..count { db.unread.put((1 + position % 2, position), Moment.epoch()) }
}

test "one owner has only so many notes on the board" {
  expect editing_offer(ann, db => leave_notes(edit db, 50)) == saved
  expect editing_offer(ann, db => leave_notes(edit db, 51))
    == "one owner has only so many notes on the board"
}

fn tally_of(changes: Int, at: Moment = Moment.epoch()) -> Tally {
  Tally { day: time.date(at), changes }
}

test "each entry by an owner counts toward their day's limit, unless it's an answer" {
  expect editing_offer(ann, tally: tally_of(5), db => {
    record(edit db, true_event(db, ann, :message))
    db.tallies.put("ann", tally_of(5))
  }) == "each entry by an owner counts toward their day's limit, unless it's an answer"

  expect editing_offer(ann, tally: tally_of(300), db => {
    put_offer(edit db, :withdrawn)
    record(edit db, true_event(db, ann, :step(:withdraw)))
    db.tallies.put("ann", tally_of(300))
  }) == saved
}

test "an owner's tally only goes up, and stops at the day's limit" {
  rule = "an owner's tally only goes up, and stops at the day's limit"
  yesterdays = tally_of(300, at: Moment.epoch() - 24h)
  expect editing_offer(ann, what: :message, tally: each(tally_of(299), yesterdays), _ => {})
    == saved
  expect editing_offer(ann, what: :message, tally: tally_of(300), _ => {}) == rule
  expect editing_offer(ann, tally: tally_of(5), db => db.tallies.put("ann", tally_of(1))) == rule
  expect editing_offer(ann, db => db.tallies.remove("ann")) == rule
  expect editing_offer(bo, tally: tally_of(5), db => db.tallies.put("ann", tally_of(6))) == rule
}
