import ../share/events { SizedChange, StayNews }
import ../share/nights { Nights }
import ../share/stage { DayRequest, Deal }
import ./household { Move }
import ./rule_samples {
  Change, april_resized, bo, deal, editing_stays, promoted_ann, resizing_with, saved, stay,
}
import ./samples { day }

test "only an officer who isn't its owner changes an offer's stays, and not once it's final" {
  rule = "only an officer who isn't its owner changes an offer's stays, and not once it's final"
  expect editing_stays(on: "08-31", it => it.set(1, "a", none)) == saved
  expect editing_stays(on: "09-01", it => it.set(1, "a", none)) == rule
  expect editing_stays(person: promoted_ann, it => it.db.stays.remove((1, "a"))) == rule
  expect editing_stays(person: bo, it => it.db.stays.remove((1, "a"))) == rule
}

test "a stay is for one household, and has its present size if it's added, resized or given nights" {
  rule =
    "a stay is for one household, and has its present size if it's added, resized or given nights"
  expect editing_stays(it => it.set(1, "b", stay(2, 2, "03-01", "03-02"))) == rule
  expect editing_stays(it => it.set(1, "a", stay(1, 4, "04-01", "04-30"))) == rule
  expect editing_stays(it => it.set(1, "a", stay(2, each(3, 5), "04-01", "04-30"))) == rule
  expect editing_stays(it => it.set(1, "o", stay(1, 2, "07-02", "07-09"))) == saved
  expect editing_stays(it => it.set(1, "o", stay(1, 2, "07-02", "07-11"))) == rule
}

test "a stay's size, or a placed household's, changes only by a recorded change of size" {
  rule = "a stay's size, or a placed household's, changes only by a recorded change of size"
  expect editing_stays(it => it.set(1, "o", stay(1, 5, "07-01", "07-10"))) == rule
  expect editing_stays(it => it.set_household(1, Household { name: "Joseph", size: 4 })) == rule
  expect editing_stays(it => it.set_household(2, Household { name: "Baptiste", size: 4 })) == saved
  expect resizing_with(_ => {}) == saved
}

test "a change of size is recorded with both sizes, and holds for every stay from its first night" {
  rule =
    "a change of size is recorded with both sizes, and holds for every stay from its first night"
  expect resizing_with(it => it.note_resizing(april_resized, was: 4)) == rule
  expect editing_stays(it => it.note(2, what: :resized(3, 2, day("04-10")))) == rule
  expect resizing_with(it => {
    it.db.stays.put((1, "a"), stay(1, 5, "04-01", "04-10"))
    it.db.stays.put((1, "b"), stay(1, 2, "04-11", "04-30"))
  }) == rule
}

test "a change of size never changes where a household sleeps, or on which nights" {
  rule = "a change of size never changes where a household sleeps, or on which nights"
  (id, wrong) = each(
    ("a", stay(1, 5, "04-01", "04-08")),
    ("b", stay(1, 2, "04-11", "04-30")),
    ("b", stay(1, 2, "04-10", "05-01")),
    ("c", stay(1, 2, "05-10", "05-11")),
  )
  expect resizing_with(it => it.db.stays.put((1, id), wrong)) == rule
  expect resizing_with(it => it.db.stays.remove((1, "b"))) == rule
  expect resizing_with(it => it.set(2, "c", stay(3, 4, "05-01", "05-02"))) == rule
  expect resizing_with(it => {
    it.db.stays.remove((1, "b"))
    it.db.stays.put((2, "b"), stay(1, 2, "04-10", "04-30"))
  }) == rule
}

test "a change of size never changes how many people are counted on an earlier night" {
  rule = "a change of size never changes how many people are counted on an earlier night"
  expect resizing_with(it => it.db.stays.put((1, "a"), stay(1, 2, "04-01", "04-09"))) == rule
  expect resizing_with(it => {
    it.db.stays.put((1, "a"), stay(1, 5, "04-01", "04-08"))
    it.db.stays.put((1, "b"), stay(1, 2, "04-09", "04-30"))
  }) == rule
}

test "a closed household has no stay after its last night" {
  rule = "a closed household has no stay after its last night"
  expect editing_stays(it => it.set(1, "d", stay(4, 1, "05-01", "06-20"))) == saved
  expect editing_stays(it => it.set(1, "d", stay(4, 1, "06-01", "06-21"))) == rule
  expect editing_stays(it => it.set(1, "e", stay(4, 1, "06-11", "06-20"))) == saved
  expect editing_stays(it => it.set(1, "e", stay(4, 1, "06-11", "06-21"))) == rule
  closed = Household { name: "Joseph", size: 5, last_night: day("07-10") }
  expect editing_stays(it => it.set_household(1, closed)) == saved
  expect editing_stays(it => it.set_household(1, Household { ..closed, last_night: day("07-09") }))
    == rule
}

// The verdict on removing Joseph's stay, with a slip in how that's recorded.
fn removal_with(slip: fn(edit Change)) -> Text {
  editing_stays(it => {
    it.set(1, "a", none)
    slip(edit it)
  })
}

test "every change to a stay is in its offer's record" {
  rule = "every change to a stay is in its offer's record"
  expect removal_with(it => it.db.history.remove((1, 0))) == rule
  april = stay(1, 5, "04-01", "04-30").nights
  news = StayNews { name: "Joseph", changes: [SizedChange { people: 5, what: :removed(april) }] }
  expect removal_with(it => it.tell_owner(1, :stays(news))) == saved
  wrong = each(
    StayNews { ..news, changes: [SizedChange { people: 5, what: :added(april) }] },
    StayNews { ..news, name: "Charles" },
    StayNews { ..news, changes: [SizedChange { people: 4, what: :removed(april) }] },
  )
  expect removal_with(it => it.tell_owner(1, :stays(wrong))) == rule
}

test "every change to a stay is in its household's record" {
  rule = "every change to a stay is in its household's record"
  expect removal_with(it => it.db.household_history.remove((1, 0))) == rule
  elsewhere = Move { offer: 2, what: :removed(stay(1, 5, "04-01", "04-30").nights) }
  expect removal_with(it => it.note(1, moves: [elsewhere])) == rule
}

test "both records have a resized stay's true sizes and nights" {
  nights = stay(1, 2, "04-10", "04-30").nights
  wrong = each<StayChange>(
    :resized(nights, 4, 2),
    :resized(nights, 5, 3),
    :resized(Nights { ..nights, first: day("04-01") }, 5, 2),
  )
  expect resizing_with(it => it.tell_of_resizing(wrong))
    == "every change to a stay is in its offer's record"
  expect resizing_with(it => it.note_resizing(wrong))
    == "every change to a stay is in its household's record"
}

test "no stay is outside the agreed nights, or those that its owner is asked for" {
  rule = "no stay is outside the agreed nights, or those that its owner is asked for"
  expect editing_stays(it => it.set(1, "b", stay(2, 3, "03-01", "08-31"))) == saved
  expect editing_stays(it => it.set(1, "b", stay(2, 3, "02-28", "03-01"))) == rule
  expect editing_stays(it => it.set(1, "a", stay(1, 5, "04-01", "09-01"))) == rule
  expect editing_stays(it => it.set(2, "b", stay(2, 3, "04-01", "08-31"))) == saved
  expect editing_stays(it => it.set(2, "b", stay(2, 3, "03-31", "08-31"))) == rule

  expect editing_stays(it => it.step(:set_opening, Deal { ..deal(), opens: day("04-01") })) == saved
  opens = each(some(day("04-02")), some(day("2026-12-10")), none)
  expect editing_stays(it => it.step(:set_opening, Deal { ..deal(), opens })) == rule
  asking = Deal { ..deal(), opens: day("03-01"), request: DayRequest { opens } }
  expect editing_stays(it => it.step(:request_opening, asking)) == rule
}

test "on no night does an agreement hold more people than its beds" {
  rule = "on no night does an agreement hold more people than its beds"
  expect editing_stays(it => it.set(1, "c", stay(3, 4, "05-01", "05-31"))) == saved
  expect editing_stays(it => it.set(1, "c", stay(3, 4, "04-30", "05-31"))) == rule
  expect editing_stays(it => it.set(1, "c", stay(3, 4, "03-01", each("04-01", "05-31")))) == rule
}

test "no household has two stays on one night" {
  rule = "no household has two stays on one night"
  expect editing_stays(it => it.set(2, "b", stay(1, 5, "05-01", "05-31"))) == saved
  expect editing_stays(it => it.set(2, "b", stay(1, 5, each("04-01", "04-30"), "05-31"))) == rule
}
