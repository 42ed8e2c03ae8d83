import ../share/events { SizedChange, StayNews }
import ../share/nights { Nights }
import ./household { Move }
import ./rule_samples { Change, bo, editing_stays, promoted_ann, resizing_with, saved, stay }
import ./samples { day }

test "only an officer who isn't its owner changes an offer's stays, and not once it's final" {
  rule = "only an officer who isn't its owner changes an offer's stays, and not once it's final"
  expect editing_stays(on: "08-31", it => it.set(1, "a", none)) == saved
  expect editing_stays(on: "09-01", it => it.set(1, "a", none)) == rule
  expect editing_stays(person: promoted_ann, it => it.db.stays.remove((1, "a"))) == rule
  expect editing_stays(person: bo, it => it.db.stays.remove((1, "a"))) == rule
}

test "a stay is for one household, and has its present size if it's added, resized or given nights" {
  rule =
    "a stay is for one household, and has its present size if it's added, resized or given nights"
  expect editing_stays(it => it.set(1, "b", stay(2, 2, "03-01", "03-02"))) == rule
  expect editing_stays(it => it.set(1, "a", stay(1, 4, "04-01", "04-30"))) == rule
  expect editing_stays(it => it.set(1, "a", stay(2, each(3, 5), "04-01", "04-30"))) == rule
  expect editing_stays(it => it.set(1, "o", stay(1, 2, "07-02", "07-09"))) == saved
  expect editing_stays(it => it.set(1, "o", stay(1, 2, "07-02", "07-11"))) == rule
}

test "a closed household has no stay after its last night" {
  rule = "a closed household has no stay after its last night"
  expect editing_stays(it => it.set(1, "d", stay(4, 1, "05-01", "06-20"))) == saved
  expect editing_stays(it => it.set(1, "d", stay(4, 1, "06-01", "06-21"))) == rule
  expect editing_stays(it => it.set(1, "e", stay(4, 1, "06-11", "06-20"))) == saved
  expect editing_stays(it => it.set(1, "e", stay(4, 1, "06-11", "06-21"))) == rule
  closed = Household { name: "Joseph", size: 5, last_night: day("07-10") }
  expect editing_stays(it => it.set_household(1, closed)) == saved
  expect editing_stays(it => it.set_household(1, Household { ..closed, last_night: day("07-09") }))
    == rule
}

// The verdict on removing Joseph's stay, with a slip in how that's recorded.
fn removal_with(slip: fn(edit Change)) -> Text {
  editing_stays(it => {
    it.set(1, "a", none)
    slip(edit it)
  })
}

test "every change to a stay is in its offer's record" {
  rule = "every change to a stay is in its offer's record"
  expect removal_with(it => it.db.history.remove((1, 0))) == rule
  april = stay(1, 5, "04-01", "04-30").nights
  news = StayNews { name: "Joseph", changes: [SizedChange { people: 5, what: :removed(april) }] }
  expect removal_with(it => it.tell_owner(1, :stays(news))) == saved
  wrong = each(
    StayNews { ..news, changes: [SizedChange { people: 5, what: :added(april) }] },
    StayNews { ..news, name: "Charles" },
    StayNews { ..news, changes: [SizedChange { people: 4, what: :removed(april) }] },
  )
  expect removal_with(it => it.tell_owner(1, :stays(wrong))) == rule
}

test "every change to a stay is in its household's record" {
  rule = "every change to a stay is in its household's record"
  expect removal_with(it => it.db.household_history.remove((1, 0))) == rule
  elsewhere = Move { offer: 2, what: :removed(stay(1, 5, "04-01", "04-30").nights) }
  expect removal_with(it => it.note(1, moves: [elsewhere])) == rule
}

test "both records have a resized stay's true sizes and nights" {
  nights = stay(1, 2, "04-10", "04-30").nights
  wrong = each<StayChange>(
    :resized(nights, 4, 2),
    :resized(nights, 5, 3),
    :resized(Nights { ..nights, first: day("04-01") }, 5, 2),
  )
  expect resizing_with(it => it.tell_of_resizing(wrong))
    == "every change to a stay is in its offer's record"
  expect resizing_with(it => it.note_resizing(wrong))
    == "every change to a stay is in its household's record"
}
