import ./household { Household }
import ./rule_samples { april_resized, editing_stays, resizing_with, saved, stay }
import ./samples { day }

test "a stay's size, or a placed household's, changes only by a recorded change of size" {
  rule = "a stay's size, or a placed household's, changes only by a recorded change of size"
  expect editing_stays(it => it.set(1, "o", stay(1, 5, "07-01", "07-10"))) == rule
  expect editing_stays(it => it.set_household(1, Household { name: "Joseph", size: 4 })) == rule
  expect editing_stays(it => it.set_household(2, Household { name: "Baptiste", size: 4 })) == saved
  expect resizing_with(_ => {}) == saved
}

test "a change of size is recorded with both sizes, and holds for every stay from its first night" {
  rule =
    "a change of size is recorded with both sizes, and holds for every stay from its first night"
  expect resizing_with(it => it.note_resizing(april_resized, was: 4)) == rule
  expect editing_stays(it => it.note(2, what: :resized(3, 2, day("04-10")))) == rule
  expect resizing_with(it => {
    it.db.stays.put((1, "a"), stay(1, 5, "04-01", "04-10"))
    it.db.stays.put((1, "b"), stay(1, 2, "04-11", "04-30"))
  }) == rule
}

test "a change of size never changes where a household sleeps, or on which nights" {
  rule = "a change of size never changes where a household sleeps, or on which nights"
  (id, wrong) = each(
    ("a", stay(1, 5, "04-01", "04-08")),
    ("b", stay(1, 2, "04-11", "04-30")),
    ("b", stay(1, 2, "04-10", "05-01")),
    ("c", stay(1, 2, "05-10", "05-11")),
  )
  expect resizing_with(it => it.db.stays.put((1, id), wrong)) == rule
  expect resizing_with(it => it.db.stays.remove((1, "b"))) == rule
  expect resizing_with(it => it.set(2, "c", stay(3, 4, "05-01", "05-02"))) == rule
  expect resizing_with(it => {
    it.db.stays.remove((1, "b"))
    it.db.stays.put((2, "b"), stay(1, 2, "04-10", "04-30"))
  }) == rule
}

test "a change of size never changes how many people are counted on an earlier night" {
  rule = "a change of size never changes how many people are counted on an earlier night"
  expect resizing_with(it => it.db.stays.put((1, "a"), stay(1, 2, "04-01", "04-09"))) == rule
  expect resizing_with(it => {
    it.db.stays.put((1, "a"), stay(1, 5, "04-01", "04-08"))
    it.db.stays.put((1, "b"), stay(1, 2, "04-09", "04-30"))
  }) == rule
}
