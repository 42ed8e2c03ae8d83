import server/private_rows { Private }
import ./household { Household, HouseholdEvent, Particulars, the_office }
import ./rule_samples { Person, ann, olga, saved, verdict }
import ./samples
import ./state { State }

const josephs = Household { name: "Joseph", size: 5 }

fn note_household(edit db: State, person: Person, number: Int = 1, at: Moment = Moment.epoch()) {
  event = HouseholdEvent { at, author_id: person.id, what: :corrected(samples.joseph) }
  position = db.household_history.count_under(number)
  db.household_history.put((number, position), Private(the_office, event))
}

// The verdict on an edit to a State in which Joseph is household 1. Unless `is_noted` is false, the
// edit gets an entry in his record.
fn editing_household(person: Person, is_noted: Bool = true, make_edit: fn(edit State)) -> Text {
  var before = State {}
  before.households.put(1, josephs)
  note_household(edit before, olga)
  verdict(before, person, db => {
    make_edit(edit db)
    if is_noted { note_household(edit db, person) }
  })
}

test "a new household takes the next number, and none is deleted" {
  rule = "a new household takes the next number, and none is deleted"
  expect editing_household(olga, db => {
    db.households.put(2, josephs)
    note_household(edit db, olga, number: 2)
  }) == saved

  expect editing_household(olga, db => db.households.put(each(0, 3), josephs)) == rule
  expect editing_household(olga, db => db.households.remove(1)) == rule
}

test "a household's phone number and note belong to the office" {
  noted = Particulars { phone: none, note: "Needs insulin." }
  expect editing_household(olga, db => db.particulars.put(1, Private(the_office, noted))) == saved
  expect editing_household(olga, db => db.particulars.put(1, Private("ann", noted)))
    == "a household's phone number and note belong to the office"
}

test "every change to a household is recorded" {
  rule = "every change to a household is recorded"
  renamed = Household { ..josephs, name: "Josef" }
  expect editing_household(olga, db => db.households.put(1, renamed)) == saved
  expect editing_household(olga, is_noted: false, db => db.households.put(1, renamed)) == rule
  noted = Private(the_office, Particulars { phone: none, note: "" })
  expect editing_household(olga, is_noted: false, db => db.particulars.put(1, noted)) == rule
}

test "a household's record is only added to, by an officer, with the true author and time" {
  rule = "a household's record is only added to, by an officer, with the true author and time"
  expect editing_household(ann, db => db.households.put(1, Household { ..josephs, size: 1 }))
    == rule
  expect editing_household(olga, is_noted: false, db => db.household_history.remove((1, 0))) == rule
  expect editing_household(olga, is_noted: false, db => note_household(edit db, ann)) == rule
  earlier = Moment.epoch() - 1h
  expect editing_household(olga, is_noted: false, db => note_household(edit db, olga, at: earlier))
    == rule
}
