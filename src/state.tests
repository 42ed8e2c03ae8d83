import time
import ../share/stage { Action, Deal, Stage }
import ../share/terms { Months }
import ./rule_samples {
  Person, accepted, ann, anns_offer, asking, bo, editing_offer, make_offer, move, olga, opening_on,
  photo, put_offer, record, saved, set_budget, true_event, usual_step, verdict,
}
import ./samples { details }

test "only an officer can set someone else's name" {
  expect editing_offer(each(ann, olga), db => db.names.put("ann", "Ann")) == saved
  expect editing_offer(bo, db => db.names.put("ann", "Ann"))
    == "only an officer can set someone else's name"
}

test "a deal has one request at a time" {
  (first, second) = (asking("1969-12-01", "1970-02-01"), asking("1969-12-01", "1970-03-01"))
  expect move(olga, first, second, called: Action.all[each(0..Action.all.size)]) == true_name
}

test "every change is recorded" {
  rule = "every change to an offer or the budget is recorded"
  expect editing_offer(olga, db => put_offer(edit db, :checked(900))) == rule
  expect editing_offer(olga, db => db.fund.budget = 5) == rule
}

test "the record is never rewritten" {
  rule = "the record is never rewritten"
  expect editing_offer(olga, db => db.history.remove((1, 0))) == rule
  expect editing_offer(olga, db => db.budget_changes.remove(0)) == rule
}

test "every change to an offer's address, phone number or photos is recorded as that" {
  rule = "every change to an offer's address, phone number or photos is recorded as that"
  (what, contact) =
    (each(none, some(Happening.message)), Contact { ..details().contact, phone: "1" })
  expect editing_offer(ann, what: what, db => db.contacts.put(1, Private("ann", contact))) == rule
  expect editing_offer(ann, what: what, db => db.photos.put((1, "roof"), photo("ann"))) == rule
}

const true_facts =
  "an entry goes at the end of its owner's record, with the true author, time and figures"

// The verdict on Olga's check at $900, when `falsify` has been at its entry.
fn check_recorded(
  key: (Int, Int) = (1, 1),
  owner_id: Str = "ann",
  falsify: fn(edit Event),
) -> Text {
  editing_offer(olga, db => {
    put_offer(edit db, :checked(900))
    var event = true_event(db, olga, :step(:check_estimate))
    falsify(edit event)
    db.history.put(key, Private(owner_id, event))
  })
}

test "an offer's entry has the true author, time and figures" {
  expect check_recorded(_ => {}) == saved
  expect check_recorded(event => event.author_id = "omar") == true_facts
  expect check_recorded(event => event.at = Moment.epoch() + 1ms) == true_facts
  expect check_recorded(event => event.terms.months = 7) == true_facts
  expect check_recorded(event => event.stage = :checked(901)) == true_facts
  expect check_recorded(event => event.paid = 1) == true_facts
  expect check_recorded(key: (1, each(-1, 2)), _ => {}) == true_facts
  expect check_recorded(owner_id: "olga", _ => {}) == true_facts
  expect editing_offer(ann, db => record(edit db, true_event(db, ann, :message), number: 2))
    == true_facts
}

test "the budget's entry has the true author, time and amount" {
  change = BudgetChange { at: Moment.epoch(), author_id: "olga", budget: 5 }
  entries: List<(Int, BudgetChange)> = [
    (1, BudgetChange { ..change, author_id: "omar" }),
    (1, BudgetChange { ..change, at: Moment.epoch() + 1ms }),
    (1, BudgetChange { ..change, budget: 6 }),
    (-1, change),
  ]

  for (position, entry) in entries {
    expect editing_offer(olga, db => {
      db.fund.budget = 5
      db.budget_changes.put(position, entry)
    }) == true_facts
  }

  expect editing_offer(olga, db => set_budget(edit db, 20_000)) == true_facts
}

const true_name = "an entry names what happened, and is by the side that may do that"

test "each step is recorded under its own name, and no other" {
  (checked, countered) = (Stage.checked(900), Stage.countered(900, 9))
  opened =
    Stage.accepted(Deal { cost: 900, made_at: Moment.epoch(), opens: time.date(Moment.epoch()) })
  (begun, requested) = (opening_on("1969-12-01"), asking("1969-12-01", "1970-02-01"))
  steps: List<(Action, Person, Stage, Stage)> = [
    (:revise, ann, checked, :submitted),
    (:withdraw, ann, checked, :withdrawn),
    (:agree, ann, countered, accepted(900)),
    (:decline, ann, countered, checked),
    (:check_estimate, olga, :submitted, checked),
    (:accept, olga, checked, accepted(900)),
    (:counter, olga, checked, countered),
    (:take_back, olga, countered, checked),
    (:turn_down, olga, checked, :turned_down),
    (:set_opening, olga, accepted(900), opened),
    (:request_opening, olga, begun, requested),
    (:agree_opening, ann, requested, opening_on("1970-02-01")),
    (:decline_opening, ann, requested, begun),
    (:take_back_opening, olga, requested, begun),
    (:cancel, olga, accepted(900), :canceled),
  ]

  expect steps.size == Action.all.size
  for (action, person, from, to) in steps {
    months: Months = if action is :agree { 9 } else { 6 }
    for name in Action.all {
      expected = if name == action { saved } else { true_name }
      expect move(person, from, to, months: months, called: name) == expected
    }
  }
}

test "a step can't be recorded as something less, and nor can nothing be recorded as something" {
  lesser = each(Happening.made, :message, :new_phone, :photo_added, :photo_removed)
  expect editing_offer(ann, what: lesser, db => put_offer(edit db, :withdrawn)) == true_name
  expect editing_offer(ann, what: lesser, _ => {})
    == if lesser is :message { saved } else { true_name }
}

test "only its owner and the office write on an offer" {
  expect editing_offer(each(ann, olga), what: :message, _ => {}) == saved
  expect editing_offer(bo, what: :message, _ => {}) == true_name
}

test "a deal has the time that it was made" {
  backdated = Stage.accepted(Deal { cost: 900, made_at: Moment.epoch() - 1h })
  expect move(olga, each(Stage.checked(900), accepted(900)), backdated) == true_name
  expect move(ann, :countered(900, 9), backdated, months: 9) == true_name
}

test "turning down and canceling need a reason" {
  (from, to) = each((Stage.submitted, Stage.turned_down), (accepted(900), Stage.canceled))
  expect editing_offer(olga, from: from, db => {
    put_offer(edit db, to)
    record(edit db, Event {
      ..true_event(db, olga, :step(usual_step(from, to, :officer))),
      note: " ",
    })
  }) == "turning down and canceling need a reason"
}

// Puts this many of Ann's notes on the board, spread over her first offer and a new one.
fn leave_notes(edit db: State, count: Int) {
  make_offer(edit db, anns_offer())
  for position in 0..count { db.unread.put((1 + position % 2, position), Moment.epoch()) }
}

test "one owner has only so many notes on the board" {
  expect editing_offer(ann, db => leave_notes(edit db, 50)) == saved
  expect editing_offer(ann, db => leave_notes(edit db, 51))
    == "one owner has only so many notes on the board"
}

fn tally_of(changes: Int, at: Moment = Moment.epoch()) -> Tally {
  Tally { day: time.date(at), changes }
}

test "each entry by an owner counts toward their day's limit, unless it's an answer" {
  expect editing_offer(ann, tally: tally_of(5), db => {
    record(edit db, true_event(db, ann, :message))
    db.tallies.put("ann", tally_of(5))
  }) == "each entry by an owner counts toward their day's limit, unless it's an answer"

  expect editing_offer(ann, tally: tally_of(300), db => {
    put_offer(edit db, :withdrawn)
    record(edit db, true_event(db, ann, :step(:withdraw)))
    db.tallies.put("ann", tally_of(300))
  }) == saved
}

test "an owner's tally only goes up, and stops at the day's limit" {
  rule = "an owner's tally only goes up, and stops at the day's limit"
  yesterdays = tally_of(300, at: Moment.epoch() - 24h)
  expect editing_offer(ann, what: :message, tally: each(tally_of(299), yesterdays), _ => {})
    == saved
  expect editing_offer(ann, what: :message, tally: tally_of(300), _ => {}) == rule
  expect editing_offer(ann, tally: tally_of(5), db => db.tallies.put("ann", tally_of(1))) == rule
  expect editing_offer(ann, db => db.tallies.remove("ann")) == rule
  expect editing_offer(bo, tally: tally_of(5), db => db.tallies.put("ann", tally_of(6))) == rule
}

// ## Households

const josephs = Household { name: "Joseph", size: 5 }

fn note_household(edit db: State, person: Person, number: Int = 1, at: Moment = Moment.epoch()) {
  event = HouseholdEvent { at, author_id: person.id, what: :corrected(samples.joseph) }
  position = db.household_history.count_under(number)
  db.household_history.put((number, position), Private(the_office, event))
}

// The verdict on an edit to a State in which Joseph is household 1. Unless `is_noted` is false, the
// edit gets an entry in his record.
fn editing_household(person: Person, is_noted: Bool = true, make_edit: fn(edit State)) -> Text {
  var before = State {}
  before.households.put(1, josephs)
  note_household(edit before, olga)
  verdict(before, person, db => {
    make_edit(edit db)
    if is_noted { note_household(edit db, person) }
  })
}

test "a new household takes the next number, and none is deleted" {
  rule = "a new household takes the next number, and none is deleted"
  expect editing_household(olga, db => {
    db.households.put(2, josephs)
    note_household(edit db, olga, number: 2)
  }) == saved

  expect editing_household(olga, db => db.households.put(each(0, 3), josephs)) == rule
  expect editing_household(olga, db => db.households.remove(1)) == rule
}

test "a household's phone number and note belong to the office" {
  noted = Particulars { phone: none, note: "Needs insulin." }
  expect editing_household(olga, db => db.particulars.put(1, Private(the_office, noted))) == saved
  expect editing_household(olga, db => db.particulars.put(1, Private("ann", noted)))
    == "a household's phone number and note belong to the office"
}

test "every change to a household is recorded" {
  rule = "every change to a household is recorded"
  renamed = Household { ..josephs, name: "Josef" }
  expect editing_household(olga, db => db.households.put(1, renamed)) == saved
  expect editing_household(olga, is_noted: false, db => db.households.put(1, renamed)) == rule
  noted = Private(the_office, Particulars { phone: none, note: "" })
  expect editing_household(olga, is_noted: false, db => db.particulars.put(1, noted)) == rule
}

test "a household's record is only added to, by an officer, with the true author and time" {
  rule = "a household's record is only added to, by an officer, with the true author and time"
  expect editing_household(ann, db => db.households.put(1, Household { ..josephs, size: 1 }))
    == rule
  expect editing_household(olga, is_noted: false, db => db.household_history.remove((1, 0))) == rule
  expect editing_household(olga, is_noted: false, db => note_household(edit db, ann)) == rule
  earlier = Moment.epoch() - 1h
  expect editing_household(olga, is_noted: false, db => note_household(edit db, olga, at: earlier))
    == rule
}
