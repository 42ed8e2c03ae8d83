import time
import server/private_rows { Private }
import ../share/events { Happening }
import ../share/stage { Action, Deal, Stage }
import ../share/terms { Contact, Months }
import ./rule_samples {
  Person, accepted, ann, asking, bo, editing_offer, move, olga, opening_on, photo, put_offer,
  record, saved, set_budget, true_event, usual_step,
}
import ./samples { details }
import ./state { BudgetChange, Event }

test "every change is recorded" {
  rule = "every change to an offer or the budget is recorded"
  expect editing_offer(olga, db => put_offer(edit db, :checked(900))) == rule
  expect editing_offer(olga, db => db.fund.budget = 5) == rule
}

test "the record is never rewritten" {
  rule = "the record is never rewritten"
  expect editing_offer(olga, db => db.history.remove((1, 0))) == rule
  expect editing_offer(olga, db => db.budget_changes.remove(0)) == rule
}

test "every change to an offer's address, phone number or photos is recorded as that" {
  rule = "every change to an offer's address, phone number or photos is recorded as that"
  (what, contact) =
    (each(none, some(Happening.message)), Contact { ..details().contact, phone: "1" })
  expect editing_offer(ann, what: what, db => db.contacts.put(1, Private("ann", contact))) == rule
  expect editing_offer(ann, what: what, db => db.photos.put((1, "roof"), photo("ann"))) == rule
}

const true_facts =
  "an entry goes at the end of its owner's record, with the true author, time and figures"

// The verdict on Olga's check at $900, when `falsify` has been at its entry.
fn check_recorded(
  key: (Int, Int) = (1, 1),
  owner_id: Str = "ann",
  falsify: fn(edit Event),
) -> Text {
  editing_offer(olga, db => {
    put_offer(edit db, :checked(900))
    var event = true_event(db, olga, :step(:check_estimate))
    falsify(edit event)
    db.history.put(key, Private(owner_id, event))
  })
}

test "an offer's entry has the true author, time and figures" {
  expect check_recorded(_ => {}) == saved
  expect check_recorded(event => event.author_id = "omar") == true_facts
  expect check_recorded(event => event.at = Moment.epoch() + 1ms) == true_facts
  expect check_recorded(event => event.terms.months = 7) == true_facts
  expect check_recorded(event => event.stage = :checked(901)) == true_facts
  expect check_recorded(event => event.paid = 1) == true_facts
  expect check_recorded(key: (1, each(-1, 2)), _ => {}) == true_facts
  expect check_recorded(owner_id: "olga", _ => {}) == true_facts
  expect editing_offer(ann, db => record(edit db, true_event(db, ann, :message), number: 2))
    == true_facts
}

test "the budget's entry has the true author, time and amount" {
  change = BudgetChange { at: Moment.epoch(), author_id: "olga", budget: 5 }
  entries: List<(Int, BudgetChange)> = [
    (1, BudgetChange { ..change, author_id: "omar" }),
    (1, BudgetChange { ..change, at: Moment.epoch() + 1ms }),
    (1, BudgetChange { ..change, budget: 6 }),
    (-1, change),
  ]

  for (position, entry) in entries {
    expect editing_offer(olga, db => {
      db.fund.budget = 5
      db.budget_changes.put(position, entry)
    }) == true_facts
  }

  expect editing_offer(olga, db => set_budget(edit db, 20_000)) == true_facts
}

const true_name = "an entry names what happened, and is by the side that may do that"

test "each step is recorded under its own name, and no other" {
  (checked, countered) = (Stage.checked(900), Stage.countered(900, 9))
  opened =
    Stage.accepted(Deal { cost: 900, made_at: Moment.epoch(), opens: time.date(Moment.epoch()) })
  (begun, requested) = (opening_on("1969-12-01"), asking("1969-12-01", "1970-02-01"))
  steps: List<(Action, Person, Stage, Stage)> = [
    (:revise, ann, checked, :submitted),
    (:withdraw, ann, checked, :withdrawn),
    (:agree, ann, countered, accepted(900)),
    (:decline, ann, countered, checked),
    (:check_estimate, olga, :submitted, checked),
    (:accept, olga, checked, accepted(900)),
    (:counter, olga, checked, countered),
    (:take_back, olga, countered, checked),
    (:turn_down, olga, checked, :turned_down),
    (:set_opening, olga, accepted(900), opened),
    (:request_opening, olga, begun, requested),
    (:agree_opening, ann, requested, opening_on("1970-02-01")),
    (:decline_opening, ann, requested, begun),
    (:take_back_opening, olga, requested, begun),
    (:cancel, olga, accepted(900), :canceled),
  ]

  expect steps.size == Action.all.size
  for (action, person, from, to) in steps {
    months: Months = if action is :agree { 9 } else { 6 }
    for name in Action.all {
      expected = if name == action { saved } else { true_name }
      expect move(person, from, to, months: months, called: name) == expected
    }
  }
}

test "a step can't be recorded as something less, and nor can nothing be recorded as something" {
  lesser = each(Happening.made, :message, :new_phone, :photo_added, :photo_removed)
  expect editing_offer(ann, what: lesser, db => put_offer(edit db, :withdrawn)) == true_name
  expect editing_offer(ann, what: lesser, _ => {})
    == if lesser is :message { saved } else { true_name }
}

test "only its owner and the office write on an offer" {
  expect editing_offer(each(ann, olga), what: :message, _ => {}) == saved
  expect editing_offer(bo, what: :message, _ => {}) == true_name
}

test "a deal has one request at a time" {
  (first, second) = (asking("1969-12-01", "1970-02-01"), asking("1969-12-01", "1970-03-01"))
  expect move(olga, first, second, called: Action.all[each(0..Action.all.size)]) == true_name
}

test "a deal has the time that it was made" {
  backdated = Stage.accepted(Deal { cost: 900, made_at: Moment.epoch() - 1h })
  expect move(olga, each(Stage.checked(900), accepted(900)), backdated) == true_name
  expect move(ann, :countered(900, 9), backdated, months: 9) == true_name
}

test "turning down and canceling need a reason" {
  (from, to) = each((Stage.submitted, Stage.turned_down), (accepted(900), Stage.canceled))
  expect editing_offer(olga, from: from, db => {
    put_offer(edit db, to)
    record(edit db, Event {
      ..true_event(db, olga, :step(usual_step(from, to, :officer))),
      note: " ",
    })
  }) == "turning down and canceling need a reason"
}
