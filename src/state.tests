import time
import ../share/stage { Action, Deal, Stage }
import ../share/terms { Months, Terms }
import ./rule_samples {
  Person, accepted, ann, anns_offer, anns_terms, asking, bo, editing_offer, make_offer, move, olga,
  opening_on, pay, photo, promoted_ann, put_offer, record, saved, set_budget, true_event,
  usual_step, verdict,
}
import ./samples { details }

test "only an officer can set someone else's name" {
  expect editing_offer(each(ann, olga), db => db.names.put("ann", "Ann")) == saved
  expect editing_offer(bo, db => db.names.put("ann", "Ann"))
    == "only an officer can set someone else's name"
}

test "an offer is made by its owner, and stays theirs" {
  rule = "an offer is made by its owner, and stays theirs"
  expect editing_offer(ann, db => make_offer(edit db, anns_offer())) == saved
  expect editing_offer(olga, db => make_offer(edit db, anns_offer())) == rule
  expect editing_offer(ann, db => make_offer(edit db, Offer { ..anns_offer(), stage: :checked(1) }))
    == rule
  expect editing_offer(ann, db => db.offers.put(1, Offer { ..anns_offer(), owner_id: "bo" }))
    == rule
  expect editing_offer(ann, db => db.offers.remove(1)) == rule
  expect editing_offer(ann, db => make_offer(edit db, Offer { ..anns_offer(), paid: 1 })) == rule
}

test "an officer makes no offers" {
  expect editing_offer(promoted_ann, db => make_offer(edit db, anns_offer()))
    == "an officer makes no offers"
}

test "a new offer takes the next number, and keeps the time that it was made" {
  rule = "a new offer takes the next number, and keeps the time that it was made"
  expect editing_offer(ann, db => make_offer(edit db, anns_offer(), number: each(-1, 0, 3))) == rule
  backdated = Offer { ..anns_offer(), made_at: Moment.epoch() - 1h }
  expect editing_offer(ann, db => make_offer(edit db, backdated)) == rule
  expect editing_offer(ann, db => db.offers.put(1, backdated)) == rule
}

test "only its owner changes an offer's address or phone number" {
  contact = Contact { ..details().contact, phone: "555 0199" }
  expect editing_offer(ann, what: :new_phone, db => db.contacts.put(1, Private("ann", contact)))
    == saved
  expect editing_offer(olga, db => db.contacts.put(1, Private(each("ann", "olga"), contact)))
    == "only its owner changes an offer's address or phone number"
}

test "only its owner changes an offer's photos" {
  rule = "only its owner changes an offer's photos"
  expect editing_offer(ann, what: :photo_added, db => db.photos.put((1, "roof"), photo("ann")))
    == saved
  expect editing_offer(each(bo, olga), db => db.photos.put((1, "roof"), photo("ann"))) == rule

  // Bo could open a photo that was saved under his name.
  expect editing_offer(ann, db => db.photos.put((1, "roof"), photo("bo"))) == rule
}

test "only an officer sets the budget" {
  expect editing_offer(olga, db => set_budget(edit db, 5)) == saved
  expect editing_offer(ann, db => db.fund.budget = 5) == "only an officer sets the budget"
}

test "only its owner changes an offer's terms" {
  expect move(ann, :submitted, :submitted, months: 9) == saved
  expect move(olga, :submitted, :submitted, months: 9)
    == "only its owner changes an offer's terms, or adds months to it"
}

test "a checked estimate comes from another officer, and is for the offer as they checked it" {
  rule = "a checked estimate comes from another officer, and is for the offer as they checked it"
  expect move(olga, :submitted, :checked(900)) == saved
  expect move(each(bo, ann, promoted_ann), :submitted, :checked(900)) == rule
  expect move(ann, :checked(900), :checked(900), months: 1) == rule
}

const needs_both = "a deal needs both the office and the owner"

test "only another officer accepts or counters, and only at the checked estimate" {
  next = each(accepted(900), Stage.countered(900, 7))
  expect move(olga, :checked(900), next) == saved
  expect move(promoted_ann, :checked(900), next) == needs_both
  expect move(olga, :submitted, next) == needs_both
  for bad in [accepted(901), Stage.countered(901, 7), Stage.countered(900, 6)] {
    expect move(olga, :checked(900), bad) == needs_both
  }

  expect move(olga, :checked(899.99), :countered(899.99, 6)) == saved
  expect move(olga, :checked(899.99), :countered(899.99, 5)) == needs_both
  expect move(olga, :withdrawn, :checked(900)) == needs_both
}

test "only the owner turns a counter into a deal, and for just the months that it asked" {
  from = Stage.countered(900, 9)
  expect move(ann, from, accepted(900), months: 9) == saved
  expect move(each(ann, olga), from, accepted(900), months: 6) == needs_both
  expect move(ann, from, accepted(900), months: 8).starts_with("a checked estimate comes from")
  expect move(olga, from, accepted(900), months: 9).starts_with("only its owner changes an offer's")
}

test "no new deal is below its owner's estimate, unless they agreed to that figure" {
  expect move(olga, :checked(900), accepted(900)) == saved
  expect move(ann, :countered(899.99, 6), accepted(899.99)) == saved
  expect move(olga, accepted(899.99), :canceled) == saved
  expect move(olga, :checked(899.99), accepted(899.99))
    == "no new deal is below its owner's estimate, unless they agreed to that figure"
}

test "what was accepted can only be canceled whole, by an officer" {
  rule = "what was accepted can only be canceled whole, by an officer"
  expect move(olga, accepted(900), :canceled) == saved
  expect move(ann, accepted(900), each(Stage.withdrawn, Stage.canceled)) == rule
  expect move(olga, accepted(900), accepted(800)) == rule
}

const closing =
  "only its owner withdraws an offer, only another officer turns it down, and closing is final"

test "only its owner withdraws an offer" {
  from = each(Stage.submitted, Stage.checked(900), Stage.countered(900, 7))
  expect move(ann, from, :withdrawn) == saved
  expect move(each(bo, olga), from, :withdrawn) == closing
}

test "only another officer turns an offer down, and not while its owner may still agree" {
  from = each(Stage.submitted, Stage.checked(900))
  expect move(olga, from, :turned_down) == saved
  expect move(each(ann, promoted_ann, bo), from, :turned_down) == closing
  expect move(olga, :countered(900, 7), :turned_down) == closing
}

test "only a deal with no opening day is canceled" {
  opened = Deal { cost: 900, made_at: Moment.epoch(), opens: time.date(Moment.epoch()) }
  expect move(olga, :accepted(opened), :canceled) == closing
  expect move(each(olga, bo), :checked(900), :canceled) == closing
}

const owners_yes = "once an opening day is over, the nights change only by the owner's yes"

// It's the first moment of 1970 in UTC, so the far west is still on December 31.
test "once an opening day is over, the nights change only by the owner's yes" {
  changed = each(opening_on("1970-02-01"), accepted(900))
  expect move(olga, opening_on("1969-12-31"), changed) == saved
  expect move(olga, opening_on("1969-12-30"), changed) == owners_yes
}

test "only its owner says yes to a request, and only to the day that it asks for" {
  asked = each("1970-02-01", "")
  from = asking("1969-12-01", asked)
  expect move(each(ann, promoted_ann), from, opening_on(asked), called: :agree_opening) == saved
  expect move(olga, from, opening_on(asked), called: :agree_opening) == owners_yes
  for (was, now) in [(from, opening_on("1970-03-01")), (opening_on("1969-12-01"), from)] {
    expect move(ann, was, now) == "what was accepted can only be canceled whole, by an officer"
  }
}

test "a deal has one request at a time" {
  (first, second) = (asking("1969-12-01", "1970-02-01"), asking("1969-12-01", "1970-03-01"))
  expect move(olga, first, second, called: Action.all[each(0..Action.all.size)]) == true_name
}

test "a deal whose months are over is never reopened" {
  expect move(ann, asking("1969-07-01", ""), accepted(900), called: :agree_opening) == saved
  expect move(ann, asking("1969-06-30", ""), accepted(900), called: :agree_opening)
    == "a deal whose months are over is never reopened"

  changed = each(opening_on("1970-02-01"), accepted(900))
  expect move(olga, opening_on("1969-07-01"), changed) == owners_yes
  expect move(olga, opening_on("1969-06-30"), changed)
    == "a deal whose months are over is never reopened"
}

test "no officer sets or asks for an opening day whose months are already over" {
  rule = "no officer sets or asks for an opening day whose months are already over"
  from = each(accepted(900), opening_on("1970-02-01"))
  expect move(olga, from, opening_on("1969-07-01")) == saved
  expect move(olga, from, opening_on("1969-06-30")) == rule

  begun = opening_on("1969-12-01")
  (in_time, too_late) = (asking("1969-12-01", "1969-07-01"), asking("1969-12-01", "1969-06-30"))
  expect move(olga, begun, in_time, called: :request_opening) == saved
  expect move(olga, begun, too_late, called: :request_opening) == rule
  expect move(each(ann, promoted_ann), too_late, opening_on("1969-06-30"), called: :agree_opening)
    == saved
}

test "not even its owner changes a closed offer" {
  closed = each(Stage.withdrawn, Stage.turned_down, Stage.canceled)
  expect move(ann, closed, closed, months: 1) == closing
}

test "only its owner takes an offer's check away, and only the two sides end a counter" {
  rule = "only its owner takes an offer's check away, and only the two sides end a counter"
  expect move(ann, :checked(900), :submitted) == saved
  expect move(each(bo, olga), :checked(900), :submitted) == rule

  countered = Stage.countered(900, 7)
  expect move(each(ann, olga), countered, :checked(900)) == saved
  expect move(bo, countered, :checked(900)) == rule
  expect move(olga, countered, :checked(800)) == rule
  expect move(ann, countered, :submitted) == rule
}

test "an offer's revision goes up whenever it changes" {
  rule = "an offer's revision goes up whenever it changes"
  (revision, longer) = (each(0, 1), Terms { ..anns_terms, months: 9 })
  expect editing_offer(ann, db => db.offers.put(1, Offer {
    ..anns_offer(),
    revision,
    terms: longer,
  })) == rule

  expect editing_offer(olga, db => db.offers.put(1, Offer {
    ..anns_offer(),
    revision,
    stage: :checked(1),
  })) == rule
}

// Gives Ann's offer a new address, and takes it to the stage `to`, or leaves it alone for none.
fn move_house(from: Stage, to: Stage?) -> Text {
  editing_offer(ann, from: from, what: :step(:revise), db => {
    db.contacts.put(1, Private("ann", details(address: "9 Hill Street").contact))
    if to is some(stage) { put_offer(edit db, stage) }
  })
}

test "a new address has to be checked again, and is refused from a counter on" {
  rule = "a new address has to be checked again, and is refused from a counter on"
  for from in [Stage.submitted, Stage.checked(900)] { expect move_house(from, :submitted) == saved }
  expect move_house(:checked(900), :checked(900)) == rule
  for from in [Stage.submitted, Stage.checked(900), Stage.countered(900, 7), accepted(900)] {
    expect move_house(from, none) == rule
  }
}

test "an officer changes no offer's terms or address, except by agreeing to a counter on their own" {
  rule =
    "an officer changes no offer's terms or address, except by agreeing to a counter on their own"
  expect move(promoted_ann, :countered(900, 9), accepted(900), months: 9) == saved
  expect move(promoted_ann, :submitted, :submitted, months: 9) == rule
  expect editing_offer(promoted_ann, what: :step(:revise), db => {
    db.contacts.put(1, Private("ann", details(address: "9 Hill Street").contact))
    put_offer(edit db, :submitted)
  }) == rule
}

fn remove_photo(from: Stage, raises_revision: Bool = true) -> Text {
  editing_offer(ann, from: from, what: :photo_removed, db => {
    db.photos.remove((1, "wall"))
    if raises_revision { put_offer(edit db, from) }
  })
}

test "a photo is removed only before the check, and that raises the revision" {
  rule = "a photo is removed only before the check, and that raises the revision"
  expect remove_photo(:submitted) == saved
  expect remove_photo(:submitted, raises_revision: false) == rule
  expect remove_photo(:checked(900)) == rule
}

test "nothing takes the fund over its budget, or out of step with the offers" {
  rule = "accepted, held and paid money never together exceed the budget"
  expect move(olga, :checked(20_000), accepted(20_000)) == saved
  expect move(olga, :checked(20_000.01), each(accepted(20_000.01), Stage.countered(20_000.01, 7)))
    == rule
  expect editing_offer(olga, from: accepted(900), db => set_budget(edit db, 899.99)) == rule
  expect editing_offer(olga, from: accepted(900), db => db.fund.accepted = 0)
    == "the fund's total of accepted repairs is right"
  expect editing_offer(olga, from: :countered(900, 7), db => db.fund.held = 0)
    == "the fund's total of held money is right"
}

test "what was paid is given once, on canceling, and is at most the repair's cost" {
  rule = "what was paid is given once, on canceling, and is at most the repair's cost"
  (from, what) = (accepted(900), Happening.step(:cancel))
  expect editing_offer(olga, from: from, what: what, db => pay(edit db, :canceled, 900, 900))
    == saved
  expect editing_offer(olga, from: from, what: what, db => pay(edit db, :canceled, 900.01, 900.01))
    == rule
  expect editing_offer(olga, from: from, what: what, db => pay(edit db, from, 1, 1)) == rule
  expect editing_offer(olga, from: :canceled, what: what, db => pay(edit db, :canceled, 1, 1))
    == rule
}

test "what was paid on a canceled repair counts against the budget" {
  (from, what) = (accepted(900), Happening.step(:cancel))
  expect editing_offer(olga, from: from, what: what, db => pay(edit db, :canceled, 500, 0))
    == "the fund's total of what was paid on canceled repairs is right"
  expect editing_offer(olga, from: from, what: what, db => {
    pay(edit db, :canceled, 500, 500)
    set_budget(edit db, 499.99)
  }) == "accepted, held and paid money never together exceed the budget"
}

test "every change is recorded" {
  rule = "every change to an offer or the budget is recorded"
  expect editing_offer(olga, db => put_offer(edit db, :checked(900))) == rule
  expect editing_offer(olga, db => db.fund.budget = 5) == rule
}

test "the record is never rewritten" {
  rule = "the record is never rewritten"
  expect editing_offer(olga, db => db.history.remove((1, 0))) == rule
  expect editing_offer(olga, db => db.budget_changes.remove(0)) == rule
}

test "every change to an offer's address, phone number or photos is recorded as that" {
  rule = "every change to an offer's address, phone number or photos is recorded as that"
  (what, contact) =
    (each(none, some(Happening.message)), Contact { ..details().contact, phone: "1" })
  expect editing_offer(ann, what: what, db => db.contacts.put(1, Private("ann", contact))) == rule
  expect editing_offer(ann, what: what, db => db.photos.put((1, "roof"), photo("ann"))) == rule
}

const true_facts =
  "an entry goes at the end of its owner's record, with the true author, time and figures"

// The verdict on Olga's check at $900, when `falsify` has been at its entry.
fn check_recorded(
  key: (Int, Int) = (1, 1),
  owner_id: Str = "ann",
  falsify: fn(edit Event),
) -> Text {
  editing_offer(olga, db => {
    put_offer(edit db, :checked(900))
    var event = true_event(db, olga, :step(:check_estimate))
    falsify(edit event)
    db.history.put(key, Private(owner_id, event))
  })
}

test "an offer's entry has the true author, time and figures" {
  expect check_recorded(_ => {}) == saved
  expect check_recorded(event => event.author_id = "omar") == true_facts
  expect check_recorded(event => event.at = Moment.epoch() + 1ms) == true_facts
  expect check_recorded(event => event.terms.months = 7) == true_facts
  expect check_recorded(event => event.stage = :checked(901)) == true_facts
  expect check_recorded(event => event.paid = 1) == true_facts
  expect check_recorded(key: (1, each(-1, 2)), _ => {}) == true_facts
  expect check_recorded(owner_id: "olga", _ => {}) == true_facts
  expect editing_offer(ann, db => record(edit db, true_event(db, ann, :message), number: 2))
    == true_facts
}

test "the budget's entry has the true author, time and amount" {
  change = BudgetChange { at: Moment.epoch(), author_id: "olga", budget: 5 }
  entries: List<(Int, BudgetChange)> = [
    (1, BudgetChange { ..change, author_id: "omar" }),
    (1, BudgetChange { ..change, at: Moment.epoch() + 1ms }),
    (1, BudgetChange { ..change, budget: 6 }),
    (-1, change),
  ]

  for (position, entry) in entries {
    expect editing_offer(olga, db => {
      db.fund.budget = 5
      db.budget_changes.put(position, entry)
    }) == true_facts
  }

  expect editing_offer(olga, db => set_budget(edit db, 20_000)) == true_facts
}

const true_name = "an entry names what happened, and is by the side that may do that"

test "each step is recorded under its own name, and no other" {
  (checked, countered) = (Stage.checked(900), Stage.countered(900, 9))
  opened =
    Stage.accepted(Deal { cost: 900, made_at: Moment.epoch(), opens: time.date(Moment.epoch()) })
  (begun, requested) = (opening_on("1969-12-01"), asking("1969-12-01", "1970-02-01"))
  steps: List<(Action, Person, Stage, Stage)> = [
    (:revise, ann, checked, :submitted),
    (:withdraw, ann, checked, :withdrawn),
    (:agree, ann, countered, accepted(900)),
    (:decline, ann, countered, checked),
    (:check_estimate, olga, :submitted, checked),
    (:accept, olga, checked, accepted(900)),
    (:counter, olga, checked, countered),
    (:take_back, olga, countered, checked),
    (:turn_down, olga, checked, :turned_down),
    (:set_opening, olga, accepted(900), opened),
    (:request_opening, olga, begun, requested),
    (:agree_opening, ann, requested, opening_on("1970-02-01")),
    (:decline_opening, ann, requested, begun),
    (:take_back_opening, olga, requested, begun),
    (:cancel, olga, accepted(900), :canceled),
  ]

  expect steps.size == Action.all.size
  for (action, person, from, to) in steps {
    months: Months = if action is :agree { 9 } else { 6 }
    for name in Action.all {
      expected = if name == action { saved } else { true_name }
      expect move(person, from, to, months: months, called: name) == expected
    }
  }
}

test "a step can't be recorded as something less, and nor can nothing be recorded as something" {
  lesser = each(Happening.made, :message, :new_phone, :photo_added, :photo_removed)
  expect editing_offer(ann, what: lesser, db => put_offer(edit db, :withdrawn)) == true_name
  expect editing_offer(ann, what: lesser, _ => {})
    == if lesser is :message { saved } else { true_name }
}

test "only its owner and the office write on an offer" {
  expect editing_offer(each(ann, olga), what: :message, _ => {}) == saved
  expect editing_offer(bo, what: :message, _ => {}) == true_name
}

test "a deal has the time that it was made" {
  backdated = Stage.accepted(Deal { cost: 900, made_at: Moment.epoch() - 1h })
  expect move(olga, each(Stage.checked(900), accepted(900)), backdated) == true_name
  expect move(ann, :countered(900, 9), backdated, months: 9) == true_name
}

test "turning down and canceling need a reason" {
  (from, to) = each((Stage.submitted, Stage.turned_down), (accepted(900), Stage.canceled))
  expect editing_offer(olga, from: from, db => {
    put_offer(edit db, to)
    record(edit db, Event {
      ..true_event(db, olga, :step(usual_step(from, to, :officer))),
      note: " ",
    })
  }) == "turning down and canceling need a reason"
}

// Puts this many of Ann's notes on the board, spread over her first offer and a new one.
fn leave_notes(edit db: State, count: Int) {
  make_offer(edit db, anns_offer())
  for position in 0..count { db.unread.put((1 + position % 2, position), Moment.epoch()) }
}

test "one owner has only so many notes on the board" {
  expect editing_offer(ann, db => leave_notes(edit db, 50)) == saved
  expect editing_offer(ann, db => leave_notes(edit db, 51))
    == "one owner has only so many notes on the board"
}

fn tally_of(changes: Int, at: Moment = Moment.epoch()) -> Tally {
  Tally { day: time.date(at), changes }
}

test "each entry by an owner counts toward their day's limit, unless it's an answer" {
  expect editing_offer(ann, tally: tally_of(5), db => {
    record(edit db, true_event(db, ann, :message))
    db.tallies.put("ann", tally_of(5))
  }) == "each entry by an owner counts toward their day's limit, unless it's an answer"

  expect editing_offer(ann, tally: tally_of(300), db => {
    put_offer(edit db, :withdrawn)
    record(edit db, true_event(db, ann, :step(:withdraw)))
    db.tallies.put("ann", tally_of(300))
  }) == saved
}

test "an owner's tally only goes up, and stops at the day's limit" {
  rule = "an owner's tally only goes up, and stops at the day's limit"
  yesterdays = tally_of(300, at: Moment.epoch() - 24h)
  expect editing_offer(ann, what: :message, tally: each(tally_of(299), yesterdays), _ => {})
    == saved
  expect editing_offer(ann, what: :message, tally: tally_of(300), _ => {}) == rule
  expect editing_offer(ann, tally: tally_of(5), db => db.tallies.put("ann", tally_of(1))) == rule
  expect editing_offer(ann, db => db.tallies.remove("ann")) == rule
  expect editing_offer(bo, tally: tally_of(5), db => db.tallies.put("ann", tally_of(6))) == rule
}

// ## Households

const josephs = Household { name: "Joseph", size: 5 }

fn note_household(edit db: State, person: Person, number: Int = 1, at: Moment = Moment.epoch()) {
  event = HouseholdEvent { at, author_id: person.id, what: :corrected(samples.joseph) }
  position = db.household_history.count_under(number)
  db.household_history.put((number, position), Private(the_office, event))
}

// The verdict on an edit to a State in which Joseph is household 1. Unless `is_noted` is false, the
// edit gets an entry in his record.
fn editing_household(person: Person, is_noted: Bool = true, make_edit: fn(edit State)) -> Text {
  var before = State {}
  before.households.put(1, josephs)
  note_household(edit before, olga)
  verdict(before, person, db => {
    make_edit(edit db)
    if is_noted { note_household(edit db, person) }
  })
}

test "a new household takes the next number, and none is deleted" {
  rule = "a new household takes the next number, and none is deleted"
  expect editing_household(olga, db => {
    db.households.put(2, josephs)
    note_household(edit db, olga, number: 2)
  }) == saved

  expect editing_household(olga, db => db.households.put(each(0, 3), josephs)) == rule
  expect editing_household(olga, db => db.households.remove(1)) == rule
}

test "a household's phone number and note belong to the office" {
  noted = Particulars { phone: none, note: "Needs insulin." }
  expect editing_household(olga, db => db.particulars.put(1, Private(the_office, noted))) == saved
  expect editing_household(olga, db => db.particulars.put(1, Private("ann", noted)))
    == "a household's phone number and note belong to the office"
}

test "every change to a household is recorded" {
  rule = "every change to a household is recorded"
  renamed = Household { ..josephs, name: "Josef" }
  expect editing_household(olga, db => db.households.put(1, renamed)) == saved
  expect editing_household(olga, is_noted: false, db => db.households.put(1, renamed)) == rule
  noted = Private(the_office, Particulars { phone: none, note: "" })
  expect editing_household(olga, is_noted: false, db => db.particulars.put(1, noted)) == rule
}

test "a household's record is only added to, by an officer, with the true author and time" {
  rule = "a household's record is only added to, by an officer, with the true author and time"
  expect editing_household(ann, db => db.households.put(1, Household { ..josephs, size: 1 }))
    == rule
  expect editing_household(olga, is_noted: false, db => db.household_history.remove((1, 0))) == rule
  expect editing_household(olga, is_noted: false, db => note_household(edit db, ann)) == rule
  earlier = Moment.epoch() - 1h
  expect editing_household(olga, is_noted: false, db => note_household(edit db, olga, at: earlier))
    == rule
}
