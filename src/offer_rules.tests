import time
import ../share/events { Happening }
import ../share/stage { Deal, Stage }
import ../share/terms { Terms }
import ./offer { Offer }
import ./rule_samples {
  accepted, ann, anns_offer, anns_terms, asking, bo, editing_offer, move, olga, opening_on, pay,
  promoted_ann, saved,
}

test "only its owner changes an offer's terms" {
  expect move(ann, :submitted, :submitted, months: 9) == saved
  expect move(olga, :submitted, :submitted, months: 9)
    == "only its owner changes an offer's terms, or adds months to it"
}

test "a checked estimate comes from another officer, and is for the offer as they checked it" {
  rule = "a checked estimate comes from another officer, and is for the offer as they checked it"
  expect move(olga, :submitted, :checked(900)) == saved
  expect move(each(bo, ann, promoted_ann), :submitted, :checked(900)) == rule
  expect move(ann, :checked(900), :checked(900), months: 1) == rule
}

const needs_both = "a deal needs both the office and the owner"

test "only another officer accepts or counters, and only at the checked estimate" {
  next = each(accepted(900), Stage.countered(900, 7))
  expect move(olga, :checked(900), next) == saved
  expect move(promoted_ann, :checked(900), next) == needs_both
  expect move(olga, :submitted, next) == needs_both
  for bad in [accepted(901), Stage.countered(901, 7), Stage.countered(900, 6)] {
    expect move(olga, :checked(900), bad) == needs_both
  }

  expect move(olga, :checked(899.99), :countered(899.99, 6)) == saved
  expect move(olga, :checked(899.99), :countered(899.99, 5)) == needs_both
  expect move(olga, :withdrawn, :checked(900)) == needs_both
}

test "only the owner turns a counter into a deal, and for just the months that it asked" {
  from = Stage.countered(900, 9)
  expect move(ann, from, accepted(900), months: 9) == saved
  expect move(each(ann, olga), from, accepted(900), months: 6) == needs_both
  expect move(ann, from, accepted(900), months: 8).starts_with("a checked estimate comes from")
  expect move(olga, from, accepted(900), months: 9).starts_with("only its owner changes an offer's")
}

test "no new deal is below its owner's estimate, unless they agreed to that figure" {
  expect move(olga, :checked(900), accepted(900)) == saved
  expect move(ann, :countered(899.99, 6), accepted(899.99)) == saved
  expect move(olga, accepted(899.99), :canceled) == saved
  expect move(olga, :checked(899.99), accepted(899.99))
    == "no new deal is below its owner's estimate, unless they agreed to that figure"
}

test "what was accepted can only be canceled whole, by an officer" {
  rule = "what was accepted can only be canceled whole, by an officer"
  expect move(olga, accepted(900), :canceled) == saved
  expect move(ann, accepted(900), each(Stage.withdrawn, Stage.canceled)) == rule
  expect move(olga, accepted(900), accepted(800)) == rule
}

const closing =
  "only its owner withdraws an offer, only another officer turns it down, and closing is final"

test "only its owner withdraws an offer" {
  from = each(Stage.submitted, Stage.checked(900), Stage.countered(900, 7))
  expect move(ann, from, :withdrawn) == saved
  expect move(each(bo, olga), from, :withdrawn) == closing
}

test "only another officer turns an offer down, and not while its owner may still agree" {
  from = each(Stage.submitted, Stage.checked(900))
  expect move(olga, from, :turned_down) == saved
  expect move(each(ann, promoted_ann, bo), from, :turned_down) == closing
  expect move(olga, :countered(900, 7), :turned_down) == closing
}

test "only a deal with no opening day is canceled" {
  opened = Deal { cost: 900, made_at: Moment.epoch(), opens: time.date(Moment.epoch()) }
  expect move(olga, :accepted(opened), :canceled) == closing
  expect move(each(olga, bo), :checked(900), :canceled) == closing
}

const owners_yes = "once an opening day is over, the nights change only by the owner's yes"

// It's the first moment of 1970 in UTC, so the far west is still on December 31.
test "once an opening day is over, the nights change only by the owner's yes" {
  changed = each(opening_on("1970-02-01"), accepted(900))
  expect move(olga, opening_on("1969-12-31"), changed) == saved
  expect move(olga, opening_on("1969-12-30"), changed) == owners_yes
}

test "only its owner says yes to a request, and only to the day that it asks for" {
  asked = each<Str?>("1970-02-01", none)
  from = asking("1969-12-01", asked)
  expect move(each(ann, promoted_ann), from, opening_on(asked), called: :agree_opening) == saved
  expect move(olga, from, opening_on(asked), called: :agree_opening) == owners_yes
  for (was, next) in [(from, opening_on("1970-03-01")), (opening_on("1969-12-01"), from)] {
    expect move(ann, was, next) == "what was accepted can only be canceled whole, by an officer"
  }
}

test "a deal whose months are over is never reopened" {
  expect move(ann, asking("1969-07-01", none), accepted(900), called: :agree_opening) == saved
  expect move(ann, asking("1969-06-30", none), accepted(900), called: :agree_opening)
    == "a deal whose months are over is never reopened"

  changed = each(opening_on("1970-02-01"), accepted(900))
  expect move(olga, opening_on("1969-07-01"), changed) == owners_yes
  expect move(olga, opening_on("1969-06-30"), changed)
    == "a deal whose months are over is never reopened"
}

test "no officer sets or asks for an opening day whose months are already over" {
  rule = "no officer sets or asks for an opening day whose months are already over"
  from = each(accepted(900), opening_on("1970-02-01"))
  expect move(olga, from, opening_on("1969-07-01")) == saved
  expect move(olga, from, opening_on("1969-06-30")) == rule

  begun = opening_on("1969-12-01")
  (in_time, too_late) = (asking("1969-12-01", "1969-07-01"), asking("1969-12-01", "1969-06-30"))
  expect move(olga, begun, in_time, called: :request_opening) == saved
  expect move(olga, begun, too_late, called: :request_opening) == rule
  expect move(each(ann, promoted_ann), too_late, opening_on("1969-06-30"), called: :agree_opening)
    == saved
}

test "not even its owner changes a closed offer" {
  closed = each(Stage.withdrawn, Stage.turned_down, Stage.canceled)
  expect move(ann, closed, closed, months: 1) == closing
}

test "only its owner takes an offer's check away, and only the two sides end a counter" {
  rule = "only its owner takes an offer's check away, and only the two sides end a counter"
  expect move(ann, :checked(900), :submitted) == saved
  expect move(each(bo, olga), :checked(900), :submitted) == rule

  countered = Stage.countered(900, 7)
  expect move(each(ann, olga), countered, :checked(900)) == saved
  expect move(bo, countered, :checked(900)) == rule
  expect move(olga, countered, :checked(800)) == rule
  expect move(ann, countered, :submitted) == rule
}

test "an offer's revision goes up whenever it changes" {
  rule = "an offer's revision goes up whenever it changes"
  (revision, longer) = (each(0, 1), Terms { ..anns_terms, months: 9 })
  expect editing_offer(ann, db => db.offers.put(1, Offer {
    ..anns_offer(),
    revision,
    terms: longer,
  })) == rule

  expect editing_offer(olga, db => db.offers.put(1, Offer {
    ..anns_offer(),
    revision,
    stage: :checked(1),
  })) == rule
}

test "what was paid is given once, on canceling, and is at most the repair's cost" {
  rule = "what was paid is given once, on canceling, and is at most the repair's cost"
  (from, what) = (accepted(900), Happening.step(:cancel))
  expect editing_offer(olga, from: from, what: what, db => pay(edit db, :canceled, 900, 900))
    == saved
  expect editing_offer(olga, from: from, what: what, db => pay(edit db, :canceled, 900.01, 900.01))
    == rule
  expect editing_offer(olga, from: from, what: what, db => pay(edit db, from, 1, 1)) == rule
  expect editing_offer(olga, from: :canceled, what: what, db => pay(edit db, :canceled, 1, 1))
    == rule
}
