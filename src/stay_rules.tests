// These break each of the rules for stays on purpose, as state.tests does for the others.
import server/private_rows { Private }
import server/saved_state
import ../share/events { Happening, SizedChange, StayNews }
import ../share/nights { Nights }
import ../share/profile { People }
import ../share/stage { Action, DayRequest, Deal }
import ./household { HouseholdEvent, Milestone, Move, the_office }
import ./roles { Role }
import ./samples { day, palm_court }
import ./state { Event, State }

const saved = "saved"

// One change that's being made, by whom and on what day.
data Change { db: State, author: Text, at: Moment }

fn stay(household: Int, people: People, first: Str, last: Str) -> Stay {
  Stay { household, people, nights: Nights { first: day(first), last: day(last) } }
}

// Returns `saved`, or the name of the first rule that refuses the edit. Offers 1 and 2 are Ann's,
// each with 8 beds from March 1 to August 31, and 2 has a request for April 1. Household 1 has 5
// people, stay "a" at offer 1 for April, and stay "o" there for 2 from July 1 to 10. Households 2
// and 3 have 3 and 4 people. Household 4 is closed from June 20, and has stay "d" there from June 1
// to 10.
fn verdict(
  author: Str = "olga",
  role: Role = :officer,
  on: Str = "02-01",
  make_edit: fn(edit Change),
) -> Text {
  var before = State {}
  before.offers.put(1, offer_with(Deal { ..deal(), opens: day("03-01") }))
  before.offers.put(2, offer_with(Deal {
    ..deal(),
    opens: day("03-01"),
    request: DayRequest { opens: day("04-01") },
  }))

  before.households.put(1, Household { name: "Joseph", size: 5 })
  before.households.put(2, Household { name: "Baptiste", size: 3 })
  before.households.put(3, Household { name: "Charles", size: 4 })
  before.households.put(4, Household { name: "Dorval", size: 1, last_night: day("06-20") })
  before.stays.put((1, "a"), stay(1, 5, "04-01", "04-30"))
  before.stays.put((1, "o"), stay(1, 2, "07-01", "07-10"))
  before.stays.put((1, "d"), stay(4, 1, "06-01", "06-10"))

  at = day(on).start_of_day() + 12h
  var change = Change { db: copy before, author, at }
  var tx = saved_state.fake_tx(author, at, role.rank())
  make_edit(edit change)
  saved_state.run_rules(before, change.db, edit tx)
  if tx.broken_rule is some(rule) { "{rule.text()}" } else { saved }
}

fn deal() -> Deal { Deal { cost: 12_000, made_at: Moment.epoch() } }

fn offer_with(agreed: Deal) -> Offer {
  Offer { owner_id: "ann", terms: palm_court, made_at: Moment.epoch(), stage: :accepted(agreed) }
}

fn Change.tell_owner(edit self, number: Int, what: Happening) {
  Offer { terms, stage, .. } = @db.offers.get(number) else panic("there are two offers")
  event = Event { at: @at, author_id: @author, what, note: "", terms, stage }
  @db.history.put((number, 0), Private("ann", event))
}

fn Change.note(edit self, household: Int, what: Milestone = :moved, moves: List<Move> = []) {
  event = HouseholdEvent { at: @at, author_id: @author, what, moves }
  @db.household_history.put((household, 0), Private(the_office, event))
}

// Saves or removes a stay, and records that truly.
fn Change.set(edit self, number: Int, id: Str, now: Stay?) {
  was = @db.stays.get((number, id))
  what = as_recorded(was, now) else panic("there's a stay")
  Stay { household, people, .. } = (now else was) else panic("there's a stay")
  name = @db.households.get(household)?.name else panic("there are four")
  if now is some(later) {
    @db.stays.put((number, id), later)
  } else {
    @db.stays.remove((number, id))
  }

  @tell_owner(number, :stays(StayNews { name, changes: [SizedChange { people, what }] }))
  @note(household, moves: [Move { offer: number, what }])
}

fn Change.set_household(edit self, number: Int, household: Household) {
  @db.households.put(number, household)
  @note(number)
}

fn Change.step(edit self, action: Action, agreed: Deal) {
  @db.offers.put(1, Offer { ..offer_with(agreed), revision: 2 })
  @tell_owner(1, :step(action))
}

const april_resized = StayChange.resized(stay(1, 2, "04-10", "04-30").nights, 5, 2)

// The verdict on Joseph's going from 5 people to 2 on April 10, with a slip in that.
fn resizing_with(slip: fn(edit Change)) -> Text {
  verdict(on: "04-10", it => {
    it.db.households.put(1, Household { name: "Joseph", size: 2 })
    it.db.stays.put((1, "a"), stay(1, 5, "04-01", "04-09"))
    it.db.stays.put((1, "b"), stay(1, 2, "04-10", "04-30"))
    it.tell_of_resizing(april_resized)
    it.note_resizing(april_resized)
    slip(edit it)
  })
}

fn Change.tell_of_resizing(edit self, what: StayChange) {
  @tell_owner(1, :stays(StayNews { name: "Joseph", changes: [SizedChange { people: 2, what }] }))
}

fn Change.note_resizing(edit self, what: StayChange, was: People = 5) {
  @note(1, what: :resized(was, 2, day("04-10")), moves: [Move { offer: 1, what }])
}

test "only an officer who isn't its owner changes an offer's stays, and not once it's final" {
  rule = "only an officer who isn't its owner changes an offer's stays, and not once it's final"
  expect verdict(on: "08-31", it => it.set(1, "a", none)) == saved
  expect verdict(on: "09-01", it => it.set(1, "a", none)) == rule
  expect verdict(author: "ann", it => it.db.stays.remove((1, "a"))) == rule
  expect verdict(author: "bo", role: :owner, it => it.db.stays.remove((1, "a"))) == rule
}

test "a stay is for one household, and has its present size if it's added, resized or given nights" {
  rule =
    "a stay is for one household, and has its present size if it's added, resized or given nights"
  expect verdict(it => it.set(1, "b", stay(2, 2, "03-01", "03-02"))) == rule
  expect verdict(it => it.set(1, "a", stay(1, 4, "04-01", "04-30"))) == rule
  expect verdict(it => it.set(1, "a", stay(2, each(3, 5), "04-01", "04-30"))) == rule
  expect verdict(it => it.set(1, "o", stay(1, 2, "07-02", "07-09"))) == saved
  expect verdict(it => it.set(1, "o", stay(1, 2, "07-02", "07-11"))) == rule
}

test "a stay's size, or a placed household's, changes only by a recorded change of size" {
  rule = "a stay's size, or a placed household's, changes only by a recorded change of size"
  expect verdict(it => it.set(1, "o", stay(1, 5, "07-01", "07-10"))) == rule
  expect verdict(it => it.set_household(1, Household { name: "Joseph", size: 4 })) == rule
  expect verdict(it => it.set_household(2, Household { name: "Baptiste", size: 4 })) == saved
  expect resizing_with(_ => {}) == saved
}

test "a change of size is recorded with both sizes, and holds for every stay from its first night" {
  rule =
    "a change of size is recorded with both sizes, and holds for every stay from its first night"
  expect resizing_with(it => it.note_resizing(april_resized, was: 4)) == rule
  expect verdict(it => it.note(2, what: :resized(3, 2, day("04-10")))) == rule
  expect resizing_with(it => {
    it.db.stays.put((1, "a"), stay(1, 5, "04-01", "04-10"))
    it.db.stays.put((1, "b"), stay(1, 2, "04-11", "04-30"))
  }) == rule
}

test "a change of size never changes where a household sleeps, or on which nights" {
  rule = "a change of size never changes where a household sleeps, or on which nights"
  (id, wrong) = each(
    ("a", stay(1, 5, "04-01", "04-08")),
    ("b", stay(1, 2, "04-11", "04-30")),
    ("b", stay(1, 2, "04-10", "05-01")),
    ("c", stay(1, 2, "05-10", "05-11")),
  )
  expect resizing_with(it => it.db.stays.put((1, id), wrong)) == rule
  expect resizing_with(it => it.db.stays.remove((1, "b"))) == rule
  expect resizing_with(it => it.set(2, "c", stay(3, 4, "05-01", "05-02"))) == rule
  expect resizing_with(it => {
    it.db.stays.remove((1, "b"))
    it.db.stays.put((2, "b"), stay(1, 2, "04-10", "04-30"))
  }) == rule
}

test "a change of size never changes how many people are counted on an earlier night" {
  rule = "a change of size never changes how many people are counted on an earlier night"
  expect resizing_with(it => it.db.stays.put((1, "a"), stay(1, 2, "04-01", "04-09"))) == rule
  expect resizing_with(it => {
    it.db.stays.put((1, "a"), stay(1, 5, "04-01", "04-08"))
    it.db.stays.put((1, "b"), stay(1, 2, "04-09", "04-30"))
  }) == rule
}

test "a closed household has no stay after its last night" {
  rule = "a closed household has no stay after its last night"
  expect verdict(it => it.set(1, "d", stay(4, 1, "05-01", "06-20"))) == saved
  expect verdict(it => it.set(1, "d", stay(4, 1, "06-01", "06-21"))) == rule
  expect verdict(it => it.set(1, "e", stay(4, 1, "06-11", "06-20"))) == saved
  expect verdict(it => it.set(1, "e", stay(4, 1, "06-11", "06-21"))) == rule
  closed = Household { name: "Joseph", size: 5, last_night: day("07-10") }
  expect verdict(it => it.set_household(1, closed)) == saved
  expect verdict(it => it.set_household(1, Household { ..closed, last_night: day("07-09") }))
    == rule
}

// The verdict on removing Joseph's stay, with a slip in how that's recorded.
fn removal_with(slip: fn(edit Change)) -> Text {
  verdict(it => {
    it.set(1, "a", none)
    slip(edit it)
  })
}

test "every change to a stay is in its offer's record" {
  rule = "every change to a stay is in its offer's record"
  expect removal_with(it => it.db.history.remove((1, 0))) == rule
  april = stay(1, 5, "04-01", "04-30").nights
  news = StayNews { name: "Joseph", changes: [SizedChange { people: 5, what: :removed(april) }] }
  expect removal_with(it => it.tell_owner(1, :stays(news))) == saved
  wrong = each(
    StayNews { ..news, changes: [SizedChange { people: 5, what: :added(april) }] },
    StayNews { ..news, name: "Charles" },
    StayNews { ..news, changes: [SizedChange { people: 4, what: :removed(april) }] },
  )
  expect removal_with(it => it.tell_owner(1, :stays(wrong))) == rule
}

test "every change to a stay is in its household's record" {
  rule = "every change to a stay is in its household's record"
  expect removal_with(it => it.db.household_history.remove((1, 0))) == rule
  elsewhere = Move { offer: 2, what: :removed(stay(1, 5, "04-01", "04-30").nights) }
  expect removal_with(it => it.note(1, moves: [elsewhere])) == rule
}

test "both records have a resized stay's true sizes and nights" {
  nights = stay(1, 2, "04-10", "04-30").nights
  wrong = each<StayChange>(
    :resized(nights, 4, 2),
    :resized(nights, 5, 3),
    :resized(Nights { ..nights, first: day("04-01") }, 5, 2),
  )
  expect resizing_with(it => it.tell_of_resizing(wrong))
    == "every change to a stay is in its offer's record"
  expect resizing_with(it => it.note_resizing(wrong))
    == "every change to a stay is in its household's record"
}

test "no stay is outside the agreed nights, or those that its owner is asked for" {
  rule = "no stay is outside the agreed nights, or those that its owner is asked for"
  expect verdict(it => it.set(1, "b", stay(2, 3, "03-01", "08-31"))) == saved
  expect verdict(it => it.set(1, "b", stay(2, 3, "02-28", "03-01"))) == rule
  expect verdict(it => it.set(1, "a", stay(1, 5, "04-01", "09-01"))) == rule
  expect verdict(it => it.set(2, "b", stay(2, 3, "04-01", "08-31"))) == saved
  expect verdict(it => it.set(2, "b", stay(2, 3, "03-31", "08-31"))) == rule

  expect verdict(it => it.step(:set_opening, Deal { ..deal(), opens: day("04-01") })) == saved
  opens = each(some(day("04-02")), some(day("2026-12-10")), none)
  expect verdict(it => it.step(:set_opening, Deal { ..deal(), opens })) == rule
  asking = Deal { ..deal(), opens: day("03-01"), request: DayRequest { opens } }
  expect verdict(it => it.step(:request_opening, asking)) == rule
}

test "on no night does an agreement hold more people than its beds" {
  rule = "on no night does an agreement hold more people than its beds"
  expect verdict(it => it.set(1, "c", stay(3, 4, "05-01", "05-31"))) == saved
  expect verdict(it => it.set(1, "c", stay(3, 4, "04-30", "05-31"))) == rule
  expect verdict(it => it.set(1, "c", stay(3, 4, "03-01", each("04-01", "05-31")))) == rule
}

test "no household has two stays on one night" {
  rule = "no household has two stays on one night"
  expect verdict(it => it.set(2, "b", stay(1, 5, "05-01", "05-31"))) == saved
  expect verdict(it => it.set(2, "b", stay(1, 5, each("04-01", "04-30"), "05-31"))) == rule
}
