// Saved States for the tests of `State.rules` to share. Those tests break each rule on purpose. The
// mutations never do, so nothing else would notice if a rule were weakened or removed. Each names
// the rule that has to refuse the change, so that one rule can't cover for another.
import server/attachments
import server/backend_uploads { SavedFile }
import server/private_rows { Private }
import server/saved_state
import ../share/events { Happening, SizedChange, StayChange, StayNews }
import ../share/fund { Budget }
import ../share/nights { Nights }
import ../share/profile { People }
import ../share/stage { Action, DayRequest, Deal, Stage }
import ../share/terms { Cost, Months, Paid, Terms }
import ./household { Household, HouseholdEvent, Milestone, Move, the_office }
import ./lodging { Stay }
import ./offer { Offer }
import ./owner_limits { next_tally }
import ./roles { Role }
import ./samples { day, details, palm_court }
import ./state { BudgetChange, Event, State, Tally }
import ./stay_rules

pub data Person { id: Text, role: Role }

pub const ann = Person { id: "ann", role: :owner }
pub const promoted_ann = Person { id: "ann", role: :officer }
pub const bo = Person { id: "bo", role: :owner }
pub const olga = Person { id: "olga", role: :officer }

pub const saved = "saved"

// Returns `saved`, or the name of the first rule that refuses this edit.
pub fn verdict(
  before: State,
  person: Person,
  at: Moment = Moment.epoch(),
  make_edit: fn(edit State),
) -> Text {
  var after = copy before, tx = saved_state.fake_tx(person.id, at, person.role.rank())
  make_edit(edit after)
  saved_state.run_rules(before, after, edit tx)
  if tx.broken_rule is some(rule) { "{rule.text()}" } else { saved }
}

// ## Offers

pub const anns_terms = Terms { ..palm_court, estimate: 900 }

// The verdict on an edit to a State in which Ann has one offer at the stage `from`. If there's a
// `what`, it's added to that offer's record. If there's a `tally`, Ann starts with that.
pub fn editing_offer(
  person: Person,
  from: Stage = :submitted,
  what: Happening? = none,
  tally: Tally? = none,
  make_edit: fn(edit State),
) -> Text {
  var before = State {}
  set_budget(edit before, 20_000)
  put_offer(edit before, from)
  before.contacts.put(1, Private("ann", details().contact))
  before.photos.put((1, "wall"), photo("ann"))
  record(edit before, true_event(before, ann, :made))
  if tally is some(counted) { before.tallies.put("ann", counted) }
  verdict(before, person, db => {
    make_edit(edit db)
    if what is some(happening) { record(edit db, true_event(db, person, happening)) }
  })
}

// The verdict on taking Ann's offer from one stage to another, and leaving it with `months`. It's
// recorded as the step that does that, unless `called` names another.
pub fn move(
  person: Person,
  from: Stage,
  to: Stage,
  months: Months = 6,
  called: Action? = none,
) -> Text {
  action = called else usual_step(from, to, person.role)
  editing_offer(
    person,
    from: from,
    what: :step(action),
    db => put_offer(edit db, to, months: months),
  )
}

pub table usual_step(from: Stage, to: Stage, role: Role) -> Action {
  _                | :submitted       | _      => :revise
  :countered(_, _) | :checked(_)      | :owner => :decline
  :countered(_, _) | :checked(_)      | _      => :take_back
  _                | :checked(_)      | _      => :check_estimate
  _                | :countered(_, _) | _      => :counter
  :countered(_, _) | :accepted(_)     | _      => :agree
  :accepted(_)     | :accepted(_)     | _      => :set_opening
  _                | :accepted(_)     | _      => :accept
  _                | :withdrawn       | _      => :withdraw
  _                | :turned_down     | _      => :turn_down
  _                | :canceled        | _      => :cancel
}

pub fn true_event(db: State, person: Person, what: Happening, number: Int = 1) -> Event {
  Offer { terms, stage, paid, .. } = (db.offers.get(number) else anns_offer())
  Event { at: Moment.epoch(), author_id: person.id, what, note: "A reason.", terms, stage, paid }
}

// Adds the entry, and counts it if it's Ann's.
pub fn record(edit db: State, event: Event, number: Int = 1) {
  if event.author_id == "ann" { db.tallies.put("ann", next_tally(db, "ann", Moment.epoch())) }
  db.history.put((number, db.history.count_under(number)), Private("ann", event))
}

// Sets the budget, and records that Olga did.
pub fn set_budget(edit db: State, budget: Budget) {
  db.fund.budget = budget
  change = BudgetChange { at: Moment.epoch(), author_id: "olga", budget }
  db.budget_changes.put(db.budget_changes.size(), change)
}

// Saves a new offer, and records that Ann made it.
pub fn make_offer(edit db: State, offer: Offer, number: Int = 2) {
  db.offers.put(number, offer)
  record(edit db, true_event(db, ann, :made, number: number), number: number)
}

pub fn anns_offer() -> Offer {
  Offer { owner_id: "ann", terms: anns_terms, made_at: Moment.epoch() }
}

// Saves Ann's offer at this stage, with a new revision and totals to match.
pub fn put_offer(edit db: State, stage: Stage, months: Months = 6) {
  revision = (db.offers.get(1)?.revision else 0) + 1
  db.offers.put(1, Offer { ..anns_offer(), terms: Terms { ..anns_terms, months }, stage, revision })
  (db.fund.accepted, db.fund.held) = (stage.accepted_cost(), stage.held_cost())
}

pub fn accepted(cost: Cost) -> Stage { :accepted(Deal { cost, made_at: Moment.epoch() }) }

pub fn opening_on(opens: Str?) -> Stage {
  :accepted(Deal { cost: 900, made_at: Moment.epoch(), opens: opens.map(day) })
}

// A deal with that opening day, whose owner has been asked for `asked`, or to clear it for none.
pub fn asking(opens: Str, asked: Str?) -> Stage {
  request = DayRequest { opens: asked.map(day) }
  :accepted(Deal { cost: 900, made_at: Moment.epoch(), opens: day(opens), request })
}

// Takes Ann's offer to this stage with `paid` paid out, and gives the fund `counted` as its total.
pub fn pay(edit db: State, stage: Stage, paid: Paid, counted: Budget) {
  put_offer(edit db, stage)
  _ = db.offers.update(1, offer => { offer.paid = paid })
  db.fund.paid = counted
}

pub fn photo(owner_id: Str) -> Private<SavedFile> {
  Private(owner_id, SavedFile {
    file: attachments.fake_file(),
    name: "a.png",
    media_type: "image/png",
  })
}

// ## Stays

// One change that's being made, by whom and on what day.
pub data Change { db: State, author: Text, at: Moment }

pub fn stay(household: Int, people: People, first: Str, last: Str) -> Stay {
  Stay { household, people, nights: Nights { first: day(first), last: day(last) } }
}

// The verdict on an edit to this State. Offers 1 and 2 are Ann's, each with 8 beds from March 1 to
// August 31, and 2 has a request for April 1. Household 1 has 5 people, stay "a" at offer 1 for
// April, and stay "o" there for 2 from July 1 to 10. Households 2 and 3 have 3 and 4 people.
// Household 4 is closed from June 20, and has stay "d" there from June 1 to 10.
pub fn editing_stays(person: Person = olga, on: Str = "02-01", make_edit: fn(edit Change)) -> Text {
  var before = State {}
  before.offers.put(1, offer_with(Deal { ..deal(), opens: day("03-01") }))
  before.offers.put(2, offer_with(Deal {
    ..deal(),
    opens: day("03-01"),
    request: DayRequest { opens: day("04-01") },
  }))

  before.households.put(1, Household { name: "Joseph", size: 5 })
  before.households.put(2, Household { name: "Baptiste", size: 3 })
  before.households.put(3, Household { name: "Charles", size: 4 })
  before.households.put(4, Household { name: "Dorval", size: 1, last_night: day("06-20") })
  before.stays.put((1, "a"), stay(1, 5, "04-01", "04-30"))
  before.stays.put((1, "o"), stay(1, 2, "07-01", "07-10"))
  before.stays.put((1, "d"), stay(4, 1, "06-01", "06-10"))

  at = day(on).start_of_day() + 12h
  verdict(before, person, at: at, db => {
    var change = Change { db: copy db, author: person.id, at }
    make_edit(edit change)
    db = change.db
  })
}

pub fn deal() -> Deal { Deal { cost: 12_000, made_at: Moment.epoch() } }

pub fn offer_with(agreed: Deal) -> Offer {
  Offer { owner_id: "ann", terms: palm_court, made_at: Moment.epoch(), stage: :accepted(agreed) }
}

pub fn Change.tell_owner(edit self, number: Int, what: Happening) {
  Offer { terms, stage, .. } = @db.offers.get(number) else panic("there are two offers")
  event = Event { at: @at, author_id: @author, what, note: "", terms, stage }
  @db.history.put((number, 0), Private("ann", event))
}

pub fn Change.note(edit self, household: Int, what: Milestone = :moved, moves: List<Move> = []) {
  event = HouseholdEvent { at: @at, author_id: @author, what, moves }
  @db.household_history.put((household, 0), Private(the_office, event))
}

// Saves or removes a stay, and records that truly.
pub fn Change.set(edit self, number: Int, id: Str, next: Stay?) {
  was = @db.stays.get((number, id))
  what = stay_rules.as_recorded(was, next) else panic("there's a stay")
  Stay { household, people, .. } = (next else was) else panic("there's a stay")
  name = @db.households.get(household)?.name else panic("there are four")
  if next is some(later) {
    @db.stays.put((number, id), later)
  } else {
    @db.stays.remove((number, id))
  }

  @tell_owner(number, :stays(StayNews { name, changes: [SizedChange { people, what }] }))
  @note(household, moves: [Move { offer: number, what }])
}

pub fn Change.set_household(edit self, number: Int, household: Household) {
  @db.households.put(number, household)
  @note(number)
}

pub fn Change.step(edit self, action: Action, agreed: Deal) {
  @db.offers.put(1, Offer { ..offer_with(agreed), revision: 2 })
  @tell_owner(1, :step(action))
}

pub const april_resized = StayChange.resized(stay(1, 2, "04-10", "04-30").nights, 5, 2)

// The verdict on Joseph's going from 5 people to 2 on April 10, with a slip in that.
pub fn resizing_with(slip: fn(edit Change)) -> Text {
  editing_stays(on: "04-10", it => {
    it.db.households.put(1, Household { name: "Joseph", size: 2 })
    it.db.stays.put((1, "a"), stay(1, 5, "04-01", "04-09"))
    it.db.stays.put((1, "b"), stay(1, 2, "04-10", "04-30"))
    it.tell_of_resizing(april_resized)
    it.note_resizing(april_resized)
    slip(edit it)
  })
}

pub fn Change.tell_of_resizing(edit self, what: StayChange) {
  @tell_owner(1, :stays(StayNews { name: "Joseph", changes: [SizedChange { people: 2, what }] }))
}

pub fn Change.note_resizing(edit self, what: StayChange, was: People = 5) {
  @note(1, what: :resized(was, 2, day("04-10")), moves: [Move { offer: 1, what }])
}
