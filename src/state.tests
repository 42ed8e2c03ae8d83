// These tests break each rule in `State.rules` on purpose. The mutations never do, so nothing else
// would notice if a rule were weakened or removed.
import ../share/stage { Deal, Stage }
import ../share/terms { Cost, Months, Terms }
import ./samples { palm_court }

const officer = Role.officer.rank()

fn anns_offer() -> Offer {
  Offer { owner_id: "ann", terms: palm_court, made_at: Moment.epoch() }
}

// Returns whether the rules let `user_id` make this edit, starting from a State in which Ann has
// one offer at the stage `from`. Unless `is_recorded` is false, the edit is put on the record, so
// that it's judged by the other rules.
fn is_allowed(
  user_id: Str,
  role: Int = 0,
  from: Stage = :submitted,
  is_recorded: Bool = true,
  make_edit: fn(edit State),
) -> Bool {
  var before = State { fund: Fund { budget: 20_000 } }
  put_offer(edit before, from)
  add_to_record(edit before, 0)
  var after = copy before, tx = saved_state.fake_tx(user_id, Moment.epoch(), role)
  make_edit(edit after)
  if is_recorded { add_to_record(edit after, 1) }
  saved_state.run_rules(before, after, edit tx)
  tx.broken_rule is none
}

fn add_to_record(edit db: State, position: Int) {
  (at, author_id) = (Moment.epoch(), "ann")
  event = Event { at, author_id, what: :made, note: "", terms: palm_court, stage: :submitted }
  for number in [1, 2] { db.history.put((number, position), Private("ann", event)) }
  db.budget_changes.put(position, BudgetChange { at, author_id, budget: 20_000 })
}

// Saves Ann's offer at this stage, with totals to match.
fn put_offer(edit db: State, stage: Stage, months: Months = 6) {
  db.offers.put(1, Offer { ..anns_offer(), terms: Terms { ..palm_court, months }, stage })
  (db.fund.accepted, db.fund.held) = (stage.accepted_cost(), stage.held_cost())
}

fn accepted(cost: Cost) -> Stage { :accepted(Deal { cost, made_at: Moment.epoch() }) }

test "only an officer can set someone else's name" {
  expect is_allowed("ann", db => db.names.put("ann", "Ann"))
  expect not is_allowed("bo", db => db.names.put("ann", "Ann"))
  expect is_allowed("olga", officer, db => db.names.put("ann", "Ann"))
}

test "an offer is made by its owner, and stays theirs" {
  expect is_allowed("ann", db => db.offers.put(2, anns_offer()))
  expect not is_allowed("olga", officer, db => db.offers.put(2, anns_offer()))
  expect not is_allowed("ann", db => db.offers.put(1, Offer { ..anns_offer(), owner_id: "bo" }))
  expect not is_allowed("ann", db => db.offers.remove(1))
}

test "only its owner changes an offer's address or phone number" {
  contact = Contact { address: "9 Hill Street", phone: "555 0199" }
  expect is_allowed("ann", db => db.contacts.put(1, Private("ann", contact)))
  expect not is_allowed(
    "bo",
    officer,
    db => db.contacts.put(1, Private(each("ann", "bo"), contact)),
  )
}

test "only an officer sets the budget" {
  expect is_allowed("olga", officer, db => db.fund.budget = 5)
  expect not is_allowed("ann", db => db.fund.budget = 5)
}

test "only its owner changes an offer's terms" {
  expect is_allowed("ann", db => put_offer(edit db, :submitted, months: 9))
  expect not is_allowed("olga", officer, db => put_offer(edit db, :submitted, months: 9))
}

test "a checked estimate comes from another officer, and is for the offer as they checked it" {
  expect is_allowed("olga", officer, db => put_offer(edit db, :checked(900)))
  expect not is_allowed("bo", db => put_offer(edit db, :checked(900)))
  expect not is_allowed("ann", each(0, officer), db => put_offer(edit db, :checked(900)))
  expect not is_allowed(
    "ann",
    from: :checked(900),
    db => put_offer(edit db, :checked(900), months: 1),
  )
}

test "only another officer accepts or counters, and only at the checked estimate" {
  from = Stage.checked(900)
  next = each(accepted(900), Stage.countered(900, 7))
  expect is_allowed("olga", officer, from: from, db => put_offer(edit db, next))
  expect not is_allowed("ann", officer, from: from, db => put_offer(edit db, next))
  expect not is_allowed("olga", officer, db => put_offer(edit db, next))
  for bad in [accepted(901), Stage.countered(901, 7), Stage.countered(900, 6)] {
    expect not is_allowed("olga", officer, from: from, db => put_offer(edit db, bad))
  }

  expect not is_allowed("olga", officer, from: :withdrawn, db => put_offer(edit db, from))
}

test "only the owner turns a counter into a deal, and for just the months that it asked" {
  from = Stage.countered(900, 9)
  expect is_allowed("ann", from: from, db => put_offer(edit db, accepted(900), months: 9))
  expect not is_allowed(
    "ann",
    from: from,
    db => put_offer(edit db, accepted(900), months: each(6, 8)),
  )
  expect not is_allowed("olga", officer, from: from, db => {
    put_offer(edit db, accepted(900), months: each(6, 9))
  })
}

test "what was accepted can only be canceled whole, by an officer" {
  from = accepted(900)
  expect is_allowed("olga", officer, from: from, db => put_offer(edit db, :canceled))
  expect not is_allowed("ann", from: from, db => put_offer(edit db, :withdrawn))
  expect not is_allowed("olga", officer, from: from, db => put_offer(edit db, accepted(800)))
}

test "nothing takes the fund over its budget, or out of step with the offers" {
  expect is_allowed(
    "olga",
    officer,
    from: :checked(20_000),
    db => put_offer(edit db, accepted(20_000)),
  )
  expect not is_allowed("olga", officer, from: :checked(20_000.01), db => {
    put_offer(edit db, each(accepted(20_000.01), Stage.countered(20_000.01, 7)))
  })

  expect not is_allowed("olga", officer, from: accepted(900), db => db.fund.budget = 899.99)
  expect not is_allowed("olga", officer, from: accepted(900), db => db.fund.accepted = 0)
  expect not is_allowed("olga", officer, from: :countered(900, 7), db => db.fund.held = 0)
}

test "every change is recorded, and the record is never rewritten" {
  expect not is_allowed(
    "olga",
    officer,
    is_recorded: false,
    db => put_offer(edit db, :checked(900)),
  )
  expect not is_allowed("olga", officer, is_recorded: false, db => db.fund.budget = 5)
  expect not is_allowed("olga", officer, db => db.history.remove((1, 0)))
  expect not is_allowed("olga", officer, db => db.budget_changes.remove(0))
}
