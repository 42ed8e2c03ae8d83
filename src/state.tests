// These tests break each rule in `State.rules` on purpose. The mutations never do, so nothing else
// would notice if a rule were weakened or removed.
import ./samples { palm_court }

const officer = Role.officer.rank()

fn anns_offer() -> Offer {
  Offer { owner_id: "ann", terms: palm_court, made_at: Moment.epoch() }
}

// Returns whether the rules let `user_id` make this edit, starting from a State in which Ann has
// one offer.
fn is_allowed(user_id: Str, role: Int = 0, make_edit: fn(edit State)) -> Bool {
  var before = State {}
  before.offers.insert(1, anns_offer())
  var after = copy before, tx = saved_state.fake_tx(user_id, Moment.epoch(), role)
  make_edit(edit after)
  saved_state.run_rules(before, after, edit tx)
  tx.broken_rule is none
}

test "only an officer can set someone else's name" {
  expect is_allowed("ann", db => db.names.put("ann", "Ann"))
  expect not is_allowed("bo", db => db.names.put("ann", "Ann"))
  expect is_allowed("olga", officer, db => db.names.put("ann", "Ann"))
}

test "an offer is made by its owner, and stays theirs" {
  expect is_allowed("ann", db => db.offers.put(2, anns_offer()))
  expect not is_allowed("olga", officer, db => db.offers.put(2, anns_offer()))
  expect not is_allowed("ann", db => db.offers.put(1, Offer { ..anns_offer(), owner_id: "bo" }))
  expect not is_allowed("ann", db => db.offers.remove(1))
}
