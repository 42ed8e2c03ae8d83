import ../share/events { Happening }
import ../share/stage { Stage }
import ./rule_samples { accepted, editing_offer, move, olga, pay, saved, set_budget }

test "nothing takes the fund over its budget, or out of step with the offers" {
  rule = "accepted, held and paid money never together exceed the budget"
  expect move(olga, :checked(20_000), accepted(20_000)) == saved
  expect move(olga, :checked(20_000.01), each(accepted(20_000.01), Stage.countered(20_000.01, 7)))
    == rule
  expect editing_offer(olga, from: accepted(900), db => set_budget(edit db, 899.99)) == rule
  expect editing_offer(olga, from: accepted(900), db => db.fund.accepted = 0)
    == "the fund's total of accepted repairs is right"
  expect editing_offer(olga, from: :countered(900, 7), db => db.fund.held = 0)
    == "the fund's total of held money is right"
}

test "what was paid on a canceled repair counts against the budget" {
  (from, what) = (accepted(900), Happening.step(:cancel))
  expect editing_offer(olga, from: from, what: what, db => pay(edit db, :canceled, 500, 0))
    == "the fund's total of what was paid on canceled repairs is right"
  expect editing_offer(olga, from: from, what: what, db => {
    pay(edit db, :canceled, 500, 500)
    set_budget(edit db, 499.99)
  }) == "accepted, held and paid money never together exceed the budget"
}
