import ./rule_samples { ann, bo, editing_offer, olga, saved, set_budget }

test "only an officer can set someone else's name" {
  expect editing_offer(each(ann, olga), db => db.names.put("ann", "Ann")) == saved
  expect editing_offer(bo, db => db.names.put("ann", "Ann"))
    == "only an officer can set someone else's name"
}

test "only an officer sets the budget" {
  expect editing_offer(olga, db => set_budget(edit db, 5)) == saved
  expect editing_offer(ann, db => db.fund.budget = 5) == "only an officer sets the budget"
}
