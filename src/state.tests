import ./rule_samples { ann, bo, editing_offer, olga, saved }

test "only an officer can set someone else's name" {
  expect editing_offer(each(ann, olga), db => db.names.put("ann", "Ann")) == saved
  expect editing_offer(bo, db => db.names.put("ann", "Ann"))
    == "only an officer can set someone else's name"
}
