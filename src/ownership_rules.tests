import server/private_rows { Private }
import ../share/terms { Contact }
import ./offer { Offer }
import ./rule_samples {
  ann, anns_offer, bo, editing_offer, make_offer, olga, photo, promoted_ann, saved,
}
import ./samples { details }

test "an offer is made by its owner, and stays theirs" {
  rule = "an offer is made by its owner, and stays theirs"
  expect editing_offer(ann, db => make_offer(edit db, anns_offer())) == saved
  expect editing_offer(olga, db => make_offer(edit db, anns_offer())) == rule
  expect editing_offer(ann, db => make_offer(edit db, Offer { ..anns_offer(), stage: :checked(1) }))
    == rule
  expect editing_offer(ann, db => db.offers.put(1, Offer { ..anns_offer(), owner_id: "bo" }))
    == rule
  expect editing_offer(ann, db => db.offers.remove(1)) == rule
  expect editing_offer(ann, db => make_offer(edit db, Offer { ..anns_offer(), paid: 1 })) == rule
}

test "an officer makes no offers" {
  expect editing_offer(promoted_ann, db => make_offer(edit db, anns_offer()))
    == "an officer makes no offers"
}

test "a new offer takes the next number, and keeps the time that it was made" {
  rule = "a new offer takes the next number, and keeps the time that it was made"
  expect editing_offer(ann, db => make_offer(edit db, anns_offer(), number: each(-1, 0, 3))) == rule
  backdated = Offer { ..anns_offer(), made_at: Moment.epoch() - 1h }
  expect editing_offer(ann, db => make_offer(edit db, backdated)) == rule
  expect editing_offer(ann, db => db.offers.put(1, backdated)) == rule
}

test "only its owner changes an offer's address or phone number" {
  contact = Contact { ..details().contact, phone: "555 0199" }
  expect editing_offer(ann, what: :new_phone, db => db.contacts.put(1, Private("ann", contact)))
    == saved
  expect editing_offer(olga, db => db.contacts.put(1, Private(each("ann", "olga"), contact)))
    == "only its owner changes an offer's address or phone number"
}

test "only its owner changes an offer's photos" {
  rule = "only its owner changes an offer's photos"
  expect editing_offer(ann, what: :photo_added, db => db.photos.put((1, "roof"), photo("ann")))
    == saved
  expect editing_offer(each(bo, olga), db => db.photos.put((1, "roof"), photo("ann"))) == rule

  // Bo could open a photo that was saved under his name.
  expect editing_offer(ann, db => db.photos.put((1, "roof"), photo("bo"))) == rule
}
