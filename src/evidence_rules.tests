import server/private_rows { Private }
import ../share/stage { Stage }
import ./rule_samples { accepted, ann, editing_offer, move, promoted_ann, put_offer, saved }
import ./samples { details }

// Gives Ann's offer a new address, and takes it to the stage `to`, or leaves it alone for none.
fn move_house(from: Stage, to: Stage?) -> Text {
  editing_offer(ann, from: from, what: :step(:revise), db => {
    db.contacts.put(1, Private("ann", details(address: "9 Hill Street").contact))
    if to is some(stage) { put_offer(edit db, stage) }
  })
}

test "a new address has to be checked again, and is refused from a counter on" {
  rule = "a new address has to be checked again, and is refused from a counter on"
  for from in [Stage.submitted, Stage.checked(900)] { expect move_house(from, :submitted) == saved }
  expect move_house(:checked(900), :checked(900)) == rule
  for from in [Stage.submitted, Stage.checked(900), Stage.countered(900, 7), accepted(900)] {
    expect move_house(from, none) == rule
  }
}

test "an officer changes no offer's terms or address, except by agreeing to a counter on their own" {
  rule =
    "an officer changes no offer's terms or address, except by agreeing to a counter on their own"
  expect move(promoted_ann, :countered(900, 9), accepted(900), months: 9) == saved
  expect move(promoted_ann, :submitted, :submitted, months: 9) == rule
  expect editing_offer(promoted_ann, what: :step(:revise), db => {
    db.contacts.put(1, Private("ann", details(address: "9 Hill Street").contact))
    put_offer(edit db, :submitted)
  }) == rule
}

fn remove_photo(from: Stage, raises_revision: Bool = true) -> Text {
  editing_offer(ann, from: from, what: :photo_removed, db => {
    db.photos.remove((1, "wall"))
    if raises_revision { put_offer(edit db, from) }
  })
}

test "a photo is removed only before the check, and that raises the revision" {
  rule = "a photo is removed only before the check, and that raises the revision"
  expect remove_photo(:submitted) == saved
  expect remove_photo(:submitted, raises_revision: false) == rule
  expect remove_photo(:checked(900)) == rule
}
