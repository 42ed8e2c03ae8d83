// What the other files of saved rules have in common. Only `State.rules` may reach this code, since
// it looks inside private rows, and a claim in main.stet sees to that.
import server/private_rows { Private }
import server/store
import ./offer { Offer }
import ./state { State }

// Whoever made the change.
pub data Author { id: Text, is_officer: Bool }

pub fn Author.owns(self, offer: Offer) -> Bool { @id == offer.owner_id }
pub fn Author.may_judge(self, offer: Offer) -> Bool { @is_officer and @id != offer.owner_id }

pub fn inside<T: Copy + Owned>(stored: Private<T>) -> T {
  stored.read(private_rows.read_as(stored.owner)) else panic("that's its owner's reader")
}

// What this change added to the end of one offer's or household's history, if anything.
pub fn added_entry<T: store.Row + Copy + Owned>(
  before: store.Table<(Int, Int), Private<T>>,
  after: store.Table<(Int, Int), Private<T>>,
  number: Int,
) -> T? {
  key = (number, before.count_under(number))
  if before.has(key) { return none }
  inside(try after.get(key))
}

// Whether `rule` allows each edit to an offer that was already there.
pub fn all_edits(before: State, after: State, rule: fn(Offer, Offer) -> Bool) -> Bool {
  after.offers.all_changes(before.offers, (_, was, next) => match (was, next) {
    (some(earlier), some(later)) => rule(earlier, later)
    else => true
  })
}
