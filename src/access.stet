// Who may see and do what. Queries and mutations get their rows from these functions, and don't
// test the user themselves.
import calls
import server/backend { User }
import ./offer { Offer }
import ./roles { Role }
import ./state { State }

pub fn is_officer(user: User) -> Bool { user.role >= Role.officer.rank() }

// An officer sees every rival's price, so they can't bid too.
pub fn check_may_offer(user: User) {
  if is_officer(user) {
    fail calls.forbidden("Officers decide on offers, so they can't make one.")
  }
}

// The user's own offers with their numbers, oldest first.
pub fn own_offers(db: State, user: User) -> List<(Int, Offer)> {
  db.offers.all_with_key(it => it.owner, user.id).to_list()
}
