// Proves that an owner learns nothing of the budget, beyond their own mark, and nothing of a
// household beyond its stays with them. Nothing calls this code.
import calls { CallError }
import error
import time
import extra/data_table { Query, ServerPage }
import server/backend { User }
import ../share/fund { Fund }
import ../share/terms { Months }
import ./board { Board }
import ./account
import ./household_list { ListedHousehold, Who }
import ./household_page { HouseholdPage }
import ./listing { Listed }
import ./offer { Offer, Step }
import ./offer_page { OfferPage }
import ./offers
import ./outlook { Outlook }
import ./roles { Role }
import ./rooms { Room }
import ./shelter { Agreement, StayLine }
import ./spending
import ./state { State }

type Outcome<T> = replied(T) | refused(CallError) | failed(error.Error)

fn outcome<T>(query: fn() -> T fails CallError | error.Error) -> Outcome<T> {
  :replied(query() catch failure {
    match failure {
      CallError(refusal) => return :refused(refusal)
      error.Error(fault) => return :failed(fault)
    }
  })
}

// The reply to each query that takes a `User` and the State, apart from `offer_page.standing`.
data Replies {
  name: Outcome<Text>,
  mine: Outcome<List<Listed>>,
  page: Outcome<OfferPage>,
  board: Outcome<Board?>,
  all_offers: Outcome<List<Listed>>,
  outlook: Outcome<Outlook?>,
  agreements: Outcome<List<Agreement>>,
  taken: Outcome<Map<Int, Int>>,
  stays: Outcome<List<StayLine>>,
  household: Outcome<HouseholdPage>,
  household_count: Outcome<Int>,
  households: Outcome<ServerPage<ListedHousehold>>,
  rooms: Outcome<List<Room>>,
}

// Whatever an owner might send with those queries.
pub data Asking { number: Int, months: Months, night: time.Date, who: Who, query: Query }

fn replies(user: User, db: State, now: Moment, asking: Asking) -> Replies {
  Asking { number, months, night, who, query } = asking
  Replies {
    name: outcome(() => account.my_name(user, db)),
    mine: outcome(() => offers.mine(user, db)),
    page: outcome(() => offer_page.get(user, db, now, number)),
    board: outcome(() => board.overview(user, db)),
    all_offers: outcome(() => board.all_offers(user, db)),
    outlook: outcome(() => outlook.of_offer(user, db, number, months)),
    agreements: outcome(() => shelter.agreements(user, db)),
    taken: outcome(() => shelter.taken(user, db, night)),
    stays: outcome(() => shelter.stays(user, db)),
    household: outcome(() => household_page.get(user, db, now, number)),
    household_count: outcome(() => household_list.count(user, db)),
    households: outcome(() => household_list.find(user, db, who, night, query)),
    rooms: outcome(() => rooms.find(user, db, now, number, night)),
  }
}

pub fn the_fund_changes_no_reply(
  edit db: State,
  user: User,
  now: Moment,
  asking: Asking,
  other_fund: Fund,
) -> ProofOnly<Bool> fails nothing {
  claim result

  if user.role >= Role.officer.rank() { return proof_only(true) }
  before = replies(user, db, now, asking)
  db.fund = other_fund
  after = replies(user, db, now, asking)
  proof_only(identical(before, after))
}

// The one query that's left tells an owner their mark, and nothing else in it depends on the fund.
pub fn the_fund_changes_no_place(
  edit db: State,
  user: User,
  number: Int,
  other_fund: Fund,
) -> ProofOnly<Bool> fails nothing {
  claim result

  before = outcome(() => offer_page.standing(user, db, number)?.place)
  db.fund = other_fund
  after = outcome(() => offer_page.standing(user, db, number)?.place)
  proof_only(identical(before, after))
}

// A step that's refused for money is told how much remains, so that mustn't happen to an owner.
// The invariants keep the fund within its budget.
pub fn no_owner_is_refused_for_money(offer: Offer, step: Step, now: Moment, fund: Fund) -> Bool
    fails nothing {
  claim result

  if step.action().party is :office or fund.accepted + fund.held + fund.paid > fund.budget {
    return true
  }

  next = offer.after(step, now) catch _ { return true }
  _ = spending.after_move(fund, offer, next) catch _ { return false }
  true
}

// The households and their stays could be anything at all. That changes only the list of stays on
// an offer's page, and `offer_page.get` says what's in that.
pub fn households_change_only_the_list_of_stays(
  edit db: State,
  user: User,
  now: Moment,
  asking: Asking,
  other: State,
) -> ProofOnly<Bool> fails nothing {
  claim result

  if user.role >= Role.officer.rank() { return proof_only(true) }
  before = without_stays(replies(user, db, now, asking))
  standing_before = outcome(() => offer_page.standing(user, db, asking.number))
  db.households = copy other.households
  db.particulars = copy other.particulars
  db.household_history = copy other.household_history
  db.stays = copy other.stays
  after = without_stays(replies(user, db, now, asking))
  standing_after = outcome(() => offer_page.standing(user, db, asking.number))
  proof_only(identical(before, after) and identical(standing_before, standing_after))
}

fn without_stays(take all: Replies) -> Replies {
  if edit all.page is :replied(page) { page.stays = [] }
  all
}
