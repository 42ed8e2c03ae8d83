// Proves that an owner learns nothing of the budget, beyond their own mark. Nothing calls this
// code.
import calls { CallError }
import error
import server/backend { User }
import ../share/fund { Fund }
import ../share/terms { Months }
import ./board { Board }
import ./account
import ./listing { Listed }
import ./offer { Offer, Step }
import ./offer_page { OfferPage }
import ./offers
import ./outlook { Outlook }
import ./roles { Role }
import ./shelter { Agreement }
import ./spending
import ./state { State }

type Outcome<T> = replied(T) | refused(CallError) | failed(error.Error)

fn outcome<T>(query: fn() -> T fails CallError | error.Error) -> Outcome<T> {
  :replied(query() catch failure {
    match failure {
      CallError(refusal) => return :refused(refusal)
      error.Error(fault) => return :failed(fault)
    }
  })
}

// The reply to each query that takes a `User` and the State, apart from `offer_page.standing`.
data Replies {
  name: Outcome<Text>,
  mine: Outcome<List<Listed>>,
  page: Outcome<OfferPage>,
  board: Outcome<Board?>,
  all_offers: Outcome<List<Listed>>,
  outlook: Outcome<Outlook?>,
  agreements: Outcome<List<Agreement>>,
}

fn replies(user: User, db: State, now: Moment, number: Int, months: Months) -> Replies {
  Replies {
    name: outcome(() => account.my_name(user, db)),
    mine: outcome(() => offers.mine(user, db)),
    page: outcome(() => offer_page.get(user, db, now, number)),
    board: outcome(() => board.overview(user, db)),
    all_offers: outcome(() => board.all_offers(user, db)),
    outlook: outcome(() => outlook.of_offer(user, db, number, months)),
    agreements: outcome(() => shelter.agreements(user, db)),
  }
}

pub fn the_fund_changes_no_reply(
  edit db: State,
  user: User,
  now: Moment,
  number: Int,
  months: Months,
  other_fund: Fund,
) -> ProofOnly<Bool> fails nothing {
  claim result

  if user.role >= Role.officer.rank() { return proof_only(true) }
  before = replies(user, db, now, number, months)
  db.fund = other_fund
  after = replies(user, db, now, number, months)
  proof_only(identical(before, after))
}

// The one query that's left tells an owner their mark, and nothing else in it depends on the fund.
pub fn the_fund_changes_no_place(
  edit db: State,
  user: User,
  number: Int,
  other_fund: Fund,
) -> ProofOnly<Bool> fails nothing {
  claim result

  before = outcome(() => offer_page.standing(user, db, number)?.place)
  db.fund = other_fund
  after = outcome(() => offer_page.standing(user, db, number)?.place)
  proof_only(identical(before, after))
}

// A step that's refused for money is told how much remains, so that mustn't happen to an owner.
// The invariants keep the fund within its budget.
pub fn no_owner_is_refused_for_money(offer: Offer, step: Step, now: Moment, fund: Fund) -> Bool
    fails nothing {
  claim result

  if step.action().party is :office or fund.accepted + fund.held + fund.paid > fund.budget {
    return true
  }

  next = offer.after(step, now) catch _ { return true }
  _ = spending.after_move(fund, offer, next) catch _ { return false }
  true
}
