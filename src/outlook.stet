// What accepting or countering an offer would do, for an officer to see before they decide.
import server/backend { User }
import ../share/ranking { Bid, Ranked, rank }
import ../share/stage { Stage }
import ../share/terms { Money, Months }
import ./access
import ./offer { Offer }
import ./same_address
import ./state { State }

// Another offer that's accepted or countered.
pub data Promised { key number: Int, property: Text, repair: Text, stage: Stage }

// `place` is where the offer would rank with the months that were asked about. `pushed_out` names
// the marked offers that would lose their mark.
pub data Outlook {
  remaining: Money,
  place: Int,
  pushed_out: List<Text>,
  same_address: List<Promised>,
}

export query of_offer(user: User, db: State, number: Int, months: Months) -> Outlook? {
  caller = access.reader(user)
  office = caller.as_office()
  ranking = office.ranking(db)
  chosen = (try ranking.first_where(row => row.bid.number == number and not row.bid.is_held)).bid
  remaining = db.fund.remaining()
  others = ranking.map(row => row.bid).filter(bid => bid.number != number)
  Outlook {
    remaining,
    place: place_among(others, Bid { ..chosen, months }),
    pushed_out: pushed_out(ranking, others, remaining - chosen.cost)
      .map(other => caller.offer(db, other).terms.property),
    same_address: same_address.others(db, caller, number)
      .map(other => promised(other, caller.offer(db, other))),
  }
}

fn promised(number: Int, offer: Offer) -> Promised {
  Promised {
    number,
    property: offer.terms.property,
    repair: offer.terms.repair,
    stage: offer.stage,
  }
}

fn place_among(others: List<Bid>, bid: Bid) -> Int {
  rows = rank(others + [bid], 0)
  (rows.find_where(row => row.bid == bid) else panic("no bid is dropped")) + 1
}

// The numbers of the offers that are marked in `ranking`, but wouldn't be with only `left` to
// spend.
fn pushed_out(ranking: [Ranked], others: List<Bid>, left: Money) -> List<Int> {
  if left < 0 { return [] }
  marked = Set.of(ranking.filter(row => row.mark is :fits).map(row => row.bid.number))
  rank(others, left)
    .filter(row => row.mark is :too_dear and marked.has(row.bid.number))
    .map(row => row.bid.number)
}
