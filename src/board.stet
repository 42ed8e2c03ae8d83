// The officers' board: the money, the ranking, and the estimates that are waiting for a check.
import fields
import server/backend { User }
import ../share/fund { Fund }
import ../share/ranking { Mark, nearest_rate }
import ../share/terms { Cost, Money }
import ./access
import ./listing { Listed, listed }
import ./state { State }

// `money_left` is what the marked offers above this one leave for it.
pub data Placed {
  place: Int,
  offer: Listed,
  cost: Cost,
  rate: Money,
  mark: Mark,
  money_left: Money,
}

pub Placed is fields.Fields

pub data Board { fund: Fund, ranking: List<Placed>, to_check: List<Listed> }

// Everyone's first screen asks for this, and an owner gets none.
export query overview(user: User, db: State) -> Board? {
  caller = access.reader(user)
  office = try caller.office()
  var ranking = List<Placed>()
  for index, row in office.ranking(db) {
    bid = row.bid
    ranking.push(Placed {
      place: index + 1,
      offer: listed(db, caller, bid.number, caller.offer(db, bid.number)),
      cost: bid.cost,
      rate: nearest_rate(bid.cost, bid.beds, bid.months),
      mark: row.mark,
      money_left: row.money_left,
    })
  }

  to_check = office.unchecked(db).map(((number, offer)) => listed(db, caller, number, offer))
  Board { fund: db.fund, ranking, to_check }
}

export query all_offers(user: User, db: State) -> List<Listed> {
  caller = access.reader(user)
  caller.as_office().all_offers(db).map(((number, offer)) => listed(db, caller, number, offer))
}
