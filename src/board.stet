// The officers' board: the money, the ranking, and the work that's waiting.
import fields
import server/backend { User }
import ../share/fund { Fund }
import ../share/ranking { Bid, Mark, Ranked, nearest_rate }
import ../share/terms { Cost, Money }
import ./access { Caller }
import ./listing { Listed, listed }
import ./ranking_rules { is_the_ranking }
import ./roles { Role }
import ./state { State }

// `money_left` is what the marked offers above this one leave for it.
pub data RankingRow {
  place: Int,
  offer: Listed,
  cost: Cost,
  rate: Money,
  mark: Mark,
  money_left: Money,
}

pub RankingRow is fields.Fields

// The row as someone who reads the board would take it.
spec fn as_ranked(row: RankingRow) -> Ranked {
  Listed { number, beds, months, stage, .. } = row.offer
  bid = Bid { number, cost: row.cost, beds, months, is_held: stage is :countered(_, _) }
  Ranked { bid, mark: row.mark, money_left: row.money_left }
}

// An owner's note, and its position in the offer's history.
pub data Unread { offer: Listed, position: Int, at: Moment, text: Text }

pub data Board {
  fund: Fund,
  ranking: List<RankingRow>,
  to_check: List<Listed>,
  unread: List<Unread>,
}

// Everyone's first screen asks for this, and an owner gets none.
export query overview(user: User, db: State) -> Board? {
  claim if succeeds { (result is not none) == (user.role >= Role.officer.rank()) }
  claim if succeeds and result is some(board) {
    board.fund == db.fund
      and is_the_ranking(board.ranking.map(as_ranked), db)
      and every i in 0..board.ranking.size { board.ranking[i].place == i + 1 }
  }

  caller = access.reader(user)
  office = try caller.office()
  ranking = office.ranking(db)
  Board {
    fund: db.fund,
    ranking: List.filled_by(ranking.size, i => ranking_row(db, caller, i + 1, ranking[i])),
    to_check: office.unchecked(db).map(((number, offer)) => listed(db, caller, number, offer)),
    unread: office.unread(db)
      .map(((number, position)) => unread(db, caller, number, position))
      .sorted_by(it => it.at),
  }
}

fn ranking_row(db: State, caller: Caller, place: Int, row: Ranked) -> RankingRow {
  Bid { number, cost, beds, months, .. } = row.bid
  RankingRow {
    place,
    offer: listed(db, caller, number, caller.offer(db, number)),
    cost,
    rate: nearest_rate(cost, beds, months),
    mark: row.mark,
    money_left: row.money_left,
  }
}

fn unread(db: State, caller: Caller, number: Int, position: Int) -> Unread {
  event = caller.event(db, number, position)
  Unread {
    offer: listed(db, caller, number, caller.offer(db, number)),
    position,
    at: event.at,
    text: event.note,
  }
}

export query all_offers(user: User, db: State) -> List<Listed> {
  caller = access.reader(user)
  caller.as_office().all_offers(db).map(((number, offer)) => listed(db, caller, number, offer))
}
