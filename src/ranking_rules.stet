// What the ranking has to be, given the saved offers and the fund. This judges the code that finds
// and ranks them, so it's written apart from that and doesn't call it.
import ../share/ranking { Bid, Ranked, is_in_order, is_marked_in_order }
import ./state { State }

pub spec fn is_the_ranking(rows: [Ranked], db: State) -> Bool {
  has_every_checked_offer(rows.map(row => row.bid), db)
    and every row in rows { is_saved(row.bid, db) }
    and every i in 0..rows.size {
      every j in i + 1..rows.size {
        is_in_order(rows[i].bid, rows[j].bid) and rows[i].bid.number != rows[j].bid.number
      }
    }
    and is_marked_in_order(rows, db.fund.budget - db.fund.accepted - db.fund.held - db.fund.paid)
}

pub spec fn has_every_checked_offer(bids: [Bid], db: State) -> Bool {
  every number: Int {
    if db.offers.row(number)?.stage is some(:checked(_) | :countered(_, _)) {
      any bid in bids { bid.number == number }
    }
  }
}

// Whether the bid has the checked estimate, beds and months of the offer with its number.
pub spec fn is_saved(bid: Bid, db: State) -> Bool {
  db.offers.row(bid.number) is some(offer)
    and offer.stage is :checked(cost) | :countered(cost, _)
    and bid.cost == cost
    and bid.beds == offer.terms.beds
    and bid.months == offer.terms.months
    and bid.is_held == (offer.stage is :countered(_, _))
}
