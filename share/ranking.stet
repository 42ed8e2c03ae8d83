// Which offers buy the most shelter for the money, and which of them the money reaches.
import ./terms { Beds, Cost, Money, Months }

// A checked offer. `is_held` says that its money is already set aside for a counter.
pub data Bid { number: Int, cost: Cost, beds: Beds, months: Months, is_held: Bool = false }

pub type Mark = fits | too_dear | held

// `money_left` is what the marked offers above this one leave for it.
pub data Ranked { bid: Bid, mark: Mark, money_left: Money }

// The cost per bed per month, to the nearest cent. It's only for showing, and never for ranking.
pub fn nearest_rate(cost: Cost, beds: Beds, months: Months) -> Money {
  claim 2 * (result.units * (beds * months) - cost.units).abs() <= beds * months

  cost.div(beds * months, :half_up)
}

// Multiplying across compares the two rates exactly, where dividing would round them.
fn goes_before(a: Bid, b: Bid) -> Bool {
  a_scaled = a.cost.units * (b.beds * b.months)
  b_scaled = b.cost.units * (a.beds * a.months)
  a_scaled < b_scaled or (a_scaled == b_scaled and a.number < b.number)
}

// The brief's order, written apart from the code that sorts.
pub spec fn is_in_order(upper: Bid, lower: Bid) -> Bool {
  saving =
    lower.cost.units * (upper.beds * upper.months) - upper.cost.units * (lower.beds * lower.months)
  saving > 0 or (saving == 0 and upper.number <= lower.number)
}

// For the fractions x/p, y/q and z/r: two steps that don't go down add up to one that doesn't, and
// that's level only if both are.
proof fn fractions_chain(x: Int, p: Int, y: Int, q: Int, z: Int, r: Int) {
  require p > 0, q > 0, r > 0
  claim if x * q <= y * p and y * r <= z * q {
    x * r <= z * p and (x * r == z * p) == (x * q == y * p and y * r == z * q)
  }

  prove (z * p - x * r) * q == (y * p - x * q) * r + (z * q - y * r) * p
}

// If a goes before c, then any b goes after a or before c. A sort relies on that.
proof fn order_has_no_gaps(a: Bid, b: Bid, c: Bid) {
  claim if goes_before(a, c) { goes_before(a, b) or goes_before(b, c) }

  fractions_chain(
    c.cost.units,
    c.beds * c.months,
    b.cost.units,
    b.beds * b.months,
    a.cost.units,
    a.beds * a.months,
  )
}

fn in_order(take bids: List<Bid>) -> List<Bid> {
  claim is_permutation(result, old bids)
  claim every i in 0..result.size {
    every j in i + 1..result.size { is_in_order(result[i], result[j]) }
  }

  prove every a: Bid, b: Bid, c: Bid {
    if goes_before(a, c) { goes_before(a, b) or goes_before(b, c) }
  } by {
    order_has_no_gaps(a, b, c)
  }

  bids.sort_with(goes_before)
  bids
}

spec fn marked_cents(rows: [Ranked]) -> Int {
  rows.sum(row => if row.mark is :fits { row.bid.cost.units } else { 0 })
}

// Whether each row has the mark that the brief gives it.
pub spec fn is_marked_in_order(rows: [Ranked], remaining: Money) -> Bool {
  every i in 0..rows.size {
    row = rows[i]
    row.money_left.units == remaining.units - marked_cents(rows[..i])
      and (row.mark is :held) == row.bid.is_held
      and (row.mark is :fits) == (not row.bid.is_held and row.bid.cost <= row.money_left)
  }
}

pub fn rank(bids: List<Bid>, remaining: Money) -> List<Ranked> {
  require remaining >= 0

  claim is_permutation(result.map(row => row.bid), bids)
  claim every i in 0..result.size {
    every j in i + 1..result.size { is_in_order(result[i].bid, result[j].bid) }
  }

  claim result.map(row => row.bid) == in_order(bids)  // So the money moves no offer's place.
  claim is_marked_in_order(result, remaining)

  // An officer can accept every marked offer, and is then left with too little for any other.
  claim marked_cents(result) <= remaining.units
  claim every row in result {
    if row.mark is :too_dear { row.bid.cost.units > remaining.units - marked_cents(result) }
  }

  ordered = in_order(bids)
  var rows = List<Ranked>(), money_left = remaining
  for done, bid in ordered {
    invariant rows.map(row => row.bid) == ordered[..done]
    invariant money_left >= 0 and money_left.units == remaining.units - marked_cents(rows)
    invariant is_marked_in_order(rows, remaining)
    invariant every row in rows {
      if row.mark is :too_dear { row.bid.cost > money_left }
    }

    mark = mark_for(bid, money_left)
    rows.push(Ranked { bid, mark, money_left })
    if mark is :fits { money_left -= bid.cost }
  }

  rows
}

fn mark_for(bid: Bid, money_left: Money) -> Mark {
  if bid.is_held { :held } else if bid.cost <= money_left { :fits } else { :too_dear }
}
