fn bid(number: Int, cost: Cost, beds: Beds = 1, months: Months = 1) -> Bid {
  Bid { number, cost, beds, months }
}

fn order(bids: List<Bid>) -> List<Int> { rank(bids, 0).map(row => row.bid.number) }

fn marks(bids: List<Bid>, remaining: Money) -> List<Mark> {
  rank(bids, remaining).map(row => row.mark)
}

expect rank([], 100).is_empty()
expect nearest_rate(1_000, 3, 1) == 333.33 and nearest_rate(1_000, 3, 2) == 166.67

test "the lowest cost per bed per month comes first, whatever the repair costs" {
  // These come to $250, $100 and $500.
  bids: List<Bid> = [
    bid(1, 12_000, beds: 8, months: 6),
    bid(2, 24_000, beds: 20, months: 12),
    bid(3, 3_000, beds: 2, months: 3),
  ]
  expect order(bids) == [2, 1, 3]
}

test "a tie goes to the earlier offer, however they're listed" {
  expect order([bid(7, 100), bid(3, 600, beds: 2, months: 3), bid(5, 200, months: 2)]) == [3, 5, 7]
}

test "rates that round to the same cent aren't a tie" {
  expect order([bid(1, 1_000, beds: 3), bid(2, 333.33)]) == [2, 1]
  largest = bid(1, 100_000_000, beds: 1_000, months: 120)
  expect order([largest, Bid { ..largest, number: 2, cost: 99_999_999.99 }]) == [2, 1]
}

test "an offer that's too dear is passed over, and a later one may still fit exactly" {
  bids: List<Bid> = [bid(1, 60, beds: 60), bid(2, 50, beds: 25), bid(3, 40), bid(4, 40)]
  expect marks(bids, 100) == [:fits, :too_dear, :fits, :too_dear]
  expect rank(bids, 100).map(row => row.money_left) == [100, 40, 40, 0]
}

test "money that's held for an offer isn't counted against it again" {
  expect marks([Bid { ..bid(1, 60), is_held: true }, bid(2, 70)], 70) == [:held, :fits]
}
