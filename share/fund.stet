// The office's money.
import json { Json }
import ./terms { Money }

pub type Budget = Money
  where 0 <= it <= 10_000_000_000, "Enter an amount from $0 to $10,000,000,000."

// `accepted` is the cost of the accepted repairs, and `held` that of the unanswered counters.
// `paid` is what was paid out on repairs that were then canceled.
pub data Fund { budget: Budget = 0, accepted: Budget = 0, held: Budget = 0, paid: Budget = 0 }

// Officers are sent all of it.
pub Fund is Json

pub fn Fund.remaining(self) -> Money {
  // The claim on when a step is refused for money is written with this.
  claim result + @accepted + @held + @paid == @budget

  @budget - @accepted - @held - @paid
}
