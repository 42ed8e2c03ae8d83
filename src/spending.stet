// Whether there's money for a step, or room for a smaller budget.
import calls
import ../share/fund { Budget, Fund }
import ../share/terms { dollars }
import ./offer { Offer }

// Returns the fund after one offer has changed from `was` to `next`.
pub fn after_move(fund: Fund, was: Offer, next: Offer) -> Fund {
  // The rules would all hold if every step were refused, so this says exactly when one goes ahead.
  // An owner's yes only turns held money into accepted money, so it always does.
  claim succeeds
    == (next.stage.accepted_cost() + next.stage.held_cost() + next.paid
      <= was.stage.accepted_cost() + was.stage.held_cost() + was.paid + fund.remaining())

  accepted = fund.accepted - was.stage.accepted_cost() + next.stage.accepted_cost()
  held = fund.held - was.stage.held_cost() + next.stage.held_cost()
  paid = fund.paid - was.paid + next.paid
  if accepted + held + paid > fund.budget {
    fail calls.invalid(
      "This repair costs {dollars(next.stage.accepted_cost() + next.stage.held_cost())}, but only {dollars(fund.remaining())} of the budget remains."
    )
  }

  Fund { budget: fund.budget, accepted, held, paid }
}

pub fn with_budget(fund: Fund, budget: Budget) -> Fund {
  claim succeeds == (budget >= fund.accepted + fund.held + fund.paid)

  spoken_for = fund.accepted + fund.held + fund.paid
  if budget < spoken_for {
    fail calls.invalid(
      "The budget can't be less than the {dollars(spoken_for)} that's accepted, held for counters or paid on canceled repairs."
    )
  }

  Fund { ..fund, budget }
}
