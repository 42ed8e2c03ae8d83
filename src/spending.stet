// Whether there's money for a step, or room for a smaller budget.
import calls
import ../share/fund { Budget, Fund }
import ../share/stage { Stage }
import ../share/terms { dollars }

// Returns the fund after one offer has gone from the stage `was` to the stage `now`.
pub fn after_move(fund: Fund, was: Stage, now: Stage) -> Fund {
  // The rules would all hold if every step were refused, so this says exactly when one goes ahead.
  // An owner's yes only turns held money into accepted money, so it always does.
  claim succeeds
    == (now.accepted_cost() + now.held_cost()
      <= was.accepted_cost() + was.held_cost() + fund.remaining())

  accepted = fund.accepted - was.accepted_cost() + now.accepted_cost()
  held = fund.held - was.held_cost() + now.held_cost()
  if accepted + held > fund.budget {
    fail calls.invalid(
      "This repair costs {dollars(now.accepted_cost() + now.held_cost())}, but only {dollars(fund.remaining())} of the budget remains."
    )
  }

  Fund { budget: fund.budget, accepted, held }
}

pub fn with_budget(fund: Fund, budget: Budget) -> Fund {
  claim succeeds == (budget >= fund.accepted + fund.held)

  promised = fund.accepted + fund.held
  if budget < promised {
    fail calls.invalid(
      "The budget can't be less than the {dollars(promised)} that's accepted or held for counters."
    )
  }

  Fund { ..fund, budget }
}
