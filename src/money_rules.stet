// The saved rules that the fund's totals agree with the offers. state.stet holds those totals to
// the budget.
import server/saved_state
import ./state { State }

pub fn guard_totals(before: State, after: State, edit checks: saved_state.Checks) {
  State { offers, fund, .. } = after

  kept_accepted = checks.keeps_rule(
    "the fund's total of accepted repairs is right",
    offers.total_change(before.offers, offer => offer.stage.accepted_cost().units)
      == i128(fund.accepted.units) - i128(before.fund.accepted.units),
  )
  proved require kept_accepted

  kept_held = checks.keeps_rule(
    "the fund's total of held money is right",
    offers.total_change(before.offers, offer => offer.stage.held_cost().units)
      == i128(fund.held.units) - i128(before.fund.held.units),
  )
  proved require kept_held

  kept_paid = checks.keeps_rule(
    "the fund's total of what was paid on canceled repairs is right",
    offers.total_change(before.offers, offer => offer.paid.units)
      == i128(fund.paid.units) - i128(before.fund.paid.units),
  )
  proved require kept_paid
}
