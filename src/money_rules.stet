// The saved rules for the budget, and for the totals that count against it.
import server/saved_state
import ./common_rules { Author }
import ./state { State }

pub fn guard(before: State, after: State, edit tx: saved_state.Tx, author: Author) {
  kept_budget = tx.keeps_rule(
    "only an officer sets the budget",
    author.is_officer or after.fund.budget == before.fund.budget,
  )
  proved require kept_budget
}

pub fn guard_totals(before: State, after: State, edit checks: saved_state.Checks) {
  State { offers, fund, .. } = after

  kept_accepted = checks.keeps_rule(
    "the fund's total of accepted repairs is right",
    offers.total_change(before.offers, offer => offer.stage.accepted_cost().units)
      == i128(fund.accepted.units) - i128(before.fund.accepted.units),
  )
  proved require kept_accepted

  kept_held = checks.keeps_rule(
    "the fund's total of held money is right",
    offers.total_change(before.offers, offer => offer.stage.held_cost().units)
      == i128(fund.held.units) - i128(before.fund.held.units),
  )
  proved require kept_held

  kept_paid = checks.keeps_rule(
    "the fund's total of what was paid on canceled repairs is right",
    offers.total_change(before.offers, offer => offer.paid.units)
      == i128(fund.paid.units) - i128(before.fund.paid.units),
  )
  proved require kept_paid

  kept_within_budget = checks.keeps_rule(
    "accepted, held and paid money never together exceed the budget",
    fund == before.fund or fund.accepted + fund.held + fund.paid <= fund.budget,
  )
  proved require kept_within_budget
}
