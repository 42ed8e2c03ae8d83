// The saved rules for how an offer that's already there may change. These judge the code in
// offer.stet and access.stet, so they're written apart from it and don't call it.
import time
import server/saved_state
import ../share/terms { Months, Terms }
import ./common_rules { Author, all_edits }
import ./offer { Offer }
import ./state { State }

pub fn guard(before: State, after: State, edit tx: saved_state.Tx, author: Author) {
  guard_deals(before, after, edit tx, author)
  guard_opening_days(before, after, edit tx, author)
  guard_stages(before, after, edit tx, author)

  // This function needs a rule of its own, as `State.rules` does.
  kept_revisions = tx.keeps_rule(
    "an offer's revision goes up whenever it changes",
    all_edits(before, after, (was, next) => next.revision > was.revision),
  )
  proved require kept_revisions
}

// How an offer becomes a deal, and what then stays as it is.
fn guard_deals(before: State, after: State, edit tx: saved_state.Tx, author: Author) {
  kept_terms = tx.keeps_rule(
    "only its owner changes an offer's terms, or adds months to it",
    all_edits(before, after, (was, next) => respects_terms(was, next, author)),
  )
  proved require kept_terms

  kept_checks = tx.keeps_rule(
    "a checked estimate comes from another officer, and is for the offer as they checked it",
    all_edits(before, after, (was, next) => respects_check(was, next, author)),
  )
  proved require kept_checks

  kept_consent = tx.keeps_rule(
    "a deal needs both the office and the owner",
    all_edits(before, after, (was, next) => has_consent(was, next, author)),
  )
  proved require kept_consent

  kept_estimates = tx.keeps_rule(
    "no new deal is below its owner's estimate, unless they agreed to that figure",
    all_edits(before, after, (was, next) => respects_estimate(was, next, author)),
  )
  proved require kept_estimates

  kept_deals = tx.keeps_rule(
    "what was accepted can only be canceled whole, by an officer",
    all_edits(before, after, (was, next) => respects_deal(was, next, author)),
  )
  proved require kept_deals
}

fn guard_opening_days(before: State, after: State, edit tx: saved_state.Tx, author: Author) {
  kept_months_given = tx.keeps_rule(
    "a deal whose months are over is never reopened",
    all_edits(before, after, (was, next) => respects_months_given(was, next, tx.now)),
  )
  proved require kept_months_given

  kept_nights = tx.keeps_rule(
    "once an opening day is over, the nights change only by the owner's yes",
    all_edits(before, after, (was, next) => respects_nights(was, next, author, tx.now)),
  )
  proved require kept_nights

  kept_a_night = tx.keeps_rule(
    "no officer sets or asks for an opening day whose months are already over",
    all_edits(before, after, (was, next) => leaves_a_night(was, next, author, tx.now)),
  )
  proved require kept_a_night
}

// How an offer is closed, or goes back a stage.
fn guard_stages(before: State, after: State, edit tx: saved_state.Tx, author: Author) {
  kept_payments = tx.keeps_rule(
    "what was paid is given once, on canceling, and is at most the repair's cost",
    all_edits(before, after, (was, next) => respects_payment(was, next)),
  )
  proved require kept_payments

  kept_closing = tx.keeps_rule(
    "only its owner withdraws an offer, only another officer turns it down, and closing is final",
    all_edits(before, after, (was, next) => respects_closing(was, next, author)),
  )
  proved require kept_closing

  kept_progress = tx.keeps_rule(
    "only its owner takes an offer's check away, and only the two sides end a counter",
    all_edits(before, after, (was, next) => respects_progress(was, next, author)),
  )
  proved require kept_progress
}

// Whether the offer went from a counter to a deal on just what the counter asked.
fn is_agreement(was: Offer, next: Offer) -> Bool {
  was.stage is :countered(cost, months)
    and next.stage is :accepted(deal)
    and deal.cost == cost
    and next.terms == Terms { ..was.terms, months }
}

// Whether the deal's request has been answered, with either its day or the old one.
fn is_answer(was: Offer, next: Offer) -> Bool {
  was.stage is :accepted(deal)
    and deal.request is some(asked)
    and next.stage is :accepted(kept)
    and kept.request is none
    and (kept.opens == asked.opens or kept.opens == deal.opens)
}

fn respects_terms(was: Offer, next: Offer, author: Author) -> Bool {
  next.terms == was.terms or author.owns(was)
}

pub fn keeps_bid(was: Offer, next: Offer) -> Bool {
  next.terms == was.terms or is_agreement(was, next)
}

fn respects_check(was: Offer, next: Offer, author: Author) -> Bool {
  cost = next.stage.checked_cost() else return true
  (was.stage.checked_cost() == cost or author.may_judge(was))
    and (next.terms == was.terms or is_agreement(was, next))
}

fn has_consent(was: Offer, next: Offer, author: Author) -> Bool {
  if next.stage == was.stage { return true }
  match (was.stage, next.stage) {
    (:checked(checked), :countered(cost, months)) => author.may_judge(was)
      and cost == checked
      and months >= was.terms.months
      and (months > was.terms.months or cost < was.terms.estimate)
    (:checked(checked), :accepted(deal)) =>
      author.may_judge(was) and deal.cost == checked and next.terms == was.terms
    (:countered(_, _), :accepted(_)) => author.owns(was) and is_agreement(was, next)
    (:accepted(_), :accepted(_)) => true
    (_, :countered(_, _) | :accepted(_)) => false
    // An offer that has been withdrawn can't be brought back and then accepted.
    (:withdrawn | :turned_down | :canceled, _) => false
    else => true
  }
}

// An owner's estimate is their yes to that much or more. Any less has to be in a counter that they
// agreed to.
fn respects_estimate(was: Offer, next: Offer, author: Author) -> Bool {
  :accepted(deal) = next.stage else return true
  was.stage is :accepted(_)
    or deal.cost >= was.terms.estimate
    or (author.owns(was) and is_agreement(was, next))
}

fn respects_deal(was: Offer, next: Offer, author: Author) -> Bool {
  :accepted(deal) = was.stage else return true
  (author.may_judge(was) or (author.owns(was) and is_answer(was, next)))
    and next.terms == was.terms
    and (next.stage is :canceled or (next.stage is :accepted(kept) and kept.cost == deal.cost))
}

// Once the opening day is over in every time zone, the owner may have given some of the nights.
fn respects_nights(was: Offer, next: Offer, author: Author, at: Moment) -> Bool {
  :accepted(deal) = was.stage else return true
  first_night = deal.opens else return true
  if time.date(at - 12h) <= first_night { return true }
  next.stage is :accepted(kept)
    and next.terms.months == was.terms.months
    and (kept.opens == deal.opens or (author.owns(was) and is_answer(was, next)))
}

// Once the last night is over in every time zone, the owner owes nothing more, and the money is
// spent.
fn respects_months_given(was: Offer, next: Offer, at: Moment) -> Bool {
  :accepted(deal) = was.stage else return true
  free_from = deal.opens?.plus_months(was.terms.months) else return true
  time.date(at - 12h) < free_from or next.stage == was.stage
}

// A new opening day, or one that's newly asked for, has to leave a night that can still be given.
// A request may wait, so its owner's yes isn't judged by this.
fn leaves_a_night(was: Offer, next: Offer, author: Author, at: Moment) -> Bool {
  :accepted(deal) = next.stage else return true
  (opens, request) = if was.stage is :accepted(earlier) {
    (earlier.opens, earlier.request)
  } else {
    (none, none)
  }

  is_agreed = author.owns(was) and is_answer(was, next)
  (deal.opens == opens or is_agreed or not is_used_up(deal.opens, next.terms.months, at))
    and (deal.request == request or not is_used_up(deal.request?.opens, next.terms.months, at))
}

fn is_used_up(opens: time.Date?, months: Months, at: Moment) -> Bool {
  opens?.plus_months(months) is some(free_from) and free_from <= time.date(at - 12h)
}

fn respects_payment(was: Offer, next: Offer) -> Bool {
  next.paid == was.paid
    or (was.stage is :accepted(deal) and next.stage is :canceled and next.paid <= deal.cost)
}

fn respects_closing(was: Offer, next: Offer, author: Author) -> Bool {
  if was.stage is :withdrawn | :turned_down | :canceled { return next == was }
  match next.stage {
    :withdrawn => author.owns(was) and was.stage is :submitted | :checked(_) | :countered(_, _)
    :turned_down => author.may_judge(was) and was.stage is :submitted | :checked(_)
    :canceled => author.may_judge(was) and was.stage is :accepted(deal) and deal.opens is none
    else => true
  }
}

// An offer goes back a stage when its owner edits it, or a counter is declined or taken back.
fn respects_progress(was: Offer, next: Offer, author: Author) -> Bool {
  match (was.stage, next.stage) {
    (:checked(_), :submitted) => author.owns(was)
    (:countered(_, _), :submitted) => false
    (:countered(cost, _), :checked(kept)) =>
      kept == cost and (author.owns(was) or author.may_judge(was))
    else => true
  }
}
