// The saved rules for how an offer that's already there may change. These judge the code in
// offer.stet and access.stet, so they're written apart from it and don't call it.
import time
import server/saved_state
import ../share/terms { Months, Terms }
import ./common_rules { Author, all_edits }
import ./offer { Offer }
import ./state { State }

pub fn guard(before: State, after: State, edit tx: saved_state.Tx, author: Author) {
  guard_deals(before, after, edit tx, author)
  guard_opening_days(before, after, edit tx, author)
  guard_stages(before, after, edit tx, author)
}

// How an offer becomes a deal, and what then stays as it is.
fn guard_deals(before: State, after: State, edit tx: saved_state.Tx, author: Author) {
  kept_terms = tx.keeps_rule(
    "only its owner changes an offer's terms, or adds months to it",
    all_edits(before, after, (was, now) => respects_terms(was, now, author)),
  )
  proved require kept_terms

  kept_checks = tx.keeps_rule(
    "a checked estimate comes from another officer, and is for the offer as they checked it",
    all_edits(before, after, (was, now) => respects_check(was, now, author)),
  )
  proved require kept_checks

  kept_consent = tx.keeps_rule(
    "a deal needs both the office and the owner",
    all_edits(before, after, (was, now) => has_consent(was, now, author)),
  )
  proved require kept_consent

  kept_estimates = tx.keeps_rule(
    "no new deal is below its owner's estimate, unless they agreed to that figure",
    all_edits(before, after, (was, now) => respects_estimate(was, now, author)),
  )
  proved require kept_estimates

  kept_deals = tx.keeps_rule(
    "what was accepted can only be canceled whole, by an officer",
    all_edits(before, after, (was, now) => respects_deal(was, now, author)),
  )
  proved require kept_deals
}

fn guard_opening_days(before: State, after: State, edit tx: saved_state.Tx, author: Author) {
  kept_months_given = tx.keeps_rule(
    "a deal whose months are over is never reopened",
    all_edits(before, after, (was, now) => respects_months_given(was, now, tx.now)),
  )
  proved require kept_months_given

  kept_nights = tx.keeps_rule(
    "once an opening day is over, the nights change only by the owner's yes",
    all_edits(before, after, (was, now) => respects_nights(was, now, author, tx.now)),
  )
  proved require kept_nights

  kept_a_night = tx.keeps_rule(
    "no officer sets or asks for an opening day whose months are already over",
    all_edits(before, after, (was, now) => leaves_a_night(was, now, author, tx.now)),
  )
  proved require kept_a_night
}

// How an offer is closed or goes back a stage, and that every change shows in its revision.
fn guard_stages(before: State, after: State, edit tx: saved_state.Tx, author: Author) {
  kept_payments = tx.keeps_rule(
    "what was paid is given once, on canceling, and is at most the repair's cost",
    all_edits(before, after, (was, now) => respects_payment(was, now)),
  )
  proved require kept_payments

  kept_closing = tx.keeps_rule(
    "only its owner withdraws an offer, only another officer turns it down, and closing is final",
    all_edits(before, after, (was, now) => respects_closing(was, now, author)),
  )
  proved require kept_closing

  kept_progress = tx.keeps_rule(
    "only its owner takes an offer's check away, and only the two sides end a counter",
    all_edits(before, after, (was, now) => respects_progress(was, now, author)),
  )
  proved require kept_progress

  kept_revisions = tx.keeps_rule(
    "an offer's revision goes up whenever it changes",
    all_edits(before, after, (was, now) => now.revision > was.revision),
  )
  proved require kept_revisions
}

// Whether the offer went from a counter to a deal on just what the counter asked.
fn is_agreement(was: Offer, now: Offer) -> Bool {
  was.stage is :countered(cost, months)
    and now.stage is :accepted(deal)
    and deal.cost == cost
    and now.terms == Terms { ..was.terms, months }
}

// Whether the deal's request has been answered, with either its day or the old one.
fn is_answer(was: Offer, now: Offer) -> Bool {
  was.stage is :accepted(deal)
    and deal.request is some(asked)
    and now.stage is :accepted(kept)
    and kept.request is none
    and (kept.opens == asked.opens or kept.opens == deal.opens)
}

fn respects_terms(was: Offer, now: Offer, author: Author) -> Bool {
  now.terms == was.terms or author.owns(was)
}

pub fn keeps_bid(was: Offer, now: Offer) -> Bool {
  now.terms == was.terms or is_agreement(was, now)
}

fn respects_check(was: Offer, now: Offer, author: Author) -> Bool {
  cost = now.stage.checked_cost() else return true
  (was.stage.checked_cost() == cost or author.may_judge(was))
    and (now.terms == was.terms or is_agreement(was, now))
}

fn has_consent(was: Offer, now: Offer, author: Author) -> Bool {
  if now.stage == was.stage { return true }
  match (was.stage, now.stage) {
    (:checked(checked), :countered(cost, months)) => author.may_judge(was)
      and cost == checked
      and months >= was.terms.months
      and (months > was.terms.months or cost < was.terms.estimate)
    (:checked(checked), :accepted(deal)) =>
      author.may_judge(was) and deal.cost == checked and now.terms == was.terms
    (:countered(_, _), :accepted(_)) => author.owns(was) and is_agreement(was, now)
    (:accepted(_), :accepted(_)) => true
    (_, :countered(_, _) | :accepted(_)) => false
    // An offer that has been withdrawn can't be brought back and then accepted.
    (:withdrawn | :turned_down | :canceled, _) => false
    else => true
  }
}

// An owner's estimate is their yes to that much or more. Any less has to be in a counter that they
// agreed to.
fn respects_estimate(was: Offer, now: Offer, author: Author) -> Bool {
  :accepted(deal) = now.stage else return true
  was.stage is :accepted(_)
    or deal.cost >= was.terms.estimate
    or (author.owns(was) and is_agreement(was, now))
}

fn respects_deal(was: Offer, now: Offer, author: Author) -> Bool {
  :accepted(deal) = was.stage else return true
  (author.may_judge(was) or (author.owns(was) and is_answer(was, now)))
    and now.terms == was.terms
    and (now.stage is :canceled or (now.stage is :accepted(kept) and kept.cost == deal.cost))
}

// Once the opening day is over in every time zone, the owner may have given some of the nights.
fn respects_nights(was: Offer, now: Offer, author: Author, at: Moment) -> Bool {
  :accepted(deal) = was.stage else return true
  first_night = deal.opens else return true
  if time.date(at - 12h) <= first_night { return true }
  now.stage is :accepted(kept)
    and now.terms.months == was.terms.months
    and (kept.opens == deal.opens or (author.owns(was) and is_answer(was, now)))
}

// Once the last night is over in every time zone, the owner owes nothing more, and the money is
// spent.
fn respects_months_given(was: Offer, now: Offer, at: Moment) -> Bool {
  :accepted(deal) = was.stage else return true
  free_from = deal.opens?.plus_months(was.terms.months) else return true
  time.date(at - 12h) < free_from or now.stage == was.stage
}

// A new opening day, or one that's newly asked for, has to leave a night that can still be given.
// A request may wait, so its owner's yes isn't judged by this.
fn leaves_a_night(was: Offer, now: Offer, author: Author, at: Moment) -> Bool {
  :accepted(deal) = now.stage else return true
  (opens, request) = if was.stage is :accepted(earlier) {
    (earlier.opens, earlier.request)
  } else {
    (none, none)
  }

  is_agreed = author.owns(was) and is_answer(was, now)
  (deal.opens == opens or is_agreed or not is_used_up(deal.opens, now.terms.months, at))
    and (deal.request == request or not is_used_up(deal.request?.opens, now.terms.months, at))
}

fn is_used_up(opens: time.Date?, months: Months, at: Moment) -> Bool {
  opens?.plus_months(months) is some(free_from) and free_from <= time.date(at - 12h)
}

fn respects_payment(was: Offer, now: Offer) -> Bool {
  now.paid == was.paid
    or (was.stage is :accepted(deal) and now.stage is :canceled and now.paid <= deal.cost)
}

fn respects_closing(was: Offer, now: Offer, author: Author) -> Bool {
  if was.stage is :withdrawn | :turned_down | :canceled { return now == was }
  match now.stage {
    :withdrawn => author.owns(was) and was.stage is :submitted | :checked(_) | :countered(_, _)
    :turned_down => author.may_judge(was) and was.stage is :submitted | :checked(_)
    :canceled => author.may_judge(was) and was.stage is :accepted(deal) and deal.opens is none
    else => true
  }
}

// An offer goes back a stage when its owner edits it, or a counter is declined or taken back.
fn respects_progress(was: Offer, now: Offer, author: Author) -> Bool {
  match (was.stage, now.stage) {
    (:checked(_), :submitted) => author.owns(was)
    (:countered(_, _), :submitted) => false
    (:countered(cost, _), :checked(kept)) =>
      kept == cost and (author.owns(was) or author.may_judge(was))
    else => true
  }
}
