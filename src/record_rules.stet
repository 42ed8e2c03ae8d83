// The saved rules for what each change has to add to an offer's history, or the budget's. These
// judge the code in history.stet and offer.stet, so they're written apart from it and don't call
// it.
import server/saved_state
import ../share/stage { Action, Deal, Stage }
import ./common_rules { Author, added_entry, inside }
import ./offer { Offer }
import ./state { BudgetChange, Event, State }

pub fn guard(before: State, after: State, edit tx: saved_state.Tx, author: Author) {
  State { offers, contacts, history, photos, fund, budget_changes, .. } = after

  kept_recording = tx.keeps_rule(
    "every change to an offer or the budget is recorded",
    offers.all_changes(before.offers, (number, _, _) => {
      history.count_under(number) > before.history.count_under(number)
    })
      and (fund.budget == before.fund.budget
        or budget_changes.size() > before.budget_changes.size()),
  )
  proved require kept_recording

  kept_record = tx.keeps_rule(
    "the record is never rewritten",
    history.all_old_rows(before.history, _ => false)
      and budget_changes.all_old_rows(before.budget_changes, _ => false),
  )
  proved require kept_record

  kept_side_recording = tx.keeps_rule(
    "every change to an offer's address, phone number or photos is recorded as that",
    contacts.all_changes(before.contacts, (number, _, _) => {
      added_entry(before.history, after.history, number)?.what
        is some(:made | :new_phone | :step(:revise))
    })
      and photos.all_changes(before.photos, ((number, _), _, next) => {
        added_entry(before.history, after.history, number)?.what
          == if next is none { :photo_removed } else { :photo_added }
      }),
  )
  proved require kept_side_recording

  kept_facts = tx.keeps_rule(
    "an entry goes at the end of its owner's record, with the true author, time and figures",
    history.all_changes(before.history, ((number, position), _, next) => {
      next is some(stored)
        and offers.get(number) is some(offer)
        and stored.owner == offer.owner_id
        and position == before.history.count_under(number)
        and has_true_facts(inside(stored), offer, author, tx.now)
    })
      and budget_changes.all_changes(before.budget_changes, (position, _, next) => {
        position == before.budget_changes.size()
          and next == BudgetChange { at: tx.now, author_id: tx.user_id, budget: fund.budget }
          and fund.budget != before.fund.budget
      }),
  )
  proved require kept_facts

  kept_naming = tx.keeps_rule(
    "an entry names what happened, and is by the side that may do that",
    history.all_changes(before.history, ((number, _), _, next) => {
      next is some(stored) and names_the_change(inside(stored), number, before, after, author)
    }),
  )
  proved require kept_naming

  kept_reasons = tx.keeps_rule(
    "turning down and canceling need a reason",
    history.all_changes(before.history, (_, _, next) => {
      next is some(stored) and gives_any_reason_due(inside(stored))
    }),
  )
  proved require kept_reasons
}

// Whether the entry has this change's author and time, and the figures that it left.
pub fn has_true_facts(event: Event, offer: Offer, author: Author, at: Moment) -> Bool {
  event.author_id == author.id
    and event.at == at
    and event.terms == offer.terms
    and event.stage == offer.stage
    and event.paid == offer.paid
}

// Whether the entry names what this change did to the offer, and its author may do that.
fn names_the_change(
  event: Event,
  number: Int,
  before: State,
  after: State,
  author: Author,
) -> Bool {
  next = after.offers.get(number) else return false
  was = before.offers.get(number) else return event.what is :made
  (had_photos, photos) = (before.photos.count_under(number), after.photos.count_under(number))
  match event.what {
    :made => false
    :step(action) =>
      is_step(action, was.stage, next.stage, event.at) and may_take(action, was, author)
    :message => next == was and (author.owns(was) or author.may_judge(was))
    :new_phone => next == was and after.contacts.get(number) != before.contacts.get(number)
    :photo_added => next == was and photos > had_photos
    :photo_removed => next.terms == was.terms and next.stage == was.stage and photos < had_photos
    :stays(_) => next == was and author.may_judge(was)
  }
}

fn is_step(action: Action, was: Stage, next: Stage, at: Moment) -> Bool {
  match action {
    :revise => was is :submitted | :checked(_) and next is :submitted
    :check_estimate => was is :submitted | :checked(_) and next is :checked(_)
    :counter => was is :checked(_) and next is :countered(_, _)
    :decline | :take_back => was is :countered(_, _) and next is :checked(_)
    :accept => was is :checked(cost) and next == :accepted(Deal { cost, made_at: at })
    :agree => was is :countered(cost, _) and next == :accepted(Deal { cost, made_at: at })
    :set_opening => was is :accepted(deal)
      and deal.request is none
      and next is :accepted(kept)
      and kept == Deal { ..deal, opens: kept.opens }
    :request_opening => was is :accepted(deal)
      and deal.request is none
      and next is :accepted(kept)
      and kept.request is not none
      and kept == Deal { ..deal, request: kept.request }
    :agree_opening => was is :accepted(deal)
      and deal.request is some(asked)
      and next == :accepted(Deal { ..deal, opens: asked.opens, request: none })
    :decline_opening | :take_back_opening => was is :accepted(deal)
      and deal.request is not none
      and next == :accepted(Deal { ..deal, request: none })
    :withdraw => next is :withdrawn and was != next
    :turn_down => next is :turned_down and was != next
    :cancel => next is :canceled and was != next
  }
}

// Declining and taking back leave an offer the same, so only the record tells them apart.
fn may_take(action: Action, offer: Offer, author: Author) -> Bool {
  match action {
    :revise | :withdraw | :agree | :decline | :agree_opening | :decline_opening =>
      author.owns(offer)
    :check_estimate | :accept | :counter | :take_back | :turn_down | :cancel =>
      author.may_judge(offer)
    :set_opening | :request_opening | :take_back_opening => author.may_judge(offer)
  }
}

fn gives_any_reason_due(event: Event) -> Bool {
  event.what is not :step(:turn_down | :cancel) or not event.note.is_blank()
}
