// What `State.rules` asks of each new entry in an offer's history. These judge the code in
// history.stet and offer.stet, so they're written apart from it and don't call it.
import ../share/stage { Action, Deal, Stage }
import ./common_rules { Author }
import ./offer { Offer }
import ./state { Event, State }

// Whether the entry has this change's author and time, and the figures that it left.
pub fn has_true_facts(event: Event, offer: Offer, author: Author, at: Moment) -> Bool {
  event.author_id == author.id
    and event.at == at
    and event.terms == offer.terms
    and event.stage == offer.stage
    and event.paid == offer.paid
}

// Whether the entry names what this change did to the offer, and its author may do that.
pub fn names_the_change(
  event: Event,
  number: Int,
  before: State,
  after: State,
  author: Author,
) -> Bool {
  now = after.offers.get(number) else return false
  was = before.offers.get(number) else return event.what is :made
  (had_photos, photos) = (before.photos.count_under(number), after.photos.count_under(number))
  match event.what {
    :made => false
    :step(action) =>
      is_step(action, was.stage, now.stage, event.at) and may_take(action, was, author)
    :message => now == was and (author.owns(was) or author.may_judge(was))
    :new_phone => now == was and after.contacts.get(number) != before.contacts.get(number)
    :photo_added => now == was and photos > had_photos
    :photo_removed => now.terms == was.terms and now.stage == was.stage and photos < had_photos
    :stays(_) => now == was and author.may_judge(was)
  }
}

fn is_step(action: Action, was: Stage, now: Stage, at: Moment) -> Bool {
  match action {
    :revise => was is :submitted | :checked(_) and now is :submitted
    :check_estimate => was is :submitted | :checked(_) and now is :checked(_)
    :counter => was is :checked(_) and now is :countered(_, _)
    :decline | :take_back => was is :countered(_, _) and now is :checked(_)
    :accept => was is :checked(cost) and now == :accepted(Deal { cost, made_at: at })
    :agree => was is :countered(cost, _) and now == :accepted(Deal { cost, made_at: at })
    :set_opening => was is :accepted(deal)
      and deal.request is none
      and now is :accepted(kept)
      and kept == Deal { ..deal, opens: kept.opens }
    :request_opening => was is :accepted(deal)
      and deal.request is none
      and now is :accepted(kept)
      and kept.request is not none
      and kept == Deal { ..deal, request: kept.request }
    :agree_opening => was is :accepted(deal)
      and deal.request is some(asked)
      and now == :accepted(Deal { ..deal, opens: asked.opens, request: none })
    :decline_opening | :take_back_opening => was is :accepted(deal)
      and deal.request is not none
      and now == :accepted(Deal { ..deal, request: none })
    :withdraw => now is :withdrawn and was != now
    :turn_down => now is :turned_down and was != now
    :cancel => now is :canceled and was != now
  }
}

// Declining and taking back leave an offer the same, so only the record tells them apart.
fn may_take(action: Action, offer: Offer, author: Author) -> Bool {
  match action {
    :revise | :withdraw | :agree | :decline | :agree_opening | :decline_opening =>
      author.owns(offer)
    :check_estimate | :accept | :counter | :take_back | :turn_down | :cancel =>
      author.may_judge(offer)
    :set_opening | :request_opening | :take_back_opening => author.may_judge(offer)
  }
}

pub fn gives_any_reason_due(event: Event) -> Bool {
  event.what is not :step(:turn_down | :cancel) or not event.note.is_blank()
}
