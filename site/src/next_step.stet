// What an offer is waiting for, in the reader's terms, with the buttons for what they can do.
import ../../share/nights { Nights }
import ../../share/stage { Action, Deal }
import ../../share/terms { dollars }
import ../../src/access { Standing }
import ../../src/offer_page { OfferPage }
import ./action_buttons { ActionButtons, ActionDialogs }
import ./wording { day_change, lodging, lower_figure, months, nights_from, span }

pub view NextStep(offer: OfferPage, standing: Standing?) {
  var opened: Action? = none

  <div class="card next-step">
    <p role="status">
      if offer.party is :owner {
        {for_owner(offer, standing)}
      } else {
        {for_office(offer, standing)}
      }
    </p>
    <ActionButtons
      offer={offer.listed}
      actions={offer.actions}
      main={main_action(offer)}
      on.open={@opened = value}
    />
    <ActionDialogs
      offer={offer.listed}
      actions={offer.actions}
      opened={@opened}
      on.close={@opened = none}
    />
  </div>
}

fn main_action(offer: OfferPage) -> Action? {
  match offer.listed.stage {
    :submitted => :check_estimate
    :checked(_) => if offer.actions.has(:accept) { :accept } else { :counter }
    :countered(_, _) => :agree
    :accepted(deal) => if deal.opens is none { :set_opening } else { :agree_opening }
    else => none
  }
}

fn for_office(offer: OfferPage, standing: Standing?) -> Text {
  (stage, estimate) = (offer.listed.stage, offer.listed.estimate)
  match stage {
    :submitted => "This offer joins the ranking once its estimate is checked."
    :checked(cost) if stage.is_below(estimate) => "This offer is {ranked(standing)}. It's checked at {lower_figure(cost, estimate, "the owner's")}, so it needs a counter that they agree to."
    :checked(_) => "This offer is {ranked(standing)}."
    :countered(cost, longer) =>
      "The owner has been asked for {months(longer)}. {dollars(cost)} is held until they answer."
    :accepted(deal) => "This offer is accepted. {opening(deal, offer)}"
    :withdrawn => "The owner withdrew this offer."
    :turned_down => "The office turned down this offer."
    :canceled => "The office canceled this agreement."
  }
}

fn for_owner(offer: OfferPage, standing: Standing?) -> Text {
  (stage, terms) = (offer.listed.stage, offer.details.terms)
  match stage {
    :submitted => "The office has your offer. An officer will check your estimate next."
    :checked(_) => "Your offer is {ranked(standing)}. That can change until the office decides."
    :countered(cost, longer) if stage.is_below(terms.estimate) => {
      length = if longer == terms.months {
        "the {months(longer)} that you offered"
      } else {
        "{months(longer)} instead of {terms.months}"
      }

      "The office will pay {lower_figure(cost, terms.estimate, "your")}, for {length}. You aren't bound unless you agree."
    }
    :countered(cost, longer) => "The office will pay for the {dollars(cost)} repair if you offer {months(longer)} instead of {terms.months}. You aren't bound unless you agree."
    :accepted(deal) => "The office will pay for the {dollars(deal.cost)} repair, and you'll provide {lodging(terms.beds, terms.months)}. {opening(deal, offer)}"
    :withdrawn => "You withdrew this offer."
    :turned_down => "The office turned down this offer. Its reason is in the history below."
    :canceled => "The office canceled this agreement. Its reason is in the history below."
  }
}

fn ranked(standing: Standing?) -> Text {
  Standing { place, mark } = standing else return "in the ranking"
  reach = if mark is :too_dear {
    "but the remaining money doesn't reach it"
  } else {
    "and fits the remaining money"
  }

  "number {place} in the ranking, {reach}"
}

fn opening(deal: Deal, offer: OfferPage) -> Text {
  day = deal.opens else return "The months will count from the day that the beds open."
  agreed = offer.listed.months
  runs = "The lodging runs from {span(Nights(day, agreed))}."
  asked = deal.request else return runs
  if offer.has_lapsed_request {
    return "{runs} The office's request to {day_change(asked.opens)} has lapsed."
  }

  consent = if offer.party is :owner { "you agree" } else { "the owner agrees" }
  "{runs} The office asks to {day_change(asked.opens)}, which would make it {nights_from(asked.opens, agreed)}. Nothing changes unless {consent}."
}
