// Where an offer stands, and what can be done to it there.
import time
import ./nights { Nights, is_over }
import ./terms { Cost, Money, Months }

// Each `cost` is the checked estimate. A counter's `months` are kept here, apart from the owner's
// terms, since they bind nobody until the owner agrees.
pub type Stage =
  | submitted
  | checked(cost: Cost)
  | countered(cost: Cost, months: Months)
  | accepted(Deal)
  | withdrawn
  | turned_down
  | canceled

// `opens` is the first night of the lodging, once the repair is far enough along to know it.
pub data Deal { cost: Cost, made_at: Moment, opens: time.Date? = none, request: DayRequest? = none }

// The opening day that the office asks for, or none to clear it. It binds nobody until the owner
// agrees. One that's unanswered when the deal ends has lapsed, and stays as it is.
pub data DayRequest { opens: time.Date? }

pub fn Deal.has_begun(self, now: Moment) -> Bool { @opens is some(day) and is_over(day, now) }

pub fn Deal.has_ended(self, months: Months, now: Moment) -> Bool {
  @opens is some(day) and is_over(Nights(day, months).last, now)
}

pub fn Stage.checked_cost(self) -> Cost? {
  // The rules judge estimates by this, so they'd all pass if it lost one.
  claim (result is none) == (self is :submitted | :withdrawn | :turned_down | :canceled)
  claim if self is :checked(cost) | :countered(cost, _) { result == cost }
  claim if self is :accepted(deal) { result == deal.cost }

  match self {
    :checked(cost) | :countered(cost, _) => cost
    :accepted(deal) => deal.cost
    else => none
  }
}

// What the office has promised to pay.
pub fn Stage.accepted_cost(self) -> Money {
  claim if self is :accepted(deal) { result == deal.cost } else { result == 0 }

  if self is :accepted(deal) { deal.cost } else { 0 }
}

// What's set aside until the owner answers a counter.
pub fn Stage.held_cost(self) -> Money {
  claim if self is :countered(cost, _) { result == cost } else { result == 0 }

  if self is :countered(cost, _) { cost } else { 0 }
}

pub fn Stage.is_undecided(self) -> Bool { self is :submitted | :checked(_) | :countered(_, _) }

// An offer that's checked below its owner's estimate becomes a deal only by a counter.
pub fn Stage.is_below(self, estimate: Cost) -> Bool {
  @checked_cost() is some(cost) and cost < estimate
}

pub type Party = owner | office

// A page shows their buttons in this order.
pub table Action    | party: Party {
  agree             | :owner
  decline           | :owner
  agree_opening     | :owner
  decline_opening   | :owner
  revise            | :owner
  withdraw          | :owner
  accept            | :office
  counter           | :office
  check_estimate    | :office
  take_back         | :office
  turn_down         | :office
  set_opening       | :office
  request_opening   | :office
  take_back_opening | :office
  cancel            | :office
}

pub fn Stage.allows(self, action: Action) -> Bool {
  match action {
    :revise | :check_estimate | :turn_down => self is :submitted | :checked(_)
    :withdraw => @is_undecided()
    :accept | :counter => self is :checked(_)
    :agree | :decline | :take_back => self is :countered(_, _)
    :set_opening | :request_opening => self is :accepted(deal) and deal.request is none
    :agree_opening | :decline_opening | :take_back_opening =>
      self is :accepted(deal) and deal.request is not none
    :cancel => self is :accepted(deal) and deal.opens is none
  }
}
