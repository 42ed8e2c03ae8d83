// An offer as it's saved, and the steps that take it from one stage to the next. Who may take a
// step is in access.stet, and whether there's money for it is in spending.stet.
import calls
import time
import ../share/nights { Nights, in_words, is_over }
import ../share/ranking { Bid }
import ../share/stage { Action, DayRequest, Deal, Stage }
import ../share/terms { Cost, Months, Paid, Terms, dollars }

// `revision` goes up with each step, and when a photo is removed, so that a decision can say which
// offer it was made on. `paid` is what had been paid out when its repair was canceled.
pub data Offer {
  owner_id: Text,
  terms: Terms,
  made_at: Moment,
  stage: Stage = :submitted,
  revision: Int = 1,
  paid: Paid = 0,
}

pub type Step =
  | revise(Terms)
  | withdraw
  | agree
  | decline
  | agree_opening
  | decline_opening
  | check_estimate(Cost)
  | accept
  | counter(Months)
  | take_back
  | turn_down
  | set_opening(time.Date?)
  | request_opening(time.Date?)
  | take_back_opening
  | cancel(paid: Paid)

pub table Step.action(self) -> Action {
  :revise(_)          => :revise
  :withdraw           => :withdraw
  :agree              => :agree
  :decline            => :decline
  :agree_opening      => :agree_opening
  :decline_opening    => :decline_opening
  :check_estimate(_)  => :check_estimate
  :accept             => :accept
  :counter(_)         => :counter
  :take_back          => :take_back
  :turn_down          => :turn_down
  :set_opening(_)     => :set_opening
  :request_opening(_) => :request_opening
  :take_back_opening  => :take_back_opening
  :cancel(_)          => :cancel
}

// Returns the offer as the step leaves it, or fails with a reason for the person who took it.
pub fn Offer.after(self, step: Step, now: Moment) -> Offer {
  // Nothing that the office does changes what the owner has offered.
  claim if succeeds and step is not :revise(_) | :agree { result.terms == @terms }

  // An owner can always say yes to a counter, and is then bound to just what it asked.
  claim if step is :agree and @stage is :countered(cost, months) {
    succeeds
      and result.terms == Terms { ..@terms, months }
      and result.stage == :accepted(Deal { cost, made_at: now })
  }

  // An owner can always say no, which leaves the offer as it was before the counter.
  claim if step is :decline and @stage is :countered(cost, _) {
    succeeds and result.stage == :checked(cost)
  }

  claim if step is :accept {
    succeeds == (@stage is :checked(cost) and cost >= @terms.estimate)
  }

  claim if succeeds and step is :check_estimate(cost) { result.stage == :checked(cost) }
  claim if succeeds and step is :cancel(paid) { result.paid == paid }
  claim if step is :counter(months) {
    succeeds
      == (@stage is :checked(cost)
        and (months > @terms.months or (months == @terms.months and cost < @terms.estimate)))
  }

  if @obstacle(step.action(), now) is some(why) {
    fail calls.invalid("You can't do that now. {why}")
  }

  var next = Offer { ..self, revision: @revision + 1 }
  match (step, @stage) {
    (:revise(terms), _) => (next.terms, next.stage) = (terms, :submitted)
    (:check_estimate(cost), _) => next.stage = :checked(cost)
    (:accept, :checked(cost)) => next.stage = :accepted(Deal { cost, made_at: now })
    (:counter(months), :checked(cost)) => {
      @check_counter(months)
      next.stage = :countered(cost, months)
    }
    (:agree, :countered(cost, months)) => {
      next.terms.months = months
      next.stage = :accepted(Deal { cost, made_at: now })
    }
    (:decline | :take_back, :countered(cost, _)) => next.stage = :checked(cost)
    (:set_opening(opens), :accepted(deal)) => {
      if opens is some(day) { check_opening(day, deal, @terms.months, now) }
      next.stage = :accepted(Deal { ..deal, opens })
    }
    (:request_opening(opens), :accepted(deal)) => {
      if opens == deal.opens {
        fail calls.invalid("That's the opening day already.", field: "day")
      }

      if opens is some(day) { check_opening(day, deal, @terms.months, now) }
      next.stage = :accepted(Deal { ..deal, request: DayRequest { opens } })
    }
    (:agree_opening, :accepted(deal)) if deal.request is some(asked) =>
      next.stage = :accepted(Deal { ..deal, opens: asked.opens, request: none })
    (:decline_opening | :take_back_opening, :accepted(deal)) =>
      next.stage = :accepted(Deal { ..deal, request: none })
    (:withdraw, _) => next.stage = :withdrawn
    (:turn_down, _) => next.stage = :turned_down
    (:cancel(paid), :accepted(deal)) => {
      if paid > deal.cost {
        fail calls.invalid("Enter an amount from $0 to {dollars(deal.cost)}.", field: "paid")
      }

      (next.stage, next.paid) = (:canceled, paid)
    }
    else => panic("the stage allows the step")
  }

  next
}

// The offer as it's ranked, or none if it isn't.
pub fn Offer.bid(self, number: Int) -> Bid? {
  claim (result is not none) == (@stage is :checked(_) | :countered(_, _))

  // Neither the owner's estimate nor a counter's months can move an offer in the ranking.
  claim if result is some(bid) {
    bid.cost == @stage.checked_cost() and bid.beds == @terms.beds and bid.months == @terms.months
  }

  // The number settles ties, and money that's held isn't counted twice.
  claim if result is some(bid) {
    bid.number == number and bid.is_held == (@stage is :countered(_, _))
  }

  (beds, months) = (@terms.beds, @terms.months)
  match @stage {
    :checked(cost) => Bid { number, cost, beds, months }
    :countered(cost, _) => Bid { number, cost, beds, months, is_held: true }
    else => none
  }
}

pub fn Offer.is_final(self, now: Moment) -> Bool {
  @stage is :accepted(deal) and deal.has_ended(@terms.months, now)
}

// Why the action can't be taken now, or none if it can.
pub fn Offer.obstacle(self, action: Action, now: Moment) -> Text? {
  if @is_final(now) {
    return "The agreed months are over, so this agreement is final."
  }

  if not @stage.allows(action) { return Text(stage_in_words(@stage)) }
  match (action, @stage) {
    (:accept, _) if @stage.is_below(@terms.estimate) =>
      "This offer is checked below its owner's estimate, so it needs a counter that they agree to."
    (:set_opening, :accepted(deal)) if deal.has_begun(now) =>
      "The opening day is over, so it changes only if the owner agrees."
    (:request_opening, :accepted(deal)) if not deal.has_begun(now) =>
      "The opening day isn't over, so the office can set it without asking."
    else => none
  }
}

fn stage_in_words(stage: Stage) -> Str {
  match stage {
    :submitted => "This offer's estimate hasn't been checked yet."
    :checked(_) => "This offer is waiting for the office to decide."
    :countered(_, _) => "This offer is waiting for its owner to answer a counter."
    :accepted(deal) if deal.request is not none =>
      "This offer's owner has been asked to change its opening day, and hasn't answered."
    :accepted(deal) if deal.opens is none => "This offer has been accepted."
    :accepted(_) => "This offer has been accepted, and its beds have an opening day."
    :withdrawn => "This offer has been withdrawn."
    :turned_down => "This offer has been turned down."
    :canceled => "This agreement has been canceled."
  }
}

// A counter has to ask the owner for something: more months, or a lower figure.
fn Offer.check_counter(self, months: Months) {
  if @stage.is_below(@terms.estimate) {
    if months < @terms.months {
      fail calls.invalid("Ask for at least the {@terms.months} offered.", field: "months")
    }
  } else if months <= @terms.months {
    fail calls.invalid("Ask for more than the {@terms.months} offered.", field: "months")
  }
}

// The server doesn't know the office's time zone, so it allows for any.
fn check_opening(day: time.Date, deal: Deal, months: Months, now: Moment) {
  if time.days_between(time.date(now), day) > 366 {
    fail calls.invalid("Choose a day within the next year.", field: "day")
  }

  // The agreement would be final at once, with its money spent and no night left to give.
  last = Nights(day, months).last
  if is_over(last, now) {
    fail calls.invalid(
      "The last night would be {in_words(last)}, which is already over. Check the date.",
      field: "day",
    )
  }

  // An earlier day would count months as served before the deal was made.
  if day < time.date(deal.made_at - 12h) {
    fail calls.invalid("The beds can't open before the offer was accepted.", field: "day")
  }
}
