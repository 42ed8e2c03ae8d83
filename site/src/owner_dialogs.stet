// The dialogs in which an owner agrees to a counter, or to another opening day.
import calls { Seen }
import widgets/toasts
import ../../share/stage { DayRequest, Deal }
import ../../share/terms { Cost, Months, dollars }
import ../../src/answers
import ../../src/listing { Listed }
import ../../src/steps { Version }
import ./decision_dialog { DecisionDialog }
import ./wording { day_change, lodging, lower_figure, months, nights_from }

pub view AgreeDialog(offer: Listed, cost: Cost, longer: Months, seen: Seen<Version>, on.close) {
  live is_lower = offer.stage.is_below(offer.estimate)
  live asked = if @is_lower { "{months(longer)} for {dollars(cost)}" } else { months(longer) }

  <DecisionDialog
    title="Agree to {@asked}?"
    confirm="Agree to {@asked}"
    on.close={on.close()}
    on.submit={
      await Server.answers.agree(seen)
      toasts.show("Your offer is accepted.", kind: :success)
      await on.close()
    }
  >
    <p>
      "You'll provide {lodging(offer.beds, longer)} at {offer.property}, and the office will pay for the {dollars(cost)} repair. You can't withdraw after this."
    </p>
    if @is_lower {
      <p class="alert warning">
        "The office will pay {lower_figure(cost, offer.estimate, "your")}."
      </p>
    }
  </DecisionDialog>
}

pub view AgreeOpeningDialog(
  offer: Listed,
  deal: Deal,
  asked: DayRequest,
  seen: Seen<Version>,
  on.close,
) {
  <DecisionDialog
    title="Agree to {day_change(asked.opens)}?"
    confirm="Agree to the new nights"
    on.close={on.close()}
    on.submit={
      await Server.answers.agree_opening(seen)
      await on.close()
    }
  >
    <dl class="facts">
      <dt>"Old nights"</dt>
      <dd>{nights_from(deal.opens, offer.months)}</dd>
      <dt>"New nights"</dt>
      <dd>{nights_from(asked.opens, offer.months)}</dd>
    </dl>
    <p>
      "You'll provide {lodging(offer.beds, offer.months)} from the new opening day. Any nights that you've given before it won't count."
    </p>
  </DecisionDialog>
}
