// The dialogs in which an officer checks, accepts or counters an offer, says when its beds open, or
// cancels it.
import calls { Seen }
import time
import widgets/toasts
import ../../share/ranking { nearest_rate }
import ../../share/stage { Deal }
import ../../share/terms { Cost, Months, dollars }
import ../../src/decisions
import ../../src/listing { Listed }
import ../../src/outlook
import ../../src/steps { Version }
import ./decision_dialog { DecisionDialog, NoteField }
import ./disabled_owners { disabled_owners }
import ./layout { Field }
import ./spending_dialog { SpendingDialog, named }
import ./today { today }
import ./wording { lodging, lower_figure, rate }

pub view CheckDialog(offer: Listed, seen: Seen<Version>, on.close) {
  <DecisionDialog
    title="Check the estimate for {offer.property}"
    confirm="Save the check"
    on.close={on.close()}
    on.submit={
      await Server.decisions.check_estimate(seen, form)
      toasts.show("{offer.property} is in the ranking.", kind: :success)
      await on.close()
    }
  >
    <p>
      "The owner offers {lodging(offer.beds, offer.months)}, and estimates {dollars(offer.estimate)}."
    </p>
    <Field
      label="Checked estimate in dollars"
      hint="This is the figure that's ranked, and that comes out of the budget. One below the owner's needs a counter that they agree to."
      name="cost"
      inputmode="decimal"
      value="{offer.stage.checked_cost() else offer.estimate}"
      required
      autofocus
    />
    <NoteField label="Note for the owner (optional)"/>
  </DecisionDialog>
}

pub view AcceptDialog(offer: Listed, cost: Cost, seen: Seen<Version>, on.close) {
  live ahead = Server.outlook.of_offer(offer.number, offer.months)
  live outlook = @ahead else none

  <SpendingDialog
    title="Accept {offer.property}?"
    confirm="Accept for {dollars(cost)}"
    offer={offer}
    cost={cost}
    outlook={@outlook}
    on.close={on.close()}
    on.submit={
      await Server.decisions.accept(seen, named: named(@outlook))
      toasts.show("{offer.property} is accepted.", kind: :success)
      await on.close()
    }
  >
    <p>
      "The office pays for the repair, and gets {lodging(offer.beds, offer.months)}. That's {rate(nearest_rate(cost, offer.beds, offer.months))} per bed per month."
    </p>
  </SpendingDialog>
}

pub view CounterDialog(offer: Listed, cost: Cost, seen: Seen<Version>, on.close) {
  live is_lower = offer.stage.is_below(offer.estimate)
  live fewest = if @is_lower { offer.months } else { offer.months + 1 }
  var months: Months? = Months.of(@fewest)
  live asked = @months else offer.months
  live latest = Server.outlook.of_offer(offer.number, @asked)
  live ahead = calls.keep_previous(@latest)
  live outlook = @ahead.value else none
  live disabled = disabled_owners()

  <SpendingDialog
    title={
      if @is_lower {
        "Counter {offer.property} at {dollars(cost)}"
      } else {
        "Ask {offer.property} for more months"
      }
    }
    confirm="Send the counter"
    has_note={true}
    offer={offer}
    cost={cost}
    outlook={@outlook}
    on.close={on.close()}
    on.submit={
      await Server.decisions.counter(seen, form, named: named(@outlook))
      news = if @disabled.has(offer.number) { "is saved" } else { "has gone to {offer.owner_name}" }
      toasts.show("The counter {news}.", kind: :success)
      await on.close()
    }
  >
    <p>
      "The owner offers {lodging(offer.beds, offer.months)}. "
      if @is_lower {
        "They have to agree to {lower_figure(cost, offer.estimate, "their")}, so you may ask for the same months or more. If they do, "
      } else {
        "If they agree to more, "
      }
      "the repair is accepted at once. Its {dollars(cost)} is held until they answer."
    </p>
    <Field
      label="Months in all"
      name="months"
      type="number"
      value={edit @months}
      required
      autofocus
    />
    if @outlook is some(outlook) and @asked >= @fewest {
      <p class="alert" role="status" aria-busy={@ahead.is_stale}>
        "That would be {rate(nearest_rate(cost, offer.beds, @asked))} per bed per month, which ranks number {outlook.place}."
      </p>
    }
  </SpendingDialog>
}

pub view OpeningDialog(offer: Listed, deal: Deal, is_request: Bool, seen: Seen<Version>, on.close) {
  live device = today()
  var typed: time.Date? = none

  <DecisionDialog
    title="When do the beds at {offer.property} open?"
    confirm={if is_request { "Ask the owner" } else { "Save the day" }}
    on.close={on.close()}
    on.submit={
      await Server.decisions.set_opening(seen, form)
      await on.close()
    }
  >
    if is_request {
      <p class="alert warning">
        "The opening day is over, so this is only a request. The nights stay {wording.nights_from(deal.opens, offer.months)} unless the owner agrees."
      </p>
    }
    <Field
      label="First night"
      hint="The agreed months count from this day. Once it's over, it changes only if the owner agrees. Leave it blank if the repair has no end in sight."
      name="day"
      type="date"
      value={deal.opens.map(day => "{day}") else ""}
      on.input={@typed = time.Date.parse(value)}
      autofocus
    />
    if @typed is some(day) and day < @device.date {
      <p class="alert warning past-nights" role="alert">
        "That day has passed. The lodging would run from {wording.nights_from(day, offer.months)}, and the past nights will count as given."
      </p>
    }
  </DecisionDialog>
}

pub view CancelDialog(deal: Deal, seen: Seen<Version>, on.close) {
  <DecisionDialog
    title="Cancel this agreement?"
    confirm="Cancel it"
    is_destructive={true}
    on.close={on.close()}
    on.submit={
      await Server.decisions.cancel(seen, form)
      await on.close()
    }
  >
    <p>
      "The owner is released, and what hasn't been paid out goes back into the budget. This can't be undone."
    </p>
    <Field
      label="Paid out so far in dollars"
      hint="From $0 to {dollars(deal.cost)}. This counts against the budget for good."
      name="paid"
      inputmode="decimal"
      required
      autofocus
    />
    <NoteField label="Reason, for the owner" required/>
  </DecisionDialog>
}
