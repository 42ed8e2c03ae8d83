// The dialog in which an owner agrees to a counter.
import calls { Seen }
import widgets/toasts
import ../../share/terms { Cost, Months, dollars }
import ../../src/answers
import ../../src/listing { Listed }
import ../../src/steps { Version }
import ./decision_dialog { DecisionDialog }
import ./wording { lodging, months }

pub view AgreeDialog(offer: Listed, cost: Cost, longer: Months, seen: Seen<Version>, on.close) {
  <DecisionDialog
    title="Agree to {months(longer)}?"
    confirm="Agree to {months(longer)}"
    on.close={on.close()}
    on.submit={
      await Server.answers.agree(seen)
      toasts.show("Your offer is accepted.", kind: :success)
      await on.close()
    }
  >
    <p>
      "You'll provide {lodging(offer.beds, longer)} at {offer.property}, and the office will pay for the {dollars(cost)} repair. You can't withdraw after this."
    </p>
  </DecisionDialog>
}
