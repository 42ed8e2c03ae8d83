// The buttons for what a person can do to an offer, and the dialogs that they open.
import calls
import ../../share/stage { Action }
import ../../src/listing { Listed }
import ../../src/steps { Version }
import ./office_dialogs { AcceptDialog, CheckDialog, CounterDialog }

// `main` is the one to stand out. The decision is declared here, and not in a dialog, so that it
// also notices a change that came just before the dialog opened.
pub view ActionButtons(
  offer: Listed,
  actions: List<Action>,
  main: Action? = none,
  is_small: Bool = false,
) {
  live decision = calls.deciding_on(Version { number: offer.number, revision: offer.revision })
  var opened: Action? = none

  fn close() { @opened = none }

  <div class="row actions">
    for action in actions key action {
      <button
        class.primary={main == action}
        class.small={is_small}
        aria-label={if is_small { "{label(action)} {offer.property}" }}
        on.click={@opened = action}
      >
        {label(action)}
      </button>
    }
  </div>

  seen = @decision.seen

  match (@opened, offer.stage.checked_cost()) {
    (some(:check_estimate), _) => <CheckDialog offer={offer} seen={seen} on.close={close()}/>
    (some(:accept), some(cost)) => <AcceptDialog
      offer={offer}
      cost={cost}
      seen={seen}
      on.close={close()}
    />
    (some(:counter), some(cost)) => <CounterDialog
      key={offer.number}
      offer={offer}
      cost={cost}
      seen={seen}
      on.close={close()}
    />
    else => {}
  }
}

table label(action: Action) -> Str {
  :revise         => "Edit"
  :withdraw       => "Withdraw"
  :agree          => "Agree"
  :decline        => "Decline"
  :check_estimate => "Check the estimate"
  :accept         => "Accept"
  :counter        => "Counter"
  :take_back      => "Take back the counter"
  :turn_down      => "Turn down"
  :set_opening    => "Set the opening day"
  :cancel         => "Cancel the agreement"
}
