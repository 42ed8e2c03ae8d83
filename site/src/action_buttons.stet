// The buttons for what a person can do to an offer, and the dialogs that they open.
import calls { Seen }
import router
import widgets/dialog
import ../../share/stage { Action }
import ../../src/listing { Listed }
import ../../src/steps { Version }
import ./office_dialogs { AcceptDialog, CancelDialog, CheckDialog, CounterDialog, OpeningDialog }
import ./owner_dialogs { AgreeDialog, AgreeOpeningDialog }
import ./reason_dialog { ReasonDialog, Refusal }
import ./stage_badge { StageBadge }

// `main` is the one to stand out.
pub view ActionButtons(
  offer: Listed,
  actions: List<Action>,
  on.open: Action,
  main: Action? = none,
  is_small: Bool = false,
) {
  <div class="row actions">
    for action in actions key action {
      <button
        class.primary={main == action}
        class.small={is_small}
        aria-label={if is_small { "{label(action)} {offer.property}" }}
        on.click={
          if action is :revise {
            router.push("/offers/{offer.number}/edit")
          } else {
            on.open(action)
          }
        }
      >
        if action is :check_estimate and offer.stage is :checked(_) {
          "Check again"
        } else {
          {label(action)}
        }
      </button>
    }
  </div>
}

// Draw this for as long as the offer's buttons are shown, so that it also notices a change that
// came just before a dialog opened, and until that dialog is closed.
pub view ActionDialogs(offer: Listed, actions: List<Action>, opened: Action?, on.close) {
  live decision = calls.deciding_on(Version { number: offer.number, revision: offer.revision })

  if opened is some(action) {
    <ActionDialog
      key={offer.number}
      action={action}
      offer={offer}
      is_allowed={actions.has(action)}
      seen={@decision.seen}
      on.close={on.close()}
    />
  }
}

view ActionDialog(action: Action, offer: Listed, is_allowed: Bool, seen: Seen<Version>, on.close) {
  // An overtaken dialog never comes back. It would have new terms, and a new button in the place of
  // "Look at it again", whose first press `deciding_on` wouldn't stop.
  var is_overtaken = false
  live is_open = is_allowed and not @is_overtaken

  match (action, offer.stage) {
    (:check_estimate, _) => <CheckDialog offer={offer} seen={seen} on.close={on.close()}/>
    (:accept, :checked(cost)) if @is_open => <AcceptDialog
      offer={offer}
      cost={cost}
      seen={seen}
      on.close={on.close()}
    />
    (:counter, :checked(cost)) if @is_open => <CounterDialog
      offer={offer}
      cost={cost}
      seen={seen}
      on.close={on.close()}
    />
    (:set_opening | :request_opening, :accepted(deal)) if @is_open => <OpeningDialog
      offer={offer}
      deal={deal}
      is_request={action is :request_opening}
      seen={seen}
      on.close={on.close()}
    />
    (:cancel, :accepted(deal)) if @is_open => <CancelDialog
      deal={deal}
      seen={seen}
      on.close={on.close()}
    />
    (:agree, :countered(cost, longer)) if @is_open => <AgreeDialog
      offer={offer}
      cost={cost}
      longer={longer}
      seen={seen}
      on.close={on.close()}
    />
    (:agree_opening, :accepted(deal))
      if @is_open and deal.request is some(asked) => <AgreeOpeningDialog
        offer={offer}
        deal={deal}
        asked={asked}
        seen={seen}
        on.close={on.close()}
      />
    else => {
      if Refusal.from_name(action.name) is some(refusal) {
        <ReasonDialog refusal={refusal} seen={seen} on.close={on.close()}/>
      } else {
        <OvertakenDialog offer={offer} on.show={@is_overtaken = true} on.close={on.close()}/>
      }
    }
  }
}

// Takes the place of a dialog whose decision someone else has made impossible.
view OvertakenDialog(offer: Listed, on.show, on.close) {
  task announce { on.show() }

  <dialog.Dialog class="decision" aria-label="This offer has changed" on.close={on.close()}>
    <form on.submit={on.close()}>
      <h2>"This offer has changed"</h2>
      <p>"{offer.property} is now " <StageBadge stage={offer.stage}/></p>
      if offer.stage is :submitted { <p>"It's waiting for a check."</p> }
      <footer><button class="primary">"Look at it again"</button></footer>
    </form>
  </dialog.Dialog>
}

table label(action: Action) -> Str {
  :revise                      => "Edit"
  :withdraw                    => "Withdraw"
  :agree or :agree_opening     => "Agree"
  :decline or :decline_opening => "Decline"
  :check_estimate              => "Check the estimate"
  :accept                      => "Accept"
  :counter                     => "Counter"
  :take_back                   => "Take back the counter"
  :turn_down                   => "Turn down"
  :set_opening                 => "Set the opening day"
  :request_opening             => "Ask to change the opening day"
  :take_back_opening           => "Take back the request"
  :cancel                      => "Cancel the agreement"
}
