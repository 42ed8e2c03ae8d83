// The dialogs in which an officer adds, changes or removes a stay.
import calls { Seen }
import time
import widgets/dialog
import widgets/toasts
import ../../share/nights { Nights }
import ../../src/household_history { HouseholdVersion }
import ../../src/household_page { HouseholdPage, ListedStay }
import ../../src/rooms { Room }
import ../../src/stays
import ./decision_dialog { DecisionDialog }
import ./disabled_owners { OwnerMail, disabled_owners }
import ./layout { Field }
import ./wording { beds, span }

pub view PlaceDialog(
  household: HouseholdPage,
  room: Room,
  first: time.Date,
  seen: Seen<HouseholdVersion>,
  on.close,
) {
  live disabled = disabled_owners()

  <DecisionDialog
    title="Place {household.profile.name} at {room.property}"
    confirm="Save the stay"
    is_blocked={not @disabled.is_known}
    on.close={on.close()}
    on.submit={
      await Server.stays.place(seen, room.number, form)
      toasts.show("{household.profile.name} is placed at {room.property}.", kind: :success)
      await on.close()
    }
  >
    <p>"This takes {beds(household.profile.size)} each night."</p>
    <OwnerMail number={room.number} property={room.property}/>
    <NightFields nights={Nights { first, last: room.last }}/>
  </DecisionDialog>
}

pub table StayAction | label: Str {
  change             | "Change"
  remove             | "Remove"
}

// `stay` is none once someone else has removed it.
pub view StayDialog(action: StayAction, stay: ListedStay?, seen: Seen<HouseholdVersion>, on.close) {
  match (action, stay) {
    (:change, some(shown)) => <ChangeDialog stay={shown} seen={seen} on.close={on.close()}/>
    (:remove, some(shown)) => <RemoveDialog stay={shown} seen={seen} on.close={on.close()}/>
    (_, none) => {
      <dialog.Dialog class="decision" aria-label="This stay has been removed" on.close={on.close()}>
        <form on.submit={on.close()}>
          <h2>"This stay has been removed"</h2>
          <footer><button class="primary">"Look again"</button></footer>
        </form>
      </dialog.Dialog>
    }
  }
}

view ChangeDialog(stay: ListedStay, seen: Seen<HouseholdVersion>, on.close) {
  <DecisionDialog
    title="Change the stay at {stay.property}"
    confirm="Save the stay"
    on.close={on.close()}
    on.submit={
      await Server.stays.change(seen, stay.number, stay.id, form)
      await on.close()
    }
  >
    <p>"It now runs from {span(stay.nights)}."</p>
    <OwnerMail number={stay.number} property={stay.property}/>
    <NightFields nights={stay.nights}/>
  </DecisionDialog>
}

view RemoveDialog(stay: ListedStay, seen: Seen<HouseholdVersion>, on.close) {
  <DecisionDialog
    title="Remove the stay at {stay.property}?"
    confirm="Remove the stay"
    is_destructive={true}
    on.close={on.close()}
    on.submit={
      await Server.stays.remove(seen, stay.number, stay.id)
      await on.close()
    }
  >
    <p>"This frees every night from {span(stay.nights)}."</p>
    <OwnerMail number={stay.number} property={stay.property}/>
  </DecisionDialog>
}

view NightFields(nights: Nights) {
  <Field label="First night" name="first" type="date" value="{nights.first}" required/>
  <Field label="Last night" name="last" type="date" value="{nights.last}" required autofocus/>
}
