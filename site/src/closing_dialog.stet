// The dialog in which an officer closes a household that has gone home.
import calls { Seen }
import locale
import time
import ../../share/events { going_home }
import ../../src/closing
import ../../src/household_history { HouseholdVersion }
import ../../src/household_page { HouseholdPage }
import ./decision_dialog { DecisionDialog }
import ./layout { Field }
import ./wording { span }

pub view CloseDialog(household: HouseholdPage, seen: Seen<HouseholdVersion>, on.close) {
  var last_night: time.Date? = none

  <DecisionDialog
    title="Has {household.profile.name} gone home?"
    confirm="Close the household"
    on.close={on.close()}
    on.submit={
      await Server.closing.close(seen, form)
      await on.close()
    }
  >
    <Field
      label="Last night"
      hint="Every later night is freed, and reopening the household doesn't bring those back."
      name="last_night"
      type="date"
      value={edit @last_night}
      required
      autofocus
    />
    if @last_night is some(night) { <FreedNights household={household} last_night={night}/> }
  </DecisionDialog>
}

view FreedNights(household: HouseholdPage, last_night: time.Date) {
  <ul class="freed">
    for stay in household.stays if stay.nights.last > last_night {
      <li>
        "{stay.property}, {span(stay.nights)}, "
        if going_home(stay.nights, last_night) is :removed(_) {
          "will be removed."
        } else {
          "will end on {locale.date(last_night)}."
        }
      </li>
    }
  </ul>
}
