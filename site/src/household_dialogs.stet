// The dialogs in which an officer records a household, corrects it or changes its size.
import calls { Seen }
import editing { Draft }
import router
import widgets/dialog
import ../../share/profile { Profile }
import ../../src/household_history { HouseholdVersion }
import ../../src/household_page { HouseholdPage }
import ../../src/households
import ../../src/resizing
import ./decision_dialog { DecisionDialog }
import ./disabled_owners { DisabledOwnerAlert, disabled_owners }
import ./layout { Field }
import ./today { today }
import ./wording

pub view RecordDialog(on.close) {
  var draft = Draft<Profile>.blank()

  <dialog.Dialog class="decision" aria-label="Record a household" on.close={on.close()}>
    <form
      edits={edit @draft}
      key={0}
      on.submit={
        number = await Server.households.record(form)
        form.reset()
        router.push("/households/{number}")
      }
    >
      <h2>"Record a household"</h2>
      <ProfileFields profile={edit @draft}/>
      <SaveButtons on.close={on.close()}/>
    </form>
  </dialog.Dialog>
}

pub view CorrectDialog(household: HouseholdPage, on.close) {
  var draft = Draft.of(household.profile)

  <dialog.Dialog class="decision" aria-label="Correct the details" on.close={on.close()}>
    <form
      edits={edit @draft}
      key={household.number}
      on.submit={
        await Server.households.correct(household.number, form)
        await on.close()
      }
    >
      <h2>"Correct the details"</h2>
      <ProfileFields profile={edit @draft}/>
      <SaveButtons on.close={on.close()}/>
    </form>
  </dialog.Dialog>
}

pub view ResizeDialog(household: HouseholdPage, seen: Seen<HouseholdVersion>, on.close) {
  live day = today()
  live disabled = disabled_owners()
  live properties = Map.of(household.stays, stay => (stay.number, stay.property))
  live mailed = @properties.count((number, _) => @disabled.is_mailed(number))

  <DecisionDialog
    title="Change the size of {household.profile.name}"
    confirm="Save the size"
    on.close={on.close()}
    on.submit={
      await Server.resizing.resize(seen, form)
      await on.close()
    }
  >
    <p>
      "It now has {wording.people(household.profile.size)}. Its stays take the new size from the first night on"
      if @mailed == @properties.size {
        ", and their owners are mailed."
      } else if @mailed > 0 {
        ", and those of their owners who can sign in are mailed."
      } else {
        "."
      }
    </p>
    for number, property in @properties {
      <DisabledOwnerAlert number={number} property={property}/>
    }
    <Field label="People" name="size" inputmode="numeric" required autofocus/>
    <Field
      label="First night"
      hint="Tonight, or an earlier night."
      name="first"
      type="date"
      value="{@day.date}"
      max="{@day.date}"
      required
    />
  </DecisionDialog>
}

view ProfileFields(edit profile: Draft<Profile>) {
  <Field
    label="Name"
    hint="An owner who takes them in sees their name and size, but not the phone number or the note."
    autocomplete="off"
    value={edit @profile.name}
    required
    autofocus
  />
  <Field label="People" inputmode="numeric" value={edit @profile.size} required/>
  <Field label="Phone (optional)" type="tel" autocomplete="off" value={edit @profile.phone}/>
  <div><label>"Note (optional)" <textarea value={edit @profile.note}></textarea></label></div>
}

view SaveButtons(on.close) {
  <footer>
    <button type="button" on.click={on.close()}>"Not now"</button>
    <button class="primary">"Save the household"</button>
  </footer>
}
