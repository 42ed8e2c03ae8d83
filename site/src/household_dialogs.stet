// The dialogs in which an officer records a household, or corrects it.
import editing { Draft }
import router
import widgets/dialog
import ../../share/profile { Profile }
import ../../src/household_page { HouseholdPage }
import ../../src/households
import ./layout { Field }

pub view RecordDialog(on.close) {
  var draft = Draft<Profile>.blank()

  <dialog.Dialog class="decision" aria-label="Record a household" on.close={on.close()}>
    <form
      edits={edit @draft}
      key={0}
      on.submit={
        number = await Server.households.record(form)
        form.reset()
        router.push("/households/{number}")
      }
    >
      <h2>"Record a household"</h2>
      <ProfileFields profile={edit @draft}/>
      <SaveButtons on.close={on.close()}/>
    </form>
  </dialog.Dialog>
}

pub view CorrectDialog(household: HouseholdPage, on.close) {
  var draft = Draft.of(household.profile)

  <dialog.Dialog class="decision" aria-label="Correct the details" on.close={on.close()}>
    <form
      edits={edit @draft}
      key={household.number}
      on.submit={
        await Server.households.correct(household.number, form)
        await on.close()
      }
    >
      <h2>"Correct the details"</h2>
      <ProfileFields profile={edit @draft}/>
      <SaveButtons on.close={on.close()}/>
    </form>
  </dialog.Dialog>
}

view ProfileFields(edit profile: Draft<Profile>) {
  <Field
    label="Name"
    hint="An owner who takes them in sees their name and size, but not the phone number or the note."
    autocomplete="off"
    value={edit @profile.name}
    required
    autofocus
  />
  <Field label="People" inputmode="numeric" value={edit @profile.size} required/>
  <Field label="Phone (optional)" type="tel" autocomplete="off" value={edit @profile.phone}/>
  <div><label>"Note (optional)" <textarea value={edit @profile.note}></textarea></label></div>
}

view SaveButtons(on.close) {
  <footer>
    <button type="button" on.click={on.close()}>"Not now"</button>
    <button class="primary">"Save the household"</button>
  </footer>
}
