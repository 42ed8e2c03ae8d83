// One household, as an officer sees it.
import icons { Icon }
import ../../src/household_page { HouseholdPage }
import ./household_dialogs { CorrectDialog }
import ./household_history_card { HouseholdHistoryCard }
import ./layout { Shell }
import ./wording

view HouseholdScreen(number: Int) at "/households/{number}" in Shell {
  live household = await Server.household_page.get(number)
  live profile = @household.profile

  <title>{@profile.name}</title>
  <header>
    <hgroup>
      <h1>{@profile.name}</h1>
      <p>"Household {number} · {wording.people(@profile.size)}"</p>
    </hgroup>
  </header>
  <div class="pair">
    <DetailsCard household={@household}/>
    <HouseholdHistoryCard history={@household.history}/>
  </div>
}

view DetailsCard(household: HouseholdPage) {
  var is_correcting = false

  <div class="card stack">
    <h2><Icon name={icons.user}/>"Details"</h2>
    <dl class="facts">
      <dt>"Phone"</dt>
      <dd>{household.profile.phone else "None"}</dd>
      <dt>"Note"</dt>
      <dd class="written">
        if household.profile.note.is_blank() { "None" } else { {household.profile.note} }
      </dd>
    </dl>
    <div class="row"><button on.click={@is_correcting = true}>"Correct the details"</button></div>
    if @is_correcting {
      <CorrectDialog household={household} on.close={@is_correcting = false}/>
    }
  </div>
}
