// One household, as an officer sees it.
import calls
import icons { Icon }
import locale
import ../../src/closing
import ../../src/household_history { HouseholdVersion }
import ../../src/household_page { HouseholdPage }
import ./closing_dialog { CloseDialog }
import ./household_dialogs { CorrectDialog, ResizeDialog }
import ./household_history_card { HouseholdHistoryCard }
import ./layout { Shell }
import ./room_finder { RoomFinder }
import ./stays_card { StaysCard }
import ./wording

view HouseholdScreen(number: Int) at "/households/{number}" in Shell {
  live household = await Server.household_page.get(number)
  live profile = @household.profile
  live decision = calls.deciding_on(HouseholdVersion { number, entries: @household.history.size })
  var is_resizing = false
  var is_closing = false

  <title>{@profile.name}</title>
  <header>
    <hgroup>
      <h1>{@profile.name}</h1>
      <p>"Household {number} · {wording.people(@profile.size)}"</p>
    </hgroup>
    if @household.last_night is none {
      <div class="row">
        <button on.click={@is_resizing = true}>"Change the size"</button>
        <button on.click={@is_closing = true}>"Close (gone home)"</button>
      </div>
    } else {
      <button on.click={await Server.closing.reopen(@decision.seen)}>"Reopen"</button>
    }
  </header>
  if @household.last_night is some(night) {
    <p class="alert" role="status">
      "This household is closed, with a last night of {locale.date(night)}. It takes no later nights unless it's reopened."
    </p>
  }
  if @is_resizing {
    <ResizeDialog household={@household} seen={@decision.seen} on.close={@is_resizing = false}/>
  }
  if @is_closing {
    <CloseDialog household={@household} seen={@decision.seen} on.close={@is_closing = false}/>
  }
  <div class="with-aside">
    <div class="stack">
      <StaysCard household={@household} seen={@decision.seen}/>
      <RoomFinder household={@household} seen={@decision.seen}/>
    </div>
    <aside class="stack">
      <DetailsCard household={@household}/>
      <HouseholdHistoryCard history={@household.history}/>
    </aside>
  </div>
}

view DetailsCard(household: HouseholdPage) {
  var is_correcting = false

  <div class="card stack">
    <h2><Icon name={icons.user}/>"Details"</h2>
    <dl class="facts">
      <dt>"Phone"</dt>
      <dd>{household.profile.phone else "None"}</dd>
      <dt>"Note"</dt>
      <dd class="written">
        if household.profile.note.is_blank() { "None" } else { {household.profile.note} }
      </dd>
    </dl>
    <div class="row"><button on.click={@is_correcting = true}>"Correct the details"</button></div>
    if @is_correcting {
      <CorrectDialog household={household} on.close={@is_correcting = false}/>
    }
  </div>
}
