// A household's stays, which an officer can change or remove.
import calls { Seen }
import icons { Icon }
import locale
import extra/data_table { actions_column, column }
import ../../src/household_history { HouseholdVersion }
import ../../src/household_page { HouseholdPage, ListedStay }
import ./offer_cells { PlaceCell }
import ./stay_dialogs { StayAction, StayDialog }
import ./wording

pub view StaysCard(household: HouseholdPage, seen: Seen<HouseholdVersion>) {
  // The stay's id. This is kept outside the rows, so that its dialog lasts if the stay goes.
  var opened: (StayAction, Text)? = none

  live columns = [
    column("property", "Agreement", sortable: false, cell_class: "wrap"),
    column("people", "Size", sortable: false),
    column("nights.first", "Nights", sortable: false, cell_class: "wrap"),
    actions_column("Change", width: 190),
  ]
  live table = data_table.table(household.stays, stay => stay.id, @columns)

  <div class="card stack stays">
    <h2><Icon name={icons.bed_double}/>"Stays"</h2>
    <data_table.Table
      table={@table}
      label="Stays"
      class="in-pane"
      empty="This household has no stays."
    >
      view cell(stay, field) {
        match field {
          "property" => <PlaceCell number={stay.number} property={stay.property} area={stay.area}/>
          "people" => <span class="size">{wording.people(stay.people)}</span>
          "nights.first" => <span class="nights">{wording.span(stay.nights)}</span>
          else => <StayButtons stay={stay} on.open={@opened = (value, stay.id)}/>
        }
      }
    </data_table.Table>
    if @table.page_count > 1 { <data_table.Footer table={@table}/> }
  </div>
  if @opened is some((action, id)) {
    <StayDialog
      action={action}
      stay={household.stays.first_where(it => it.id == id)}
      seen={seen}
      on.close={@opened = none}
    />
  }
}

view StayButtons(stay: ListedStay, on.open: StayAction) {
  if stay.is_final {
    <span class="badge">"Final"</span>
  } else if stay.is_own {
    <span class="badge">"Your own"</span>
  } else {
    <div class="row actions">
      for action in StayAction.all key action {
        <button
          class="small"
          aria-label="{action.label} the stay from {locale.date(stay.nights.first)}"
          on.click={on.open(action)}
        >
          {action.label}
        </button>
      }
    </div>
  }
}
