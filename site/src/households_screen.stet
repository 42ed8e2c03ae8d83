// Who needs beds, and every household, for officers to search and add to.
import calls
import icons { Icon }
import locale
import extra/data_table { column }
import widgets/tabs
import ../../src/household_list { ListedHousehold, Who }
import ./household_dialogs { RecordDialog }
import ./layout { Shell }
import ./today { today }
import ./wording

view HouseholdsScreen(
  edit who: Who = :needing_beds,
  edit search: Text = "",
  edit page: Int = 1,
  edit page_size: Int = 25,
) at "/households" in Shell {
  live count = await Server.household_list.count()
  var is_recording = false

  // Whoever is looked for by name may well have beds.
  live shown: Who = if @search.is_blank() { @who } else { :everyone }
  live day = today()
  live query = data_table.Query { search: @search, page: @page, page_size: @page_size }
  live latest = Server.household_list.find(@shown, @day.date, @query)
  live found = calls.keep_previous(@latest)
  live columns = [
    column("name", "Household", sortable: false, cell_class: "wrap"),
    column("size", "Size", sortable: false),
    column("needs_beds", "Needs beds from", sortable: false),
  ]
  live table = data_table.table(
    @found.value?.rows,
    it => "{it.number}",
    @columns,
    @query,
    server_total: @found.value?.total else 0,
    is_loading: @found.is_stale,
    on.query: (@search, @page, @page_size) = (value.search, value.page, value.page_size),
  )

  <title>"Households"</title>
  <header>
    <hgroup>
      <h1>"Households"</h1>
      <p>"{@count.with_commas()} recorded in all"</p>
    </hgroup>
    <button class="primary" on.click={@is_recording = true}>
      <Icon name={icons.plus}/>"Record a household"
    </button>
  </header>
  <data_table.Search table={@table} label="Find by name"/>
  <tabs.Tabs
    id="who"
    aria-label="Which households"
    items={Who.all}
    selected={@shown}
    on.select={(@who, @search, @page) = (value, "", 1)}
  >
    view label(item) { {title(item)} }
  </tabs.Tabs>
  <tabs.Panel id="who" class="stack">
    if @latest.failure is some(failure) { <p class="alert danger">{failure.message}</p> }
    <data_table.Table
      table={@table}
      label={title(@shown)}
      empty={
        if @count == 0 {
          "No household has been recorded yet."
        } else {
          "No household lacks a bed in the 30 nights from tonight."
        }
      }
    >
      view cell(household, field) { <HouseholdCell household={household} field={field}/> }
    </data_table.Table>
    if @table.page_count > 1 { <data_table.Footer table={@table}/> }
  </tabs.Panel>
  if @is_recording { <RecordDialog on.close={@is_recording = false}/> }
}

table title(who: Who) -> Str {
  :needing_beds => "Who needs beds"
  :everyone     => "All households"
}

view HouseholdCell(household: ListedHousehold, field: Str) {
  match field {
    "name" => {
      <div class="two-lines">
        <a class="property" href="/households/{household.number}">{household.name}</a>
        <small>"Household {household.number}"</small>
      </div>
    }
    "size" => "{wording.people(household.size)}"
    else => {
      if household.needs_beds is some(night) {
        <div class="row">
          <span class="need">{locale.date(night)}</span>
          if household.is_closed { <span class="badge">"Closed"</span> }
        </div>
      } else if household.is_closed {
        <span class="need badge">"Closed"</span>
      } else {
        <span class="need badge success">"Has beds for 30 nights"</span>
      }
    }
  }
}
