// The households, for officers to search and add to.
import calls
import icons { Icon }
import extra/data_table { column }
import ../../src/household_list
import ./household_dialogs { RecordDialog }
import ./layout { Shell }
import ./wording

view HouseholdsScreen(
  edit search: Text = "",
  edit page: Int = 1,
  edit page_size: Int = 25,
) at "/households" in Shell {
  live count = await Server.household_list.count()
  var is_recording = false

  live query = data_table.Query { search: @search, page: @page, page_size: @page_size }
  live latest = Server.household_list.by_name(@query)
  live found = calls.keep_previous(@latest)
  live columns = [
    column("name", "Household", sortable: false, cell_class: "wrap"),
    column("size", "Size", sortable: false),
  ]
  live table = data_table.table(
    @found.value?.rows,
    it => "{it.number}",
    @columns,
    @query,
    server_total: @found.value?.total else 0,
    is_loading: @found.is_stale,
    on.query: (@search, @page, @page_size) = (value.search, value.page, value.page_size),
  )

  <title>"Households"</title>
  <header>
    <hgroup>
      <h1>"Households"</h1>
      <p>"{@count.with_commas()} recorded in all"</p>
    </hgroup>
    <button class="primary" on.click={@is_recording = true}>
      <Icon name={icons.plus}/>"Record a household"
    </button>
  </header>
  <data_table.Search table={@table} label="Find by name"/>
  if @latest.failure is some(failure) { <p class="alert danger">{failure.message}</p> }
  <data_table.Table table={@table} label="Households" empty="No household has been recorded yet.">
    view cell(household, field) {
      match field {
        "name" => {
          <div class="two-lines">
            <a class="property" href="/households/{household.number}">{household.name}</a>
            <small>"Household {household.number}"</small>
          </div>
        }
        else => "{wording.people(household.size)}"
      }
    }
  </data_table.Table>
  if @table.page_count > 1 { <data_table.Footer table={@table}/> }
  if @is_recording { <RecordDialog on.close={@is_recording = false}/> }
}
