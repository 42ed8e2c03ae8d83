// Every offer that has been made, for officers to search.
import fields
import locale
import extra/data_table { DataTable, column }
import ../../share/terms { Money, dollars }
import ../../src/board
import ../../src/listing { Listed }
import ./layout { Shell }
import ./offer_cells { LodgingCell, PropertyCell }
import ./stage_badge { StageBadge, stage_label }

data Row { offer: Listed, status: Text, checked: Money? }
Row is fields.Fields

view OffersScreen(
  edit search: Text = "",
  edit filter: Text = "",
  edit sort: Text = "",
  edit page: Int = 1,
  edit page_size: Int = 25,
) at "/offers" in Shell {
  live offers = await Server.board.all_offers()
  live rows = @offers.map(offer => Row {
    offer,
    status: stage_label(offer.stage),
    checked: offer.stage.checked_cost(),
  })

  live columns = [
    column("offer.property", "Offer", cell_class: "wrap", also_shows: [
      "offer.number", "offer.area", "offer.owner_name",
    ]),
    column("status", "Status", filter: true),
    column("shelter", "Shelter", has_data: false),
    column("offer.estimate", "Owner's estimate"),
    column("checked", "Checked estimate"),
    column("offer.made_at", "Made"),
  ]
  live query = data_table.Query {
    search: @search,
    filter: @filter,
    sort: @sort,
    page: @page,
    page_size: @page_size,
  }

  live table = data_table.table(
    @rows,
    row => "{row.offer.number}",
    @columns,
    @query,
    default_sort: "-offer.made_at",
    on.query: (@search, @filter, @sort, @page, @page_size) = value.parts(),
  )

  <title>"All offers"</title>
  <h1>"All offers"</h1>
  <DataTable table={@table} label="All offers" empty="Nobody has made an offer yet.">
    view cell(row, field) {
      match field {
        "offer.property" => <PropertyCell offer={row.offer}/>
        "status" => <StageBadge stage={row.offer.stage}/>
        "shelter" => <LodgingCell offer={row.offer}/>
        "offer.estimate" => "{dollars(row.offer.estimate)}"
        "checked" => <span class="cost">{row.checked.map(cost => dollars(cost)) else "—"}</span>
        else => "{locale.moment_date(row.offer.made_at)}"
      }
    }
  </DataTable>
}
