// The stays at an offer, as its owner or an officer sees them.
import fields
import icons { Icon }
import extra/data_table { column }
import ../../src/access { Lodger }
import ./wording

data Row { position: Int, lodger: Lodger }
Row is fields.Fields

pub view LodgersCard(lodgers: List<Lodger>) {
  live rows = List.filled_by(lodgers.size, position => Row { position, lodger: lodgers[position] })
  live columns = [
    column("lodger.name", "Household", cell_class: "wrap"),
    column("lodger.people", "Size"),
    column("lodger.nights.first", "Nights", cell_class: "wrap"),
  ]
  live table = data_table.table(@rows, row => "{row.position}", @columns)

  <div class="card stack stays">
    <h2><Icon name={icons.bed_double}/>"Stays"</h2>
    <data_table.Table table={@table} label="Stays" empty="Nobody has been placed here.">
      view cell(row, field) {
        match field {
          "lodger.name" => {
            if row.lodger.household is some(number) {
              <a class="property" href="/households/{number}">{row.lodger.name}</a>
            } else {
              <span class="written">{row.lodger.name}</span>
            }
          }
          "lodger.people" => "{wording.people(row.lodger.people)}"
          else => <span class="nights">{wording.span(row.lodger.nights)}</span>
        }
      }
    </data_table.Table>
    if @table.page_count > 1 { <data_table.Footer table={@table}/> }
  </div>
}
