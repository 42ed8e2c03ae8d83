// The ranking. Its order is the point of it, so it can't be sorted another way.
import icons { Icon }
import extra/data_table { column }
import ../../share/stage { Action }
import ../../share/terms { dollars }
import ../../src/board { Placed }
import ../../src/listing { Listed }
import ./action_buttons { ActionButtons }
import ./offer_cells { LodgingCell, PropertyCell }
import ./wording

pub view RankingTable(rows: List<Placed>) {
  live columns = [
    column("offer.property", "Offer", sortable: false, cell_class: "wrap"),
    column("shelter", "Shelter", has_data: false),
    column("cost", "Checked estimate", sortable: false),
    column("rate", "Per bed per month", sortable: false),
    column("mark", "Money", sortable: false),
    data_table.actions_column("Decide", width: 176),
  ]
  live table = data_table.table(rows, row => "{row.offer.number}", @columns)

  <data_table.Table
    table={@table}
    label="Ranking"
    class="ranking"
    empty="Offers are ranked here once their estimates are checked."
  >
    view cell(row, field) {
      match field {
        "offer.property" => {
          <div class="placed">
            <span class="place" class.fits={row.mark is :fits}>{row.place}</span>
            <PropertyCell offer={row.offer}/>
          </div>
        }
        "shelter" => <LodgingCell offer={row.offer}/>
        "cost" => <CostCell row={row}/>
        "rate" => <strong class="rate">{wording.rate(row.rate)}</strong>
        "mark" => <MarkCell row={row}/>
        else => <DecideCell row={row}/>
      }
    }
  </data_table.Table>
  if @table.page_count > 1 { <data_table.Footer table={@table}/> }
}

view CostCell(row: Placed) {
  <div class="two-lines checked-cost">
    <span class="cost">{dollars(row.cost)}</span>
    if row.offer.stage.is_below(row.offer.estimate) {
      <small>"Below the owner's {dollars(row.offer.estimate)}"</small>
      if row.mark is not :held { <span class="badge warning">"Needs a counter"</span> }
    }
  </div>
}

view MarkCell(row: Placed) {
  <div class="two-lines mark">
    match row.mark {
      :fits => {
        <span class="badge success"><Icon name={icons.check}/>"Fits"</span>
        <small>"Leaves {dollars(row.money_left - row.cost)}"</small>
      }
      :too_dear => {
        <span class="badge">"Doesn't fit"</span>
        <small>"{dollars(row.cost - row.money_left)} short"</small>
      }
      :held => {
        <span class="badge warning"><Icon name={icons.hourglass}/>"Held"</span>
        if row.offer.stage is :countered(_, longer) {
          <small>"Asked for {wording.months(longer)}"</small>
        }
      }
    }
  </div>
}

view DecideCell(row: Placed) {
  if row.offer.is_own {
    <small class="muted">"Your own offer"</small>
  } else {
    // With no buttons this is still drawn, so that an open dialog can say that it was overtaken.
    <ActionButtons offer={row.offer} actions={decisions(row.offer)} is_small={true}/>
  }
}

fn decisions(offer: Listed) -> List<Action> {
  if offer.stage is not :checked(_) { return [] }
  if offer.stage.is_below(offer.estimate) { [:counter] } else { [:accept, :counter] }
}
