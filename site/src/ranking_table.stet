// The ranking. Its order is the point of it, so it can't be sorted another way.
import icons { Icon }
import extra/data_table { column }
import ../../share/stage { Action }
import ../../share/terms { dollars }
import ../../src/board { RankingRow }
import ../../src/listing { Listed }
import ../../src/offer_page
import ./action_buttons { ActionButtons, ActionDialogs }
import ./disabled_owners { DisabledOwnerBadge }
import ./offer_cells { LodgingCell, PropertyCell }
import ./wording

// A dialog that's open. `offer` stands in for its row once that has left the ranking.
data Opened { offer: Listed, action: Action }

pub view RankingTable(rows: List<RankingRow>) {
  var opened: Opened? = none
  live columns = [
    column("offer.property", "Offer", sortable: false, cell_class: "wrap"),
    column("shelter", "Shelter", has_data: false),
    column("cost", "Checked estimate", sortable: false),
    column("rate", "Per bed per month", sortable: false),
    column("mark", "Money", sortable: false),
    data_table.actions_column("Decide", width: 176),
  ]
  live table = data_table.table(rows, row => "{row.offer.number}", @columns)

  live number = @opened?.offer.number
  live ranked = rows.first_where(row => row.offer.number == @number)?.offer
  live followed = @ranked else @opened?.offer
  live others = @table.page.map(row => row.record.offer).filter(offer => offer.number != @number)

  <data_table.Table
    table={@table}
    label="Ranking"
    class="ranking"
    empty="Offers are ranked here once their estimates are checked."
  >
    view cell(row, field) {
      match field {
        "offer.property" => {
          <div class="ranked-offer">
            <span class="place" class.fits={row.mark is :fits}>{row.place}</span>
            <div>
              <PropertyCell offer={row.offer}/><DisabledOwnerBadge number={row.offer.number}/>
            </div>
          </div>
        }
        "shelter" => <LodgingCell offer={row.offer}/>
        "cost" => <CostCell row={row}/>
        "rate" => <strong class="rate">{wording.rate(row.rate)}</strong>
        "mark" => <MarkCell row={row}/>
        else => <DecideCell
          row={row}
          on.open={@opened = Opened { offer: row.offer, action: value }}
        />
      }
    }
  </data_table.Table>
  if @table.page_count > 1 { <data_table.Footer table={@table}/> }

  // These are outside the table, since a dialog has to outlast its row.
  for offer in if @followed is some(followed) { @others + [followed] } else { @others } {
    <ActionDialogs
      offer={offer}
      actions={decisions(offer)}
      opened={if offer.number == @number { @opened?.action } else { none }}
      on.close={@opened = none}
    />
  }
  if @opened is some(open) and @ranked is none {
    <FollowOffer number={open.offer.number} on.news={@opened = Opened { ..open, offer: value }}/>
  }
}

// The board doesn't say where an offer stands once it has left the ranking, so this asks.
view FollowOffer(number: Int, on.news: Listed) {
  live page = Server.offer_page.get(number)

  task pass_on {
    restart on @page

    if @page is some(page) { on.news(page.listed) }
  }
}

view CostCell(row: RankingRow) {
  <div class="two-lines checked-cost">
    <span class="cost">{dollars(row.cost)}</span>
    if row.offer.stage.is_below(row.offer.estimate) {
      <small>"Below the owner's {dollars(row.offer.estimate)}"</small>
      if row.mark is not :held { <span class="badge warning">"Needs a counter"</span> }
    }
  </div>
}

view MarkCell(row: RankingRow) {
  <div class="two-lines mark">
    match row.mark {
      :fits => {
        <span class="badge success"><Icon name={icons.check}/>"Fits"</span>
        <small>"Leaves {dollars(row.money_left - row.cost)}"</small>
      }
      :too_dear => {
        <span class="badge">"Doesn't fit"</span>
        <small>"{dollars(row.cost - row.money_left)} short"</small>
      }
      :held => {
        <span class="badge warning"><Icon name={icons.hourglass}/>"Held"</span>
        if row.offer.stage is :countered(_, longer) {
          <small>"Asked for {wording.months(longer)}"</small>
        }
      }
    }
  </div>
}

view DecideCell(row: RankingRow, on.open: Action) {
  if row.offer.is_own {
    <small class="muted">"Your own offer"</small>
  } else {
    <ActionButtons
      offer={row.offer}
      actions={decisions(row.offer)}
      is_small={true}
      on.open={on.open(value)}
    />
  }
}

fn decisions(offer: Listed) -> List<Action> {
  if offer.stage is not :checked(_) { return [] }
  if offer.stage.is_below(offer.estimate) { [:counter] } else { [:accept, :counter] }
}
